// Openings that move or stay, run through the real main.
import server/scenarios
import ./command { cues, duet, sheet, sing, summary, with_tool }

// Returns Mina's cues for a duet in which times are also frames.
fn anticipated(song: Str) -> Text {
  expect sing(song, "--anticipate --fps 1", cast: duet).exit_code == 0
  cues()
}

test "an opening takes the end of the vowel before it, and pushes an ending earlier"
    with scenarios {
  with_tool(() => {
    expect sing("line mina\n0 0.5 아\n0.5 1 밤\n1 1.5 나\n", "--anticipate")
      == summary("mina: 36 frames, 3 syllables, 0 simplified, 0 to check")
    expect cues() == "A:10 M:2 A:8 M:2 N:2 A:12"
    expect sheet() == [
      "0.000-1.500 s, frames 0-35, sung by mina: 아밤나",
      "0-9 아 아 ㅇ ㅏ A:10",
      "10-21 밤 밤 ㅂ ㅏ ㅁ M:2 A:8 M:2",
      "22-35 나 나 ㄴ ㅏ N:2 A:12",
    ]
  })
}

test "carried and Latin openings move, a glide lands on the beat, and frame 0 stays"
    with scenarios {
  with_tool(() => {
    song = "line mina\n0 0.5 밤\n0.5 1 에\n1 1.5 봐\n1.5 2 far\n"
    expect sing(song, "--anticipate", words: "far = f아\n", rules: "ㅁ ㅇ = - ㅁ\n")
      == summary("mina: 48 frames, 4 syllables, 0 simplified, 0 to check")
    expect cues() == "M:2 A:8 M:2 E:10 M:2 O:2 A:8 F:2 A:12"
    expect sheet()[1..] == [
      "0-9 밤 바 ㅂ ㅏ M:2 A:8 opening on the beat",
      "10-21 에 메 ㅁ ㅔ M:2 E:10",
      "22-33 봐 봐 ㅂ ㅘ M:2 O:2 A:8",
      "34-47 far f아 f ㅏ F:2 A:12 listed",
    ]
  })
}

test "each singer moves just the openings that they show" with scenarios {
  with_tool(() => {
    expect sing("line all\n0.5 1 아\n1 1.5 나\n", "--hold 3 --anticipate", cast: duet)
      == summary("""
        mina: 36 frames, 2 syllables, 0 simplified, 0 to check
        joon: 36 frames, 2 syllables, 0 simplified, 0 to check
        """)
    expect cues() == "rest:12 A:9 N:3 A:12" and cues("joon") == "idle:12 A:24"
  })
}

test "a syllable that only had its closure gains its vowel" with scenarios {
  with_tool(() => {
    song = "line mina\n0 1 아\n1 1.01 바\n"
    expect sing(song, "--anticipate")
      == summary("mina: 24 frames, 2 syllables, 0 simplified, 0 to check")
    expect cues() == "A:22 M:1 A:1"
    expect sheet().last() == "22-23 바 바 ㅂ ㅏ M:1 A:1 starts a frame early"
    expect sing(song) == summary("mina: 24 frames, 2 syllables, 1 simplified, 1 to check")
    expect cues() == "A:23 M:1"
  })
}

test "an opening doesn't move into a pause, an intro or someone else's line" with scenarios {
  with_tool(() => {
    expect anticipated("line mina\n4 8 마") == "rest:4 M:2 A:2"
    expect anticipated("line mina\n0 6 오\n7 11 마") == "O:6 rest:1 M:2 A:2"
    expect anticipated("line joon\n0 6 오\nline mina\n6 10 마") == "rest:6 M:2 A:2"
    expect cues("joon") == "O:6 idle:4"
  })
}

test "an opening moves into the singer's own line before, if they touch" with scenarios {
  with_tool(() => {
    harmony = each("", "line joon\n2 8 이\n")
    expect anticipated("line mina\n6 10 마\n{harmony}line mina\n0 6 온") == "O:2 N:2 M:2 A:4"
  })
}

test "the vowel before keeps at least a frame, and so do its closures" with scenarios {
  with_tool(() => {
    expect anticipated("line mina\n0 3 오\n3 7 마") == "O:1 M:2 A:4"
    expect anticipated("line mina\n0 2 오\n2 6 마") == "O:2 M:2 A:2"
    expect anticipated("line mina\n0 6 봄\n6 10 나") == "M:2 O:2 M:2 N:2 A:2"
  })
}

test "a vowel that its own opening made longer has more to give" with scenarios {
  with_tool(() => {
    expect anticipated("line mina\n0 3 오\n3 15 마노마") == "O:1 M:2 A:2 N:2 O:2 M:2 A:4"
    expect anticipated("line mina\n0 2 오\n2 14 마노마") == "O:2 M:2 A:2 N:2 O:2 M:2 A:2"
  })
}

test "an opening stays after a syllable that has no frames" with scenarios {
  with_tool(() => {
    expect anticipated("line mina\n0 6 오\nline mina\n6 6.1 이\nline mina\n6.1 10 마")
      == "O:6 M:2 A:2"
  })
}

test "a heading keeps its line's own frames" with scenarios {
  with_tool(() => {
    _ = anticipated("line mina\n0 6 오\nline mina\n6 10 마")
    expect sheet() == [
      "0.000-6.000 s, frames 0-5, sung by mina: 오",
      "0-3 오 오 ㅇ ㅗ O:4",
      "6.000-10.000 s, frames 6-9, sung by mina: 마",
      "4-9 마 마 ㅁ ㅏ M:2 A:4",
    ]
  })
}

test "the remark on an opening that stayed comes last, and one with no frames gets none"
    with scenarios {
  with_tool(() => {
    _ = anticipated("line mina\n1 5 난\n6 9 나")
    expect sheet()[1..] == [
      "1-4 난 난 ㄴ ㅏ ㄴ N:2 A:2 dropped N; opening on the beat",
      "6-8 나 나 ㄴ ㅏ A:3 dropped N",
    ]
  })
}

test "a closure isn't called shared once the one beside it has moved away" with scenarios {
  with_tool(() => {
    expect anticipated("line mina\n0 4 오\nline mina\n4 6 마모") == "O:3 M:1 A:1 O:1"
    expect sheet().last() == "5 모 모 ㅁ ㅗ O:1 CHECK: no frame for a closure"
  })
}

test "a closure that's no longer shared is counted among those to check" with scenarios {
  with_tool(() => {
    expect sing("line mina\n0 1 오\nline mina\n1 1.08 마모\n", "--anticipate")
      == summary("mina: 26 frames, 3 syllables, 1 simplified, 1 to check")
    expect cues() == "O:23 M:1 A:1 O:1"
  })
}
