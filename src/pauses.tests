// Which gaps are sung through, and which are pauses.
import server/scenarios { write_file }
import ./command { cues, duet, refusal, sing, summary, with_tool }

test "a singer rests through a whole other line, but not through one that only overlaps the gap"
    with scenarios {
  with_tool(() => {
    song = "legato 2\nline mina\n0 1 아\n3 4 오\n5 6 아\nline joon\n1 3 바보\nline joon\n3.5 5 바\n"
    expect sing(song, cast: duet) == summary("""
      mina: 144 frames, 3 syllables, 0 simplified, 0 to check
      joon: 144 frames, 3 syllables, 0 simplified, 0 to check
      """)
    expect cues() == "A:24 rest:48 O:48 A:24"
  })
}

test "a dash can't hold a syllable through a whole other line" with scenarios {
  with_tool(() => {
    message = "`-` can't hold a syllable across a pause: close the gap, or write what's sung here"
    expect sing("legato 2\nline mina\n0 1 아\n3 4 -\nline joon\n1.5 2.5 바보\n", cast: duet)
      == refusal(1, "song.txt:4: {message}")
  })
}

test "nothing is carried, matched or moved across a whole other line" with scenarios {
  with_tool(() => {
    write_file("rules.txt", "ㅁ ㄴ = - ㅁ\n")
    write_file("words.txt", "암나 = 오오\n")
    song = "legato 2\nline joon\n1 3 바보\nline mina\n0 1 암\n3 4 나\n"
    options = each("--rules rules.txt", "--words words.txt", "--anticipate")
    expect sing(song, options, cast: duet).exit_code == 0
    expect cues() == "A:22 M:2 rest:48 N:2 A:22"
  })
}
