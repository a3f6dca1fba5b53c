// Finding the English words in a line's notes, and joining those that are split.
import server/scenarios
import ./command { cues, refusal, sing, summary, with_tool }

test "a split word goes on past a hold and a pause" with scenarios {
  with_tool(() => {
    expect sing("line mina\n0 0.5 ba-\n0.5 1 -\n1.5 1.54 by\n", words: "baby = 베이 비\n")
      == summary("mina: 37 frames, 3 syllables, 1 simplified, 1 to check")
    expect cues() == "M:2 E:4 I:18 rest:12 M:1"
  })
}

test "a word can be split on either side of its apostrophe" with scenarios {
  with_tool(() => {
    expect sing("line mina\n0 0.5 I-\n0.5 1 'm\n1 1.5 I’-\n1.5 2 m\n", words: "i'm = 아 임\n")
      == summary("mina: 48 frames, 4 syllables, 0 simplified, 0 to check")
    expect cues() == "A:12 I:10 M:2 A:12 I:10 M:2"
    expect sing("line mina\n0 1 we-\n1 2 'll\n", words: "well = 에 엔\n")
      == refusal(1, "song.txt: these English words need a spelling in --words: `we'll` (line 2)")
  })
}

test "a backward apostrophe belongs to its word, but a quotation mark doesn't" with scenarios {
  with_tool(() => {
    list = "we'll = 위 일\nlove = 러v\n{each("well = 아 오\n", "")}"
    expect sing("line mina\n0 0.5 we-\n0.5 1 ‘ll\n1 2 ‘love’\n", words: list)
      == summary("mina: 48 frames, 3 syllables, 0 simplified, 0 to check")
    expect cues() == "U:2 I:20 N:4 EO:20 F:2"
  })
}

test "a word is split over three notes, with apostrophes on both sides of the middle"
    with scenarios {
  with_tool(() => {
    song = "line mina\n0 1 오 Rock-\n1 2 ‘n’-\n2 3 roll 아\n"
    expect sing(song, words: "rock'n'roll = 로 엔 롤\n")
      == summary("mina: 72 frames, 5 syllables, 0 simplified, 0 to check")
    expect cues() == "O:12 N:2 O:10 E:22 N:4 O:8 N:2 A:12"
  })
}
