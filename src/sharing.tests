// Several syllables on one note.
import server/scenarios
import ./command { cues, listed_rows, sing, summary, with_tool }
import ./song_file { outline }

test "syllables share a note equally, and punctuation isn't sung" {
  expect outline("line a\n0 1 “사랑 해~!”") == "사0-333 랑333-666 해666-1000"
}

test "an English word's syllables share its note equally with the others" {
  expect outline("line a\n0 1 Baby,\n1 2 LOVE해\n2 3 -")
    == "베0-333 이333-666 비666-1000 러v1000-1500 해1500-3000"
}

test "syllables that share a note get equal frames when each starts halfway through one"
    with scenarios {
  with_tool(() => {
    expect sing("line mina\n0.25 0.45 바보야\n", "--fps 30")
      == summary("mina: 14 frames, 3 syllables, 1 simplified, 0 to check")
    expect cues() == "rest:8 M:1 A:1 M:1 O:1 A:2"
    expect sing("line mina\n0.25 0.35 아이오\n", "--fps 30")
      == summary("mina: 11 frames, 3 syllables, 0 simplified, 0 to check")
    expect cues() == "rest:8 A:1 I:1 O:1"
  })
}

test "an exact share goes to the nearest frame at any rate, and in English too" with scenarios {
  with_tool(() => {
    (times, rate, expected) = each(
      ("0.0625 0.1875", "24", "rest:2 A:1 I:1 O:1"),
      ("0 0.25", "30", "A:3 I:2 O:3"),
      ("0.025 0.075", "60", "rest:2 A:1 I:1 O:1"),
      ("0 0.25025", "29.97", "A:3 I:2 O:3"),

      // The second syllable starts a third of a microsecond before halfway.
      ("0 0.249999", "30", "A:2 I:3 O:2"),

      // Written times are only read to six places, so this is the same.
      ("0 0.2499999", "30", "A:2 I:3 O:2"),
    )
    song = "line mina\n{times} {each("아이오", "aio")}"
    expect sing(song, "--fps {rate}", words: "aio = 아이오").exit_code == 0
    expect cues() == expected
  })
}

test "English words share their notes with Korean ones" with scenarios {
  with_tool(() => {
    expect sing("line mina\n0 1 Baby,\n1 2 LOVE해\n", words: "baby = 베이 비\nlove = 러v\n")
      == summary("mina: 48 frames, 5 syllables, 0 simplified, 0 to check")
    expect cues() == "M:2 E:6 I:8 M:2 I:6 N:2 EO:8 F:2 E:12"
    expect listed_rows() == ["Baby 베 ㅂ ㅔ", "Baby 이 ㅇ ㅣ", "Baby 비 ㅂ ㅣ", "LOVE 러v ㄹ ㅓ v"]
  })
}
