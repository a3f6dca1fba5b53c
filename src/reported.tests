// The wrong mouths that the owner has reported, run through the real main.
import server/scenarios { read_file, write_file }
import ./command { cues, duet, mina, mouth_table, refusal, sing, summary, with_tool }

test "syllables that share a note get equal frames when each starts halfway through one"
    with scenarios {
  with_tool(() => {
    expect sing("line mina\n0.25 0.45 바보야\n", "--fps 30")
      == summary("mina: 14 frames, 3 syllables, 1 simplified, 0 to check")
    expect cues() == "rest:8 M:1 A:1 M:1 O:1 A:2"
    expect sing("line mina\n0.25 0.35 아이오\n", "--fps 30")
      == summary("mina: 11 frames, 3 syllables, 0 simplified, 0 to check")
    expect cues() == "rest:8 A:1 I:1 O:1"
  })
}

test "an exact share goes to the nearest frame at any rate, and in English too" with scenarios {
  with_tool(() => {
    (times, rate, expected) = each(
      ("0.0625 0.1875", "24", "rest:2 A:1 I:1 O:1"),
      ("0 0.25", "30", "A:3 I:2 O:3"),
      ("0.025 0.075", "60", "rest:2 A:1 I:1 O:1"),
      ("0 0.25025", "29.97", "A:3 I:2 O:3"),

      // The second syllable starts a third of a microsecond before halfway.
      ("0 0.249999", "30", "A:2 I:3 O:2"),

      // Written times are only read to six places, so this is the same.
      ("0 0.2499999", "30", "A:2 I:3 O:2"),
    )
    song = "line mina\n{times} {each("아이오", "aio")}"
    expect sing(song, "--fps {rate}", words: "aio = 아이오").exit_code == 0
    expect cues() == expected
  })
}

test "a lip letter whose shape isn't a closure is a mistake, whether or not it's sung"
    with scenarios {
  with_tool(() => {
    typo = mouth_table.replace("ㅍ = M", "ㅍ = m")
    expect sing("line mina\n0 1 {each("파", "아")}\n", table: typo)
      == refusal(1, "mouths.txt:2: the lips meet in the opening ㅁ, but no `closure` names `m`")
    expect read_file("cues/mina.cues.csv") is none
  })
}

test "a lip letter may have a dash, or a closure that's named further down" with scenarios {
  with_tool(() => {
    table = mouth_table
      .replace("ㅂ ㅍ = M", "ㅂ = M\nopening ㅍ = P")
      .replace("ending ㅁ ㅂ = M", "ending ㅁ ㅂ = -")
    cast = mina.replace(" M ", " M P ")
    expect sing("line mina\n0 1 밤\n1 2 파\n", table: "{table}\nclosure P\n", cast: cast)
      == summary("mina: 48 frames, 2 syllables, 0 simplified, 0 to check")
    expect cues() == "M:2 A:22 P:2 A:22"
  })
}

test "an option that's given twice is refused by name, and nothing is saved" with scenarios {
  with_tool(() => {
    write_file("words.txt", "밤 = 봄\n")
    write_file("more.txt", "love = 러v\n")
    write_file("rules.txt", "")
    (name, options) = each(
      ("--words", "--words words.txt --words more.txt"),
      ("--words", "--words=words.txt --words words.txt"),
      ("--rules", "--rules rules.txt --rules rules.txt"),
      ("--mouths", "--mouths mouths.txt"),
      ("--cast", "--cast cast.txt"),
      ("--out", "--out cues"),
      ("--out", "-o other"),
      ("--fps", "--fps 24 --hold 2 --fps 24"),
      ("--hold", "--hold 2 --hold=3"),
    )
    outcome = sing("line mina\n0 1 밤\n", options)
    expect outcome.exit_code == 2 and outcome.stdout == ""
    expect outcome.stderr.contains("{name} was given twice")
    expect read_file("cues/mina.cues.csv") is none and read_file("other/mina.cues.csv") is none
  })
}

test "a backward apostrophe belongs to its word, but a quotation mark doesn't" with scenarios {
  with_tool(() => {
    list = "we'll = 위 일\nlove = 러v\n{each("well = 아 오\n", "")}"
    expect sing("line mina\n0 0.5 we-\n0.5 1 ‘ll\n1 2 ‘love’\n", words: list)
      == summary("mina: 48 frames, 3 syllables, 0 simplified, 0 to check")
    expect cues() == "U:2 I:20 N:4 EO:20 F:2"
  })
}

test "a singer rests through a whole other line, but not through one that only overlaps the gap"
    with scenarios {
  with_tool(() => {
    song = "legato 2\nline mina\n0 1 아\n3 4 오\n5 6 아\nline joon\n1 3 바보\nline joon\n3.5 5 바\n"
    expect sing(song, cast: duet) == summary("""
      mina: 144 frames, 3 syllables, 0 simplified, 0 to check
      joon: 144 frames, 3 syllables, 0 simplified, 0 to check
      """)
    expect cues() == "A:24 rest:48 O:48 A:24"
  })
}

test "a dash can't hold a syllable through a whole other line" with scenarios {
  with_tool(() => {
    message = "`-` can't hold a syllable across a pause: close the gap, or write what's sung here"
    expect sing("legato 2\nline mina\n0 1 아\n3 4 -\nline joon\n1.5 2.5 바보\n", cast: duet)
      == refusal(1, "song.txt:4: {message}")
  })
}

test "nothing is carried, matched or moved across a whole other line" with scenarios {
  with_tool(() => {
    write_file("rules.txt", "ㅁ ㄴ = - ㅁ\n")
    write_file("words.txt", "암나 = 오오\n")
    song = "legato 2\nline joon\n1 3 바보\nline mina\n0 1 암\n3 4 나\n"
    options = each("--rules rules.txt", "--words words.txt", "--anticipate")
    expect sing(song, options, cast: duet).exit_code == 0
    expect cues() == "A:22 M:2 rest:48 N:2 A:22"
  })
}
