// The command's options, run through the real main.
import server/scenarios { read_file, write_file }
import ./command { cues, sing, summary, with_tool }

const example_table: Str = embed "../example/mouths.txt"
const example_rules: Str = embed "../example/rules.txt"

test "the options choose the rules and the hold" with scenarios {
  with_tool([("rules", example_rules)], () => {
    song = "length 1.5\nline mina\n0.25 0.5 밤\n0.5 1 에\n"
    (options, expected) = each(
      ("--rules rules", "rest:6 M:2 A:4 M:2 E:10 rest:12"),
      ("--rules rules --hold 3", "rest:6 M:3 A:3 M:3 E:9 rest:12"),
      ("", "rest:6 M:2 A:2 M:2 E:12 rest:12"),
    )
    expect sing(song, options, table: example_table).exit_code == 0
    expect cues() == expected
  })
}

test "a television rate keeps time to the end of a long song" with scenarios {
  with_tool(() => {
    expect sing("length 10:00\nline mina\n9:58 9:59 밤 # the last word\n", "--fps 23.98")
      == summary("mina: 14,386 frames, 1 syllable, 0 simplified, 0 to check")
    expect cues() == "rest:14338 M:2 A:20 M:2 rest:24"
  })
}

test "a rate or a hold that's out of range exits with 2" with scenarios {
  with_tool(() => {
    expect sing("line mina\n0 1 아", each("--fps 0", "--hold 0")).exit_code == 2
  })
}

test "--anticipate takes no value" with scenarios {
  with_tool(() => {
    expect sing("line mina\n0 1 아", "--anticipate=2").exit_code == 2
  })
}

test "an option that's given twice is refused by name, and nothing is saved" with scenarios {
  with_tool(() => {
    write_file("words.txt", "밤 = 봄\n")
    write_file("more.txt", "love = 러v\n")
    write_file("rules.txt", "")
    (name, options) = each(
      ("--words", "--words words.txt --words more.txt"),
      ("--words", "--words=words.txt --words words.txt"),
      ("--rules", "--rules rules.txt --rules rules.txt"),
      ("--mouths", "--mouths mouths.txt"),
      ("--cast", "--cast cast.txt"),
      ("--out", "--out cues"),
      ("--out", "-o other"),
      ("--fps", "--fps 24 --hold 2 --fps 24"),
      ("--hold", "--hold 2 --hold=3"),
    )
    outcome = sing("line mina\n0 1 밤\n", options)
    expect outcome.exit_code == 2 and outcome.stdout == ""
    expect outcome.stderr.contains("{name} was given twice")
    expect read_file("cues/mina.cues.csv") is none and read_file("other/mina.cues.csv") is none
  })
}
