// The command as a whole: what it saves and prints, and what it leaves alone when it fails.
import server/scenarios { check_concurrent, read_file, run_command, write_file }
import ./command { cues, refusal, saved, sing, summary, with_tool }
import ./model { Settings }
import ./samples { Sample, Singer }
import ./spellings

const example_table: Str = embed "../example/mouths.txt"
const example_rules: Str = embed "../example/rules.txt"

const characters =
  "character mina\nshapes rest M A E\nrest rest\ncharacter 준\nshapes a,b O\nrest a,b\n"

const lyrics = "length 1.5\nline mina\n0.25 0.5 밤\n0.5 1 에\nline 준\n1 1.25 오\n"

const files: List<(Str, Str)> = [
  ("song", lyrics),
  ("mouths", example_table),
  ("cast", characters),
  ("rules", example_rules),
]

const inputs = "song --mouths mouths --cast cast --rules rules"

const outputs: List<Text> = [
  "out/mina.cues.csv", "out/mina.review.txt", "out/준.cues.csv", "out/준.review.txt",
]

test "each singer gets a cue file with a row for every frame" with scenarios {
  with_tool(files, () => {
    expect run_command("{inputs} -o out --fps 4").exit_code == 0
    expect read_file("out/mina.cues.csv") == """
      frame,seconds,shape
      0,0.000,rest
      1,0.250,M
      2,0.500,M
      3,0.750,E
      4,1.000,rest
      5,1.250,rest

      """
    expect read_file("out/준.cues.csv") == """
      frame,seconds,shape
      0,0.000,"a,b"
      1,0.250,"a,b"
      2,0.500,"a,b"
      3,0.750,"a,b"
      4,1.000,O
      5,1.250,"a,b"

      """
  })
}

test "each singer gets a review sheet, whose summary is printed" with scenarios {
  with_tool(files, () => {
    mina = "6 frames, 2 syllables, 1 simplified, 1 to check"
    joon = "6 frames, 1 syllable, 0 simplified, 0 to check"
    expect run_command("{inputs} -o out --fps 4") == summary("mina: {mina}\n준: {joon}")
    expect scenarios.holds(read_file("out/mina.review.txt"), "for mina\n{mina}\n")
    expect scenarios.holds(read_file("out/준.review.txt"), "for 준\n{joon}\n")
  })
}

test "a word list corrects a Korean word" with scenarios {
  with_tool(files, () => {
    write_file("words", "밤에 = 암메")
    expect run_command("{inputs} --words words -o cues").exit_code == 0
    expect cues() == "rest:6 A:4 M:4 E:10 rest:12"
  })
}

test "a word list that's wrong, missing or in the way of the output saves nothing" with scenarios {
  with_tool(files, () => {
    write_file("twice", "밤 = 밤\n밤 = 빰")
    write_file("준.review.txt", "밤 = 빰")
    (name, expected) = each(
      ("twice", refusal(1, "twice:2: `밤` is given twice")),
      ("x", refusal(2, "x: no such file or folder")),
      ("준.review.txt", refusal(2, "준.review.txt would be replaced by the output")),
    )
    expect run_command("{inputs} --words {name} -o .") == expected
    expect read_file("준.review.txt") == "밤 = 빰" and read_file("mina.cues.csv") is none
  })
}

test "a generated song's cue files and review sheets are those of the plain model" (
  sample: Sample,
  settings: Settings,
) with scenarios {
  set_time_limit(120s)
  with_tool(() => {
    (anticipates, flag) = each((false, ""), (true, "--anticipate"))
    outcome = sing(
      sample.text(),
      "--fps {settings.speed.text} --hold {settings.hold} {flag}",
      table: example_table + spellings.latin_table,
      cast: model.cast_text,
      words: sample.words_text(),
      rules: settings.rules_text(),
    )

    var summaries = List<Text>()
    for singer in Singer.all {
      expected = model.expected(sample, singer, settings, anticipates)
      expect read_file("cues/{singer.name}.cues.csv") == expected.cue_file(settings.speed)
      sheet = saved("cues/{singer.name}.review.txt")
      expect model.without_hangul(sheet) == expected.sheet
      summaries.push("{singer.name}: {expected.summary}")
    }

    expect outcome == summary(summaries.join("\n"))
  })
}

fn saved_files() -> List<Text> { outputs.map(path => saved(path)) }

test "a mistake is reported, and leaves the earlier files alone" with scenarios {
  with_tool(files, () => {
    expect run_command("{inputs} -o out").exit_code == 0
    before = saved_files()
    (file, text, message) = each(
      ("song", "", "song: the song has no lines"),
      (
        "song",
        "line mina\n0 1 오 baby",
        "song: these English words need a spelling in --words: `baby` (line 2)",
      ),
      (
        "song",
        "line mina\n0 1 마\nline 준\n1 2 모",
        "song:4: 준 has nothing to show for `M`, which 모 needs",
      ),
      ("cast", "\ncharacter", "cast:2: expected `character NAME`"),
      (
        "cast",
        "{characters}character {"x".repeat(245)}",
        "cast:7: this name is too long for a file",
      ),
      ("mouths", "vowel a = A", "mouths:1: `a` isn't a vowel"),
      ("rules", "ㄱ ㅇ = - -", "rules:1: `-` isn't an opening"),
    )
    write_file(file, text)

    // At another rate, any file that was saved again would differ.
    expect run_command("{inputs} -o out --fps 4") == refusal(1, message)
    expect saved_files() == before
  })
}

test "an input that can't be read exits with 2" with scenarios {
  with_tool(files, () => {
    expect run_command("x --mouths mouths --cast cast -o out")
      == refusal(2, "x: no such file or folder")
  })
}

test "an input is never replaced" with scenarios {
  with_tool(files, () => {
    name = each("mina.cues.csv", "준.review.txt")
    write_file(name, lyrics)
    expect run_command("{name} --mouths mouths --cast cast -o .")
      == refusal(2, "{name} would be replaced by the output")
    expect read_file(name) == lyrics
  })
}

test "nothing is saved if the table, the cast or the rules would be replaced" with scenarios {
  with_tool(files, () => {
    name = each("mouths", "cast", "rules")
    text = read_file(name) else panic("it's an input")
    write_file("준.review.txt", text)
    arguments = inputs.replace("--{name} {name}", "--{name} 준.review.txt")
    expect run_command("{arguments} -o .")
      == refusal(2, "준.review.txt would be replaced by the output")
    expect read_file("준.review.txt") == text and read_file("mina.cues.csv") is none
  })
}

test "output that can't be saved exits with 3" with scenarios {
  with_tool(files, () => {
    scenarios.set_disk_fault(:full)
    outcome = run_command("{inputs} -o out")
    expect outcome.exit_code == 3 and outcome.stderr.contains("not every file was saved")
  })
}

test "a disk that fills up partway leaves all the earlier files alone" with scenarios {
  with_tool(files, () => {
    expect run_command("{inputs} -o out --fps 4").exit_code == 0
    before = saved_files()

    // There's room for one singer's cues at this rate, but not for both.
    scenarios.main_host().edit_disk(disk => { disk.free_bytes = 3000 })
    expect run_command("{inputs} -o out --fps 100").exit_code == 3
    expect saved_files() == before
  })
}

test "each file is replaced whole or not at all, whenever a run is cut short" with scenarios {
  set_time_limit(120s)
  with_tool(files, () => {
    expect run_command("{inputs} -o out --fps 8").exit_code == 0
    watched = outputs[each(0..outputs.size)]
    others = outputs.filter(path => path != watched)
    scenarios.check_all_or_nothing("{inputs} -o out --fps 4", ignored_files: others)
  })
}

test "other files in the folder are left alone" with scenarios {
  with_tool(files, () => {
    expect run_command("{inputs} -o out").exit_code == 0
    before = read_file("out/준.cues.csv")
    write_file("cast", "character mina\nshapes M A\nrest M")
    write_file("song", "line mina\n0 1 마")
    expect run_command("{inputs} -o out").exit_code == 0
    expect before is not none and read_file("out/준.cues.csv") == before
  })
}

test "two runs at once act as if one ran after the other" with scenarios {
  with_tool(files, () => check_concurrent("{inputs} -o out --fps 4", "{inputs} -o out --fps 8"))
}
