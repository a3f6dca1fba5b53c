// Which gaps are sung through, and which are pauses.
import server/scenarios { write_file }
import ./command { cues, duet, refusal, sing, summary, with_tool }
import ./samples { Gap, Legato }
import ./song_file { outline }
import ./source { problem_in }

test "a short gap is sung through, but only within a line" {
  notes = "line a\n0 0.9 가\n1 1.899 나\n2 2.95 다\nline a\n3 4 라"
  expect outline(notes) == "가0-1000 나1000-1899 다2000-2950 / 라3000-4000"
  expect outline("legato 0\n{notes}") == "가0-900 나1000-1899 다2000-2950 / 라3000-4000"
}

test "a tie lengthens a syllable through more notes" {
  expect outline("line a\n0 1 밤\n1 2 -\n2.1 3 -\n3 4 에") == "밤0-3000 에3000-4000"
  expect outline("legato 0.5\nline a\n0 1 밤\n1 2 -\n2.5 3 -\n3 4 에") == "밤0-3000 에3000-4000"
}

test "a tie can't keep a mouth open through a pause, where someone else may be singing" {
  expect problem_in(outline, "line a\n0 1 밤\n5 6 -\nline b\n2 4 오")
    == "3: `-` can't hold a syllable across a pause: close the gap, or write what's sung here"
}

test "a tie is refused just when its gap is longer than the legato" {
  gap = each(Gap.all)
  legato = each(Legato.all)
  problem = problem_in(outline, "line a\n0 1 밤\n1.{gap.time.zero_pad(6)} 2 -\n{legato.text}")
  expect if gap.time <= legato.time {
    problem == "none"
  } else {
    problem.starts_with("3: `-` can't")
  }
}

test "a line runs to the end of its last tie, when it's asked whether a gap has it inside" {
  (tie, expected) = each(("2 3 -", "아0-1000"), ("2 3.000001 -", "아0-3000"))
  song = "legato 2\nline a\n0 1 아\n3 4 오\nline b\n1 2 바\n{tie}"
  expect outline(song).starts_with("{expected} 오3000-4000 /")
}

test "a line whose times are wrong is reported as that, and not as a pause in another" {
  above = "legato 2\nline a\n0 1 아\n3 4 -\nline b\n"
  expect problem_in(outline, "{above}{each("2 2", "9 2")} 바")
    == "6: a note has to end after it starts"
  expect problem_in(outline, "{above}2 x 바").starts_with("6: `x` isn't a time")
  expect problem_in(outline, "{above}2") == "6: expected a note, as in `1.5 2.25 사`"
}

test "a singer rests through a whole other line, but not through one that only overlaps the gap"
    with scenarios {
  with_tool(() => {
    song = "legato 2\nline mina\n0 1 아\n3 4 오\n5 6 아\nline joon\n1 3 바보\nline joon\n3.5 5 바\n"
    expect sing(song, cast: duet) == summary("""
      mina: 144 frames, 3 syllables, 0 simplified, 0 to check
      joon: 144 frames, 3 syllables, 0 simplified, 0 to check
      """)
    expect cues() == "A:24 rest:48 O:48 A:24"
  })
}

test "a tie can't reach across a whole other line" with scenarios {
  with_tool(() => {
    message = "`-` can't hold a syllable across a pause: close the gap, or write what's sung here"
    expect sing("legato 2\nline mina\n0 1 아\n3 4 -\nline joon\n1.5 2.5 바보\n", cast: duet)
      == refusal(1, "song.txt:4: {message}")
  })
}

test "nothing is carried, matched or moved across a whole other line" with scenarios {
  with_tool(() => {
    write_file("rules.txt", "ㅁ ㄴ = - ㅁ\n")
    write_file("words.txt", "암나 = 오오\n")
    song = "legato 2\nline joon\n1 3 바보\nline mina\n0 1 암\n3 4 나\n"
    options = each("--rules rules.txt", "--words words.txt", "--anticipate")
    expect sing(song, options, cast: duet).exit_code == 0
    expect cues() == "A:22 M:2 rest:48 N:2 A:22"
  })
}
