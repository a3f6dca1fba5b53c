import server/scenarios
import ./command { refusal, with_tool }
import ./song_file
import ./source { problem_in }

const example_table: Str = embed "../example/mouths.txt"
const example_rules: Str = embed "../example/rules.txt"

const duet = """
  character a
  shapes . M N S K A E O U I
  rest .
  character b
  shapes . x o
  rest .
  show M = x
  show A I O = o
  """

// Returns each singer's frames, as a letter for each. Times in the lyrics are also frames.
fn performed(lyrics: Str, table: Str = example_table, characters: Str = duet) -> List<Text> {
  style = Style {
    table: mouths.read(table),
    rules: carry.read(example_rules),
    rate: Rate { frames: 1, seconds: 1 },
    hold: 2,
  }

  by_cast(song_file.read(lyrics), cast.read(characters), style).map(performance => {
    performance.frames.map(drawing => performance.character.drawings[drawing]).join("")
  })
}

test "each character sings the same line with their own drawings" {
  expect performed("length 16\nline all\n1 7 사\n7 14 람")
    == [".SSAAAANNAAAMM..", ".oooooooooooxx.."]
}

test "a mouth rests in pauses, and during someone else's line" {
  expect performed("line a\n0 2 아\n3 5 오\nline b\n5 8 아\nline a\n8 9 이")
    == ["AA.OO...I", ".....ooo."]
}

test "different singers' lines may overlap" {
  expect performed("line a\n0 4 아\nline b\n2 6 오") == ["AAAA..", "..oooo"]
}

test "a carried ending opens the next note, but stays in its own line" {
  expect performed("line a\n0 6 삶\n6 10 이")[0] == "SSAANNMMII"
  expect performed("line a\n0 6 삶\nline a\n6 10 이")[0] == "SSAAMMIIII"
}

test "a fast passage keeps closures and vowels" {
  expect performed("line a\n0 12 사랑합니다만")[0] == "AAAAAMIIAAMA"
  expect performed("line a\n0 4 마마마마")[0] == "MAMA"
}

test "a closure counts as closed lips whatever the character calls it" {
  expect performed("line all\n0 4 마마마마") == ["MAMA", "xoxo"]
}

test "every closure that the table names is kept, on one line or on several" {
  closures = each("closure M P", "closure P M", "closure M\nclosure P")
  table = "{closures}\nopening ㅁ = M\nopening ㅍ = P\nvowel ㅏ = A"
  singer = "character a\nshapes . M P A\nrest ."
  expect performed("line a\n0 4 마파", table, singer) == ["MAPA"]
  expect performed("line a\n0 4 마파파마", table, singer) == ["MAPA"]
}

test "lips that the line before left closed open for a lone frame" {
  expect performed("line all\n0 4 암\nline all\n4 5 마") == ["AAMMA", "ooxxo"]
  expect performed("line all\n0 4 아\nline all\n4 5 마") == ["AAAAM", "oooox"]
}

test "a mouth that rests shut opens for a lone frame" {
  mascot = "character a\nshapes M A\nrest M"
  expect performed("length 3\nline a\n1 2 마", characters: mascot) == ["MAM"]
}

test "a closure that falls between two frames is still shown" {
  expect performed("line a\n0 5 이\n5 5.2 바\n5.2 10 오")[0] == "IIIIMAOOOO"
}

test "a singer's lines may touch, but not overlap around someone else's" {
  expect performed("line a\n2 4 오\nline a\n0 2 아")[0] == "AAOO"
  overlap = "5: a is still singing another line when this one starts"
  expect problem_in(performed, "line a\n0 9 아\nline b\n1 2 오\nline a\n3 4 이") == overlap
  expect problem_in(performed, "line a\n0 1 아\nline b\n0 2 오\nline a\n0 1 이") == overlap
}

test "a line for everyone can't start while one of them is singing" with scenarios {
  with_tool(() => {
    expect command.sing("line mina\n0 2 아\nline all\n1 3 오\n")
      == refusal(1, "song.txt:3: mina is still singing another line when this one starts")
  })
}

test "each mistake is reported with its line" {
  expect problem_in(performed, "line a c\n0 1 아") == "1: `c` isn't in the cast"
  expect problem_in(performed, "line a\n0 2 아\nline all\n1 3 오")
    == "3: a is still singing another line when this one starts"
  table = "closure M\nopening ㅁ = M"
  expect problem_in(lyrics => performed(lyrics, table), "line a\n0 1 마")
    == "2: the mouth table lacks the vowel ㅏ, which 마 needs"
  expect problem_in(lyrics => performed(lyrics, "{table}\nvowel ㅏ = E"), "line all\n0 1 마")
    == "2: b has nothing to show for `E`, which 마 needs"
}

test "a missing letter or drawing is reported at its own note, as it's sung" {
  table = "closure M\nopening ㅁ = M\nopening ㅇ = -\nvowel ㅏ = A\nvowel ㅔ = E"
  expect problem_in(lyrics => performed(lyrics, table), "line a\n0 1 맘\n1 2 오")
    == "3: the mouth table lacks the vowel ㅗ, which 모 needs"
  expect problem_in(lyrics => performed(lyrics, table), "line b\n0 1 맘\n1 2 에")
    == "3: b has nothing to show for `E`, which 메 needs"
}

// With so few times to choose from, lines often fill, touch or straddle each other's gaps.
type Beats = Int where 0 <= it <= 4
data Step { gap: Beats, is_long: Bool, is_tie: Bool }
type Steps = List<Step> where 1 <= it.size <= 3
type Verses = List<Steps> where 2 <= it.size <= 5

// Returns each note's start and end.
fn times_of(steps: Steps) -> List<(Int, Int)> {
  var times = List<(Int, Int)>()
  for step in steps {
    start = (times.last()?.1 else 0) + step.gap
    times.push((start, start + if step.is_long { 2 } else { 1 }))
  }

  times
}

test "a gap is a pause just when it's longer than the legato, or has a whole line inside it" (
  verses: Verses,
  legato: Beats,
) {
  lines = verses.map(steps => times_of(steps))
  length = lines.map(notes => notes[notes.size - 1].1).max() else panic("there are lines")
  var lyrics = "legato {legato}\n", characters = "", expected = List<Text>(), mistake: Int? = none
  for singer, notes in lines {
    lyrics += "line s{singer}\n"
    characters += "character s{singer}\nshapes . A\nrest .\n"
    var frames = ""
    for i, (start, end) in notes {
      is_tie = i > 0 and verses[singer][i].is_tie
      lyrics += "{start} {end} {if is_tie { "-" } else { "아" }}\n"
      gap = start - frames.size
      has_line = lines.any(other => other.all(note => frames.size <= note.0 and note.1 <= start))
      rests = i == 0 or gap > legato or has_line
      if rests and is_tie and mistake is none { mistake = lyrics.count("\n") }
      frames += (if rests { "." } else { "A" }).repeat(gap) + "A".repeat(end - start)
    }

    expected.push(frames.pad_end(length, '.'))
  }

  if mistake is some(line_number) {
    expect problem_in(performed, lyrics)
      .starts_with("{line_number}: `-` can't hold a syllable across a pause")
  } else {
    expect performed(lyrics, characters: characters) == expected
  }
}
