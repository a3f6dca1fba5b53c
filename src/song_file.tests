import ./samples { Sample, Singer, ticks }
import ./song { Syllable }
import ./source { problem_in }
import ./timing { Instant }

const list = "baby = 베이 비\nlove = 러v\nforever = f오 레 v어\ni'm = 아임\n2 = 투\n러 = 카"

// Lists each line's syllables, with their times in milliseconds.
pub fn outline(text: Str) -> Text {
  read(text, words.read(list)).lines
    .map(
      line => line.syllables
        .map(s => "{s.letters.joined()}{s.start.whole / 1000}-{s.end.whole / 1000}")
        .join(" ")
    )
    .join(" / ")
}

test "a song has lines, singers and a length" {
  song = read("length 0:05\nline mina joon\n1 2 사\nline all\n3 4 랑")
  expect song.length == 5_000_000
  expect song.lines.map(line => line.is_sung_by("joon")) == [true, true]
  expect song.lines.map(line => line.is_sung_by("sora")) == [false, true]
}

test "without a length, a song ends with its latest note" {
  expect read("line a\n1 9 사\nline b\n2 3 랑").length == 9_000_000
}

test "a song may end just as its last note does, but no sooner" {
  expect read("length 2\nline a\n0 2 가").length == 2_000_000
  expect problem_in(outline, "length 1.999999\nline a\n0 2 가\nline b\n1 1.5 나")
    == "2: this line runs past the song's length"
}

test "lines are put in order of time" {
  expect outline("line a\n3 4 나\nline b\n1 2 가") == "가1000-2000 / 나3000-4000"
}

test "a comment isn't sung, even with no space before it" {
  expect outline("line a\n0 1 아{each("# 밤 장면", "#밤 장면")}") == "아0-1000"
}

test "a note after a pasted line separator isn't lost in the comment above it" {
  expect outline("line a\n0 1 아 # soft\u{2028}1 2 밤") == "아0-1000 밤1000-2000"
}

fn in_ticks(instant: Instant) -> Int {
  expect ticks % instant.denominator == 0
  instant.whole * ticks + instant.numerator * ticks / instant.denominator
}

test "a generated song is read with its singers, syllables and times" (sample: Sample) {
  song = read(sample.text(), words.read(sample.words_text()))
  expected = sample.listed().sorted_by(line => line.start())
  expect song.length == sample.length() and song.lines.size == expected.size
  for i, line in song.lines {
    expect Singer.all.map(singer => line.is_sung_by(singer.name))
      == Singer.all.map(singer => expected[i].singers.include(singer))
    expect line.syllables.map(sung => "{sung.written} {in_ticks(sung.start)} {in_ticks(sung.end)}")
      == expected[i].syllables.map(timed => "{timed.written} {timed.start} {timed.end}")
    for at, timed in expected[i].syllables {
      Syllable { letters, origin, .. } = line.syllables[at]
      expect "{letters.opening}" == timed.sound.opening_text()
      expect (letters.ending?.text() else "") == timed.sound.ending_text()
      expect (origin is not :unlisted) == timed.is_listed
      expect (origin is :continues_word) == timed.is_inside_word
    }
  }
}

test "each mistake is reported with its line" {
  expect problem_in(outline, "# nothing") == "0: the song has no lines"
  expect problem_in(outline, "0 1 가") == "1: expected `line` before this"
  expect problem_in(outline, "line\n0 1 가") == "1: expected `line SINGER`"
  expect problem_in(outline, "line a\nline b\n0 1 가") == "1: this line has no notes"
  expect problem_in(outline, "line a\n0 가") == "2: expected a note, as in `1.5 2.25 사`"
  expect problem_in(outline, "line a\n0 x 가").starts_with("2: `x` isn't a time")
  expect problem_in(outline, "line a\n1 1 가") == "2: a note has to end after it starts"
  expect problem_in(outline, "line a\n0 2 가\n1 3 나")
    == "3: this note starts before the one above ends"
  expect problem_in(outline, "line a\n0 3 가\n1 2 -")
    == "3: this note starts before the one above ends"
  expect problem_in(outline, "line a\n0 1 -")
    == "2: `-` holds a syllable, but this line has none yet"
  expect problem_in(outline, "line a\n0 1 오 café").starts_with("2: `é` isn't a Hangul syllable")
  expect problem_in(outline, "line a\n0 1 ...") == "2: this note has no syllable"
  expect problem_in(outline, "length 1\nline a\n0 2 가")
    == "2: this line runs past the song's length"
  expect problem_in(outline, "length 1\nlength 2") == "2: `length` is given twice"
  expect problem_in(outline, "legato") == "1: expected `legato TIME`"
}
