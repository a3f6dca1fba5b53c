import ./samples { Gap, Legato, Sample, Singer, ticks }
import ./song { Syllable }
import ./source { problem_in }
import ./timing { Instant }

const list = "baby = 베이 비\nlove = 러v\nforever = f오 레 v어\ni'm = 아임\n2 = 투\n러 = 카"

// Lists each line's syllables, with their times in milliseconds.
fn outline(text: Str) -> Text {
  read(text, words.read(list)).lines
    .map(
      line => line.syllables
        .map(s => "{s.letters.joined()}{s.start.whole / 1000}-{s.end.whole / 1000}")
        .join(" ")
    )
    .join(" / ")
}

test "a song has lines, singers and a length" {
  song = read("length 0:05\nline mina joon\n1 2 사\nline all\n3 4 랑")
  expect song.length == 5_000_000
  expect song.lines.map(line => line.is_sung_by("joon")) == [true, true]
  expect song.lines.map(line => line.is_sung_by("sora")) == [false, true]
}

test "without a length, a song ends with its latest note" {
  expect read("line a\n1 9 사\nline b\n2 3 랑").length == 9_000_000
}

test "a song may end just as its last note does, but no sooner" {
  expect read("length 2\nline a\n0 2 가").length == 2_000_000
  expect problem_in(outline, "length 1.999999\nline a\n0 2 가\nline b\n1 1.5 나")
    == "2: this line runs past the song's length"
}

test "lines are put in order of time" {
  expect outline("line a\n3 4 나\nline b\n1 2 가") == "가1000-2000 / 나3000-4000"
}

test "syllables share a note equally, and punctuation isn't sung" {
  expect outline("line a\n0 1 “사랑 해~!”") == "사0-333 랑333-666 해666-1000"
}

test "an invisible character in a pasted lyric isn't sung" {
  expect outline("line a\n0 1 사\u{200b}랑\u{2764}\u{fe0f}") == "사0-500 랑500-1000"
}

test "a comment isn't sung, even with no space before it" {
  expect outline("line a\n0 1 아{each("# 밤 장면", "#밤 장면")}") == "아0-1000"
}

test "a note after a pasted line separator isn't lost in the comment above it" {
  expect outline("line a\n0 1 아 # soft\u{2028}1 2 밤") == "아0-1000 밤1000-2000"
}

test "a dash holds a syllable through more notes" {
  expect outline("line a\n0 1 밤\n1 2 -\n2.1 3 -\n3 4 에") == "밤0-3000 에3000-4000"
  expect outline("legato 0.5\nline a\n0 1 밤\n1 2 -\n2.5 3 -\n3 4 에") == "밤0-3000 에3000-4000"
}

test "a dash can't keep a mouth open through a pause, where someone else may be singing" {
  expect problem_in(outline, "line a\n0 1 밤\n5 6 -\nline b\n2 4 오")
    == "3: `-` can't hold a syllable across a pause: close the gap, or write what's sung here"
}

test "a dash is refused just when its gap is longer than the legato" {
  gap = each(Gap.all)
  legato = each(Legato.all)
  problem = problem_in(outline, "line a\n0 1 밤\n1.{gap.time.zero_pad(6)} 2 -\n{legato.text}")
  expect if gap.time <= legato.time {
    problem == "none"
  } else {
    problem.starts_with("3: `-` can't")
  }
}

test "a line runs to the end of its last hold, when it's asked whether a gap has it inside" {
  (hold, expected) = each(("2 3 -", "아0-1000"), ("2 3.000001 -", "아0-3000"))
  song = "legato 2\nline a\n0 1 아\n3 4 오\nline b\n1 2 바\n{hold}"
  expect outline(song).starts_with("{expected} 오3000-4000 /")
}

test "a line whose times are wrong is reported as that, and not as a pause in another" {
  above = "legato 2\nline a\n0 1 아\n3 4 -\nline b\n"
  expect problem_in(outline, "{above}{each("2 2", "9 2")} 바")
    == "6: a note has to end after it starts"
  expect problem_in(outline, "{above}2 x 바").starts_with("6: `x` isn't a time")
  expect problem_in(outline, "{above}2") == "6: expected a note, as in `1.5 2.25 사`"
}

test "a short gap is sung through, but only within a line" {
  notes = "line a\n0 0.9 가\n1 1.899 나\n2 2.95 다\nline a\n3 4 라"
  expect outline(notes) == "가0-1000 나1000-1899 다2000-2950 / 라3000-4000"
  expect outline("legato 0\n{notes}") == "가0-900 나1000-1899 다2000-2950 / 라3000-4000"
}

fn in_ticks(instant: Instant) -> Int {
  expect ticks % instant.denominator == 0
  instant.whole * ticks + instant.numerator * ticks / instant.denominator
}

test "a generated song is read with its singers, syllables and times" (sample: Sample) {
  song = read(sample.text(), words.read(sample.words_text()))
  expected = sample.listed().sorted_by(line => line.start())
  expect song.length == sample.length() and song.lines.size == expected.size
  for i, line in song.lines {
    expect Singer.all.map(singer => line.is_sung_by(singer.name))
      == Singer.all.map(singer => expected[i].singers.include(singer))
    expect line.syllables.map(sung => "{sung.written} {in_ticks(sung.start)} {in_ticks(sung.end)}")
      == expected[i].syllables.map(timed => "{timed.written} {timed.start} {timed.end}")
    for at, timed in expected[i].syllables {
      Syllable { letters, origin, .. } = line.syllables[at]
      expect "{letters.opening}" == timed.sound.opening_text()
      expect (letters.ending?.text() else "") == timed.sound.ending_text()
      expect (origin is not :unlisted) == timed.is_listed
      expect (origin is :continues_word) == timed.is_inside_word
    }
  }
}

test "an English word's syllables share its note equally with the others" {
  expect outline("line a\n0 1 Baby,\n1 2 LOVE해\n2 3 -")
    == "베0-333 이333-666 비666-1000 러v1000-1500 해1500-3000"
}

test "anything but a letter, a digit or an apostrophe between them ends an English word" {
  between = each(" ", "-", ",", "_", "\u{3000}", "\u{200b}", "' '", "‘ ", "“")
  expect outline("line a\n0 3 'I’m{between}2'") == "아0-1000 임1000-2000 투2000-3000"
}

test "one message names each unlisted word once, at the first line of the file that has it" {
  notes = "line b\n5 6 Tonight love\n6 7 -\n7 8 it’s 22\nline a\n0 1 tonight IT'S dancing"
  expect problem_in(outline, notes)
    == "0: these English words need a spelling in --words: "
      + "`Tonight` (line 2), `it’s` (line 4), `22` (line 4), `dancing` (line 6)"
}

test "each note of a split word takes one part, past any hold or pause" {
  expect outline("line a\n0 0.5 ba-\n0.5 1 -\n1.5 1.54 by") == "베0-250 이250-1000 비1500-1540"
  expect outline("line a\n0 2 오 For- # long\n2 3 ev-\n3 6 “er” 오 ba-\n6 7 BY!")
    == "오0-1000 f오1000-2000 레2000-3000 v어3000-3750 오3750-4500 베4500-5250 이5250-6000 비6000-7000"
}

test "only a hyphen that's attached, at the very end of its note, splits a word" {
  lyric = each("love -", "love-,", "love--", "love '-", "love-'", "love- -", "-love", "love~")
  expect outline("line a\n0 1 {lyric}\n1 2 2") == "러v0-1000 투1000-2000"
  expect outline("line a\n0 2 love해-\n2 3 2") == "러v0-1000 해1000-2000 투2000-3000"
}

test "apostrophes that touch the letters at a split belong to the word" {
  (lyrics, word) = each(
    ("we- / 'd", "we'd"),
    ("we’- / d", "we’d"),
    ("we'- / 'd", "we''d"),
    ("we''- / d", "we''d"),
    ("'we- / (’d')", "we’d"),
    ("오'rock- / 'n'- / roll'오", "rock'n'roll"),
    ("we- / ' d", "wed"),
    ("we- / '(d)", "wed"),
    ("we- / ‘d", "we‘d"),
    ("we- / “d", "wed"),
  )
  var text = "line a\n"
  for at, lyric in lyrics.split_text(" / ").list() { text += "{at} {at + 1} {lyric}\n" }
  expect problem_in(outline, text).ends_with("--words: `{word}` (line 2)")
}

test "a split word needs just as many notes as it has parts" {
  expect problem_in(outline, "line a\n0 1 for-\n1 2 -\n2 3 ever")
    == "2: `forever` is split over 2 notes, but its spelling has 3 parts"
  expect problem_in(outline, "line a\n0 1 b-\n1 2 a-\n2 3 by")
    == "2: `baby` is split over 3 notes, but its spelling has 2 parts"
  expect problem_in(outline, "line a\n0 1 lo-\n1 2 ve")
    == "2: `love` is split over 2 notes, but its spelling has 1 part"
}

test "a split word needs English after its hyphen, in its own line" {
  rest = each("", "1 2 -", "1 2 비", "1 2 오 by", "1 2 ...\n2 3 by", "line a\n1 2 by")
  expect problem_in(outline, "line a\n0 1 ba-\n{rest}")
    == "2: `ba-` needs English to go on with on the line's next note"
  expect problem_in(outline, "line a\n0 1 dancin'-\n{rest}")
    == "2: `dancin'-` needs English to go on with on the line's next note"
}

test "a split word that isn't listed is named whole, at the line where it starts" {
  expect problem_in(outline, "line a\n0 1 love-\n1 2 ly\n2 3 lovely")
    .ends_with(": `lovely` (line 2)")
}

test "each mistake is reported with its line" {
  expect problem_in(outline, "# nothing") == "0: the song has no lines"
  expect problem_in(outline, "0 1 가") == "1: expected `line` before this"
  expect problem_in(outline, "line\n0 1 가") == "1: expected `line SINGER`"
  expect problem_in(outline, "line a\nline b\n0 1 가") == "1: this line has no notes"
  expect problem_in(outline, "line a\n0 가") == "2: expected a note, as in `1.5 2.25 사`"
  expect problem_in(outline, "line a\n0 x 가").starts_with("2: `x` isn't a time")
  expect problem_in(outline, "line a\n1 1 가") == "2: a note has to end after it starts"
  expect problem_in(outline, "line a\n0 2 가\n1 3 나")
    == "3: this note starts before the one above ends"
  expect problem_in(outline, "line a\n0 3 가\n1 2 -")
    == "3: this note starts before the one above ends"
  expect problem_in(outline, "line a\n0 1 -")
    == "2: `-` holds a syllable, but this line has none yet"
  expect problem_in(outline, "line a\n0 1 오 café").starts_with("2: `é` isn't a Hangul syllable")
  expect problem_in(outline, "line a\n0 1 ...") == "2: this note has no syllable"
  expect problem_in(outline, "length 1\nline a\n0 2 가")
    == "2: this line runs past the song's length"
  expect problem_in(outline, "length 1\nlength 2") == "2: `length` is given twice"
  expect problem_in(outline, "legato") == "1: expected `legato TIME`"
}

table Mark | text: Str {
  straight | "'"
  closing  | "’"
  backward | "‘"
}

// A lyric is made of these. The word list has each way to join two of its letters.
type Scrap = letter | mark(Mark) | split | space | block

// What's sung, or else the mistake with its apostrophes straightened.
fn outcome_of(lyric: [Scrap], listed: Mark) -> Text {
  var text = "line a\n0 1 ", note = 0
  for scrap in lyric {
    if scrap is :split { note += 1 }
    text.add(match scrap {
      :letter => "a"
      :mark(mark) => mark.text
      :split => "-\n{note} {note + 1} "
      :space => " "
      :block => "오"
    })
  }

  entries = "a = 아\naa = 마 마\na'a = 바 바\na''a = 파 파".replace("'", listed.text)
  song = read(text, words.read(entries)) catch problem {
    return "{problem.line_number else 0}: {problem.message.replace("’", "'").replace("‘", "'")}"
  }

  song.lines[0].syllables.map(sung => "{sung.letters.joined()}{sung.end.whole}").join(" ")
}

test "it never matters how an apostrophe is curled, in a song or in the list" (
  lyric: List<Scrap>,
  listed: Mark,
) {
  straight = lyric.map(scrap => if scrap is :mark(_) { Scrap.mark(:straight) } else { scrap })
  expect outcome_of(lyric, listed) == outcome_of(straight, :straight)
}
