// Reads a song: its lines, who sings each, and when each syllable is sung.
import unicode
import ./hangul { Block }
import ./letters { Letters }
import ./source { Problem, Section, Statement }
import ./timing { Time }
import ./words { Words }

// `line all` is sung by the whole cast.
pub const everyone = "all"
const default_legato: Time = timing.second / 10

// Whether a syllable's letters are from the word list, and if so, where it is in its word.
pub type Origin = unlisted | starts_word | continues_word

// `letters` are those from before any ending is carried.
pub data Syllable {
  block: Block,
  letters: Letters,
  origin: Origin,
  start: Time,
  end: Time,
  line_number: Size,
} where start <= end

// The syllables are in order, and don't overlap.
pub data Line { singers: List<Text>, syllables: List<Syllable>, line_number: Size }
  where syllables.size > 0,
    every i in 1..syllables.size { syllables[i - 1].end <= syllables[i].start },
    every syllable in syllables {
      syllables[0].start <= syllable.start and syllable.end <= syllables[syllables.size - 1].end
    }

// The lines are in order of their starts, and end by `length`. They may overlap, as a harmony does.
pub data Song { length: Time, lines: List<Line> }
  where every i in 1..lines.size { lines[i - 1].start() <= lines[i].start() },
    every line in lines { line.end() <= length }

pub fn Syllable.runs_into(self, next: Syllable) -> Bool { @end == next.start }

pub fn Line.start(self) -> Time {
  claim every syllable in @syllables { result <= syllable.start }
  claim any syllable in @syllables { result == syllable.start }

  @syllables[0].start
}

pub fn Line.end(self) -> Time {
  claim every syllable in @syllables { syllable.end <= result }
  claim any syllable in @syllables { syllable.end == result }

  @syllables[@syllables.size - 1].end
}

pub fn Line.is_sung_by(self, name: Str) -> Bool {
  claim result == (@singers.has(name) or @singers.has("all"))

  @singers.any(singer => singer == name or singer == everyone)
}

pub fn read(text: Str, words: Words = Words.empty()) -> Song {
  var length: Time? = none, legato: Time? = none, lyrics = List<Statement>()
  for statement in source.statements(text) {
    match statement.words[0] {
      "length" => read_setting(statement, edit length)
      "legato" => read_setting(statement, edit legato)
      else => lyrics.push(statement)
    }
  }

  sections = source.sections(lyrics, "line")
  lines = sections.map(section => read_line(section, legato else default_legato, words))
  last = lines.max_by(line => line.end())
    else fail Problem { line_number: none, message: "the song has no lines" }
  if length is some(given) and given < last.end() {
    fail Problem { line_number: last.line_number, message: "this line runs past the song's length" }
  }

  Song { length: length else last.end(), lines: lines.sorted_by(line => line.start()) }
}

fn read_setting(statement: Statement, edit setting: Time?) {
  name = statement.words[0]
  [_, time] = statement.words else fail statement.problem("expected `{name} TIME`")
  if setting is not none { fail statement.problem("`{name}` is given twice") }
  setting = read_time(statement, time)
}

fn read_time(statement: Statement, word: Str) -> Time {
  timing.read_time(word)
    else fail statement.problem("`{word}` isn't a time of up to 24 hours, such as 62.5 or 1:02.5")
}

fn read_line(section: Section, legato: Time, words: Words) -> Line {
  heading = section.heading
  if heading.words.size == 1 { fail heading.problem("expected `line SINGER`") }
  var syllables = List<Syllable>()
  for note in section.body { add_note(edit syllables, note, legato) }
  if syllables.is_empty() { fail heading.problem("this line has no notes") }
  words.respell_korean(edit syllables)
  Line { singers: copy heading.words[1..], syllables, line_number: heading.line_number }
}

fn add_note(edit syllables: List<Syllable>, note: Statement, legato: Time) {
  // A pause stays silent: nothing above it is stretched, and nothing below it starts early.
  claim if succeeds
      and (old syllables).last() is some(above)
      and timing.read_time(note.words[0]) is some(resumes)
      and resumes - above.end > legato {
    every i, syllable in syllables {
      if i < (old syllables).size {
        syllable == (old syllables)[i]
      } else {
        resumes <= syllable.start
      }
    }
  }

  if note.words.size < 3 { fail note.problem("expected a note, as in `1.5 2.25 사`") }
  start = read_time(note, note.words[0])
  end = read_time(note, note.words[1])
  if end <= start { fail note.problem("a note has to end after it starts") }
  lyric = note.words[2..].join("")
  is_held = lyric == "-"

  if edit syllables.last() is some(previous) {
    if start < previous.end {
      fail note.problem("this note starts before the one above ends")
    }

    is_pause = start - previous.end > legato
    if is_held {
      if is_pause {
        fail note.problem(
          "`-` can't hold a syllable across a pause: close the gap, or write what's sung here"
        )
      }

      previous.end = end
      return
    }

    if not is_pause { previous.end = start }
  } else if is_held {
    fail note.problem("`-` holds a syllable, but this line has none yet")
  }

  // Several syllables on one note share it equally.
  blocks = read_blocks(note, lyric)
  for index, block in blocks {
    syllables.push(Syllable {
      block,
      letters: Letters.of(block),
      origin: :unlisted,
      start: start + (end - start) * index / blocks.size,
      end: start + (end - start) * (index + 1) / blocks.size,
      line_number: note.line_number,
    })
  }
}

fn read_blocks(note: Statement, lyric: Str) -> List<Block> {
  var blocks = List<Block>()
  for character in lyric.chars {
    if hangul.split(character) is some(block) {
      blocks.push(block)
    } else if not is_unsung(character) {
      fail note.problem("`{character}` isn't a Hangul syllable: spell the word as it's sung")
    }
  }

  if blocks.is_empty() { fail note.problem("this note has no syllable") }
  blocks
}

fn is_unsung(character: Char) -> Bool {
  unicode.is_punctuation_or_symbol(character) or unicode.is_default_ignorable(character)
}
