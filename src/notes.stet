// Reads a line's notes, and works out how long each is sung for.
//
// A note whose lyric is `-` is a *tie*. It has no syllable, but lengthens the note above it.
part notes_promises

import ./extents { Extent, Extents }
import ./pauses { Pauses }
import ./song { Syllable }
import ./source { Problem, Statement }
import ./timing { Time }

// A note before it's checked. A time that's missing or wrong is none, and isn't reported yet: every
// line's times are needed to find the pauses, but mistakes are reported in the order of the file.
pub type WrittenNote { pub readonly statement: read Statement, start: Time?, end: Time? }
  claim @start == written_start(@statement) and @end == written_end(@statement)

// Its last syllable lasts `until` the end of any ties, and of a gap that's sung through.
pub data Note { start: Time, end: Time, until: Time, line_number: Size } where start < end <= until

pub fn WrittenNote.of(statement: Statement) -> WrittenNote {
  claim never panics
  claim result.statement == statement

  start = if statement.words is [word, ..] { timing.read_time(word) } else { none }
  end = if statement.words is [_, word, ..] { timing.read_time(word) } else { none }
  WrittenNote { statement, start, end }
}

pub fn WrittenNote.is_tie(self) -> Bool { @statement.words is [_, _, "-"] }

fn WrittenNote.checked(self) -> Note {
  [start_word, end_word, _, ..] =
    @statement.words else fail @statement.problem("expected a note, as in `1.5 2.25 사`")
  start = @start else fail @statement.not_a_time(start_word)
  end = @end else fail @statement.not_a_time(end_word)
  if end <= start { fail @statement.problem("a note has to end after it starts") }
  Note { start, end, until: end, line_number: @statement.line_number }
}

fn Note.problem(self, message: Str) -> Problem { Problem { line_number: @line_number, message } }

// Returns none if the line's times are wrong, which is reported when it's read in its turn.
pub fn extent_of(line: [WrittenNote]) -> Extent? {
  claim never panics
  claim every from: Time {
    every to: Time {
      lies_between(line.map(note => note.statement), from, to)
        == (result is some(extent) and from <= extent.start and extent.end <= to)
    }
  }

  start = try line.first()?.start
  end = try line.last()?.end
  if start < end { Extent { start, end } } else { none }
}

// Adds the next of a line's notes to those above it.
pub fn add_note(edit notes: List<Note>, written: WrittenNote, pauses: Pauses) {
  // A pause stays silent: nothing above it is stretched, and nothing below it starts early.
  claim if succeeds
      and (old notes).last() is some(above)
      and written_start(written.statement) is some(resumes)
      and (resumes - above.until > pauses.legato
        or pauses.extents.any_between(above.until, resumes)) {
    every i, each_note in notes {
      if i < (old notes).size { each_note == (old notes)[i] } else { resumes <= each_note.start }
    }
  }

  note = written.checked()
  if notes.last() is some(above) and note.start < above.until {
    fail note.problem("this note starts before the one above ends")
  }

  if written.is_tie() {
    add_tie(edit notes, note, pauses)
  } else {
    add_sung(edit notes, note, pauses)
  }
}

fn add_tie(edit notes: [Note], tie: Note, pauses: Pauses) {
  edit above =
    notes.last() else fail tie.problem("`-` holds a syllable, but this line has none yet")
  if pauses.include(above.until, tie.start) {
    fail tie.problem(
      "`-` can't hold a syllable across a pause: close the gap, or write what's sung here"
    )
  }

  above.until = tie.end
}

fn add_sung(edit notes: List<Note>, note: Note, pauses: Pauses) {
  if edit notes.last() is some(above) and not pauses.include(above.until, note.start) {
    above.until = note.start
  }

  notes.push(note)
}
