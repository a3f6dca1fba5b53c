// Reads a song's file. Each line goes from its notes and their lyrics to timed syllables.
import ./extents { Extents }
import ./lyrics { Token, Tokenizer }
import ./notes { Note, WrittenNote, gap_above, leave_gaps, lies_between }
import ./pauses { Pauses }
import ./sharing
import ./song { Line, Song }
import ./source { Problem, Section, Statement }
import ./timing { Time }
import ./words { Words }

const default_legato: Time = timing.second / 10

// A line whose words have yet to be looked up.
data Draft { heading: Statement, notes: List<Note>, tokens: List<Token> }

pub fn read(text: Str, words: Words = Words.empty()) -> Song {
  var length: Time? = none, legato: Time? = none, others = List<Statement>()
  for statement in source.statements(text) {
    match statement.words[0] {
      "length" => read_setting(statement, edit length)
      "legato" => read_setting(statement, edit legato)
      else => others.push(statement)
    }
  }

  lines = read_lines(source.sections(others, "line"), legato else default_legato, words)
  last = lines.max_by(line => line.end)
    else fail Problem { line_number: none, message: "the song has no lines" }
  if length is some(given) and given < last.end {
    fail Problem { line_number: last.line_number, message: "this line runs past the song's length" }
  }

  Song { length: length else last.end, lines: lines.sorted_by(line => line.start) }
}

fn read_setting(statement: Statement, edit setting: Time?) {
  name = statement.words[0]
  [_, time] = statement.words else fail statement.problem("expected `{name} TIME`")
  if setting is not none { fail statement.problem("`{name}` is given twice") }
  setting = timing.read_time(time) else fail statement.not_a_time(time)
}

fn read_lines(sections: [Section], legato: Time, words: Words) -> List<Line> {
  // Whatever the legato, nothing is sung in a gap that has a whole other line inside it.
  claim if succeeds {
    result.size == sections.size and every i, section in sections {
      every k in 1..section.body.size {
        if gap_above(section.body, k) is some((from, to))
            and any other in sections { lies_between(other.body, from, to) } {
          every syllable in result[i].syllables { syllable.avoids(from, to) }
        }
      }
    }
  }

  written = sections.map(section => section.body.map(statement => WrittenNote.of(statement)))
  pauses = Pauses { legato, extents: Extents.of(written.filter_map(line => notes.extent_of(line))) }
  drafts = List.filled_by(sections.size, i => read_line(sections[i].heading, written[i], pauses))
  lyrics.refuse_unlisted(drafts.map(draft => draft.tokens[..]), words)
  var lines = List<Line>()
  spec drafted = drafts
  for draft in take drafts { lines.push(draft.line(words)) }

  // Each syllable is within a note, the notes keep out of the gaps, and no line is overlooked.
  prove lines.size == sections.size
  prove every i, line in lines {
    every syllable in line.syllables {
      any note in drafted[i].notes { note.has(syllable) }
    }
  }

  prove every i, section in sections { leave_gaps(drafted[i].notes, section.body, pauses.extents) }
  prove every other in sections {
    every from: Time {
      every to: Time {
        if lies_between(other.body, from, to) { pauses.extents.any_between(from, to) }
      }
    }
  }

  lines
}

fn read_line(heading: Statement, written: [WrittenNote], pauses: Pauses) -> Draft {
  claim if succeeds {
    leave_gaps(result.notes, written.map(note => note.statement), pauses.extents)
  }

  if heading.words.size == 1 { fail heading.problem("expected `line SINGER`") }
  spec body = written.map(note => note.statement)
  var sung = List<Note>(), tokenizer = Tokenizer()
  for at, note in written {
    // No gap so far has been sung through if it has a line in it.
    invariant leave_gaps(sung, body[..at], pauses.extents)
    invariant at == 0 or notes.written_end(body[at - 1]) == sung[sung.size - 1].until
    invariant every above in sung { above.until <= sung[sung.size - 1].until }

    notes.add_note(edit sung, note, pauses)
    if not note.is_tie() { tokenizer.add_lyric(note.statement, sung.size - 1) }
  }

  if sung.is_empty() { fail heading.problem("this line has no notes") }
  Draft { heading, notes: sung, tokens: tokenizer.finish() }
}

fn Draft.line(self, words: Words) -> Line {
  // No syllable is skipped or made up, and only a listed Korean word changes any letters.
  claim if succeeds {
    sounds = @tokens.flat_map(token => token.sounds(words))
    result.syllables.size == sounds.size and every i, syllable in result.syllables {
      syllable.letters == sounds[i]
        or (syllable.written is :korean(_) and syllable.origin is not :unlisted)
    }
  }

  // No syllable is sung outside the notes, so a pause stays silent.
  claim if succeeds {
    every syllable in result.syllables {
      any note in @notes { note.has(syllable) }
    }
  }

  syllables = words.respell_korean(sharing.share_notes(@notes, lyrics.spell(@tokens, words)))
  Line {
    singers: copy @heading.words[1..],
    start: @notes[0].start,
    end: @notes[@notes.size - 1].until,
    syllables,
    line_number: @heading.line_number,
  }
}
