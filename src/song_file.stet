// Reads a song's file.
part song_file_promises

import ./extents { Extent, Extents }
import ./lyrics { Token }
import ./notes { Note }
import ./sharing
import ./song { Line, Song, Syllable }
import ./source { Problem, Section, Statement }
import ./timing { Instant, Time }
import ./words { Words }

const default_legato: Time = timing.second / 10

// A line whose words have yet to be looked up.
data Draft { heading: Statement, notes: List<Note>, tokens: List<Token> }

pub fn read(text: Str, words: Words = Words.empty()) -> Song {
  var length: Time? = none, legato: Time? = none, others = List<Statement>()
  for statement in source.statements(text) {
    match statement.words[0] {
      "length" => read_setting(statement, edit length)
      "legato" => read_setting(statement, edit legato)
      else => others.push(statement)
    }
  }

  lines = read_lines(source.sections(others, "line"), legato else default_legato, words)
  last = lines.max_by(line => line.end())
    else fail Problem { line_number: none, message: "the song has no lines" }
  if length is some(given) and given < last.end() {
    fail Problem { line_number: last.line_number, message: "this line runs past the song's length" }
  }

  Song { length: length else last.end(), lines: lines.sorted_by(line => line.start()) }
}

fn read_setting(statement: Statement, edit setting: Time?) {
  name = statement.words[0]
  [_, time] = statement.words else fail statement.problem("expected `{name} TIME`")
  if setting is not none { fail statement.problem("`{name}` is given twice") }
  setting = read_time(statement, time)
}

fn read_time(statement: Statement, word: Str) -> Time {
  timing.read_time(word)
    else fail statement.problem("`{word}` isn't a time of up to 24 hours, such as 62.5 or 1:02.5")
}

fn read_lines(sections: [Section], legato: Time, words: Words) -> List<Line> {
  // Whatever the legato, nothing is sung in a gap that has a whole other line inside it.
  claim if succeeds {
    result.size == sections.size and every i, section in sections {
      every k in 1..section.body.size {
        if gap_above(section.body, k) is some((from, to))
            and any other in sections { lies_between(other.body, from, to) } {
          every syllable in result[i].syllables { avoids(syllable, from, to) }
        }
      }
    }
  }

  extents = Extents.of(sections.filter_map(section => extent_of(section.body)))
  drafts = sections.map(section => read_line(section, legato, extents))
  lyrics.refuse_unlisted(drafts.map(draft => draft.tokens[..]), words)
  var lines = List<Line>()
  spec drafted = drafts
  for draft in take drafts { lines.push(draft.line(words)) }

  // Each syllable is within a note, the notes keep out of the gaps, and no line is overlooked.
  prove lines.size == sections.size
  prove every i, line in lines {
    every syllable in line.syllables {
      any note in drafted[i].notes { note.has(syllable) }
    }
  }

  prove every i, section in sections { leave_gaps(drafted[i].notes, section.body, extents) }
  prove every other in sections {
    every from: Time {
      every to: Time {
        if lies_between(other.body, from, to) { extents.any_between(from, to) }
      }
    }
  }

  lines
}

// Returns none if the line's times are wrong, which is reported when it's read in its turn.
fn extent_of(notes: [Statement]) -> Extent? {
  claim never panics
  claim every from: Time {
    every to: Time {
      lies_between(notes, from, to)
        == (result is some(line) and from <= line.start and line.end <= to)
    }
  }

  start = try timing.read_time((try notes.first()).words[0])
  end = try timing.read_time(try (try notes.last()).words.get(1))
  if start < end { Extent { start, end } } else { none }
}

fn read_line(section: Section, legato: Time, lines: Extents) -> Draft {
  claim if succeeds { leave_gaps(result.notes, section.body, lines) }

  heading = section.heading
  if heading.words.size == 1 { fail heading.problem("expected `line SINGER`") }
  var notes = List<Note>(), tokens = List<Token>()
  for at, statement in section.body {
    // No gap so far has been sung through if it has a line in it.
    invariant leave_gaps(notes, section.body[..at], lines)
    invariant at == 0 or time_in(section.body[at - 1], 1) == notes[notes.size - 1].until
    invariant every note in notes { note.until <= notes[notes.size - 1].until }

    add_note(edit notes, statement, legato, lines)
    if not is_hold(statement) { lyrics.add_tokens(edit tokens, statement, notes.size - 1) }
  }

  if notes.is_empty() { fail heading.problem("this line has no notes") }
  lyrics.refuse_unfinished(tokens)
  Draft { heading, notes, tokens }
}

fn is_hold(note: Statement) -> Bool { note.words is [_, _, "-"] }

fn add_note(edit notes: List<Note>, note: Statement, legato: Time, lines: Extents) {
  // A pause stays silent: nothing above it is stretched, and nothing below it starts early.
  claim if succeeds
      and (old notes).last() is some(above)
      and timing.read_time(note.words[0]) is some(resumes)
      and (resumes - above.until > legato or lines.any_between(above.until, resumes)) {
    every i, each_note in notes {
      if i < (old notes).size { each_note == (old notes)[i] } else { resumes <= each_note.start }
    }
  }

  if note.words.size < 3 { fail note.problem("expected a note, as in `1.5 2.25 사`") }
  start = read_time(note, note.words[0])
  end = read_time(note, note.words[1])
  if end <= start { fail note.problem("a note has to end after it starts") }
  is_held = is_hold(note)

  if edit notes.last() is some(previous) {
    if start < previous.until {
      fail note.problem("this note starts before the one above ends")
    }

    is_pause = start - previous.until > legato or lines.any_between(previous.until, start)
    if is_held {
      if is_pause {
        fail note.problem(
          "`-` can't hold a syllable across a pause: close the gap, or write what's sung here"
        )
      }

      previous.until = end
      return
    }

    if not is_pause { previous.until = start }
  } else if is_held {
    fail note.problem("`-` holds a syllable, but this line has none yet")
  }

  notes.push(Note { start, end, until: end, line_number: note.line_number })
}

fn Draft.line(self, words: Words) -> Line {
  // No syllable is skipped or made up, and only a listed Korean word changes any letters.
  claim if succeeds {
    sounds = @tokens.flat_map(token => token.sounds(words))
    result.syllables.size == sounds.size and every i, syllable in result.syllables {
      syllable.letters == sounds[i]
        or (syllable.written is :korean(_) and syllable.origin is not :unlisted)
    }
  }

  // No syllable is sung outside the notes, so a pause stays silent.
  claim if succeeds {
    every syllable in result.syllables {
      any note in @notes { note.has(syllable) }
    }
  }

  syllables = words.respell_korean(sharing.share_notes(@notes, lyrics.spell(@tokens, words)))
  Line { singers: copy @heading.words[1..], syllables, line_number: @heading.line_number }
}
