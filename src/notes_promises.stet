// What a line's notes have to be, in the terms that the claims on reading a song use. None of this
// is ever run.
part of notes

// These four go by the times as they're written, and count a tie as a note.
pub spec fn written_start(note: Statement) -> Time? { timing.read_time(note.words[0]) }
pub spec fn written_end(note: Statement) -> Time? { timing.read_time(try note.words.get(1)) }

pub spec fn gap_above(line: [Statement], k: Int) -> (Time, Time)? {
  (try written_end(try line.get(k - 1)), try written_start(try line.get(k)))
}

pub spec fn lies_between(line: [Statement], from: Time, to: Time) -> Bool {
  line.size > 0
    and written_start(line[0]) is some(start)
    and written_end(line[line.size - 1]) is some(end)
    and from <= start < end <= to
}

// Whether the notes keep out of each gap that has one of the extents in it, and go on after it.
pub spec fn leave_gaps(notes: [Note], line: [Statement], extents: Extents) -> Bool {
  every k in 1..line.size {
    if gap_above(line, k) is some((from, to)) and extents.any_between(from, to) {
      (every note in notes { note.until <= from or to <= note.start })
        and notes.last() is some(last)
        and to <= last.start
    }
  }
}

pub spec fn Note.has(self, syllable: Syllable) -> Bool { syllable.lies_within(@start, @until) }
