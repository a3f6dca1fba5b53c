// What a song's times have to be, in the terms that song_file's claims use. None of this is ever
// run.
part of song_file

// These three go by the times as they're written, and count a `-` as a note.
spec fn time_in(note: Statement, word: Int) -> Time? { timing.read_time(try note.words.get(word)) }

spec fn gap_above(notes: [Statement], k: Int) -> (Time, Time)? {
  (try time_in(try notes.get(k - 1), 1), try time_in(try notes.get(k), 0))
}

spec fn lies_between(notes: [Statement], from: Time, to: Time) -> Bool {
  notes.size > 0
    and time_in(notes[0], 0) is some(start)
    and time_in(notes[notes.size - 1], 1) is some(end)
    and from <= start < end <= to
}

spec fn avoids(syllable: Syllable, from: Time, to: Time) -> Bool {
  syllable.end.is_at_or_before(Instant.of(from)) or Instant.of(to).is_at_or_before(syllable.start)
}

// Whether the notes keep out of each gap that has one of the lines in it, and go on after it.
spec fn leave_gaps(notes: [Note], written: [Statement], lines: Extents) -> Bool {
  every k in 1..written.size {
    if gap_above(written, k) is some((from, to)) and lines.any_between(from, to) {
      (every note in notes { note.until <= from or to <= note.start })
        and notes.last() is some(last)
        and to <= last.start
    }
  }
}
