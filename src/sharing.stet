// Gives each of a line's syllables its share of the note that it's sung on.
import ./lyrics { Spelled }
import ./notes { Note }
import ./song { Syllable }
import ./timing { Instant }

// Whether these are the start and the end of one of the note's `count` syllables.
spec fn is_share(note: Note, index: Int, count: Int, start: Instant, end: Instant) -> Bool {
  if not start.is_at(note.start * count + (note.end - note.start) * index, count) { return false }
  if index + 1 == count { return end == Instant.of(note.until) }
  end.is_at(note.start * count + (note.end - note.start) * (index + 1), count)
}

// Several syllables on one note share it equally.
pub fn share_notes(notes: [Note], spelled: [Spelled]) -> List<Syllable> {
  claim result.size == spelled.size
  claim every i, syllable in spelled {
    result[i].written == syllable.written
      and result[i].letters == syllable.letters
      and result[i].origin == syllable.origin
      and syllable.note < notes.size
      and notes[syllable.note].has(result[i])
  }

  // The shares are exactly equal. Only the last goes on through any ties.
  claim every i, syllable in spelled {
    index = spelled[..i].count(other => other.note == syllable.note)
    count = spelled.count(other => other.note == syllable.note)
    is_share(notes[syllable.note], index, count, result[i].start, result[i].end)
  }

  var counts = List.filled(notes.size, Size(0)), shared = List.filled(notes.size, Size(0))
  for i, syllable in spelled {
    invariant every note in 0..notes.size {
      counts[note] == spelled[..i].count(other => other.note == note)
    }

    counts[syllable.note] += 1
  }

  var syllables = List<Syllable>()
  for i, Spelled { written, letters, origin, note } in spelled {
    invariant every at in 0..notes.size {
      shared[at] == spelled[..i].count(other => other.note == at)
    }

    (start, end) = share_of(notes[note], shared[note], counts[note])
    syllables.push(Syllable {
      written,
      letters,
      origin,
      start,
      end,
      line_number: notes[note].line_number,
    })

    shared[note] += 1
  }

  syllables
}

// Returns when one of the note's `count` syllables starts and ends.
fn share_of(note: Note, index: Size, count: Size) -> (Instant, Instant) {
  require index < count
  claim Instant.of(note.start).is_at_or_before(result.0)
  claim result.1.is_at_or_before(Instant.of(note.until))
  claim is_share(note, index, count, result.0, result.1)

  start = Instant.between(note.start, note.end, index, count)
  if index + 1 == count { return (start, Instant.of(note.until)) }
  (start, Instant.between(note.start, note.end, index + 1, count))
}
