// A song as the later steps use it: its lines, who sings each, and when each syllable is sung.
import ./hangul { Block }
import ./letters { Letters }
import ./timing { Instant, Time }

// `line all` is sung by the whole cast.
pub const everyone = "all"

// What the song has for a syllable: its own block, or the whole English word that it's part of.
pub type Written = korean(Block) | english(Frozen<Text>)

// Whether a syllable's letters are from the word list, and if so, where it is in its word.
pub type Origin = unlisted | starts_word | continues_word

// `letters` are those from before any ending is carried.
pub data Syllable {
  written: Written,
  letters: Letters,
  origin: Origin,
  start: Instant,
  end: Instant,
  line_number: Size,
} where start.is_at_or_before(end)

// A line runs from its first note's start to its last note's end, and so do its syllables, which
// are in order and don't overlap.
pub data Line {
  singers: List<Text>,
  start: Time,
  end: Time,
  syllables: List<Syllable>,
  line_number: Size,
}
  where start < end,
    syllables.size > 0,
    syllables[0].start == Instant.of(start),
    syllables[syllables.size - 1].end == Instant.of(end),
    every i in 1..syllables.size { syllables[i - 1].end.is_at_or_before(syllables[i].start) },
    every syllable in syllables { syllable.lies_within(start, end) }

// The lines are in order of their starts, and end by `length`. They may overlap, as a harmony does.
pub data Song { length: Time, lines: List<Line> }
  where every i in 1..lines.size { lines[i - 1].start <= lines[i].start },
    every line in lines { line.end <= length }

pub Written is Shown {
  fn text(self) -> Text {
    match self {
      :korean(block) => "{block.joined()}"
      :english(word) => word.value
    }
  }
}

pub fn Syllable.runs_into(self, next: Syllable) -> Bool { @end == next.start }

pub fn Syllable.lies_within(self, from: Time, to: Time) -> Bool {
  Instant.of(from).is_at_or_before(@start) and @end.is_at_or_before(Instant.of(to))
}

pub spec fn Syllable.avoids(self, from: Time, to: Time) -> Bool {
  @end.is_at_or_before(Instant.of(from)) or Instant.of(to).is_at_or_before(@start)
}

pub fn Line.is_sung_by(self, name: Str) -> Bool {
  claim result == (@singers.has(name) or @singers.has("all"))

  @singers.any(singer => singer == name or singer == everyone)
}
