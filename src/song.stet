// A song as the later steps use it: its lines, who sings each, and when each syllable is sung.
import ./hangul { Block }
import ./letters { Letters }
import ./timing { Instant, Time }

// `line all` is sung by the whole cast.
pub const everyone = "all"

// What the song has for a syllable: its own block, or the whole English word that it's part of.
pub type Written = korean(Block) | english(Frozen<Text>)

// Whether a syllable's letters are from the word list, and if so, where it is in its word.
pub type Origin = unlisted | starts_word | continues_word

// `letters` are those from before any ending is carried.
pub data Syllable {
  written: Written,
  letters: Letters,
  origin: Origin,
  start: Instant,
  end: Instant,
  line_number: Size,
} where start.is_at_or_before(end)

// The syllables are in order, and don't overlap. The line starts and ends on a whole microsecond.
pub data Line { singers: List<Text>, syllables: List<Syllable>, line_number: Size }
  where syllables.size > 0,
    every i in 1..syllables.size { syllables[i - 1].end.is_at_or_before(syllables[i].start) },
    syllables[0].start.denominator == 1,
    syllables[syllables.size - 1].end.denominator == 1,
    every syllable in syllables {
      syllable.lies_within(syllables[0].start.whole, syllables[syllables.size - 1].end.whole)
    }

// The lines are in order of their starts, and end by `length`. They may overlap, as a harmony does.
pub data Song { length: Time, lines: List<Line> }
  where every i in 1..lines.size { lines[i - 1].start() <= lines[i].start() },
    every line in lines { line.end() <= length }

pub Written is Shown {
  fn text(self) -> Text {
    match self {
      :korean(block) => "{block.joined()}"
      :english(word) => word.value
    }
  }
}

pub fn Syllable.runs_into(self, next: Syllable) -> Bool { @end == next.start }

pub fn Syllable.lies_within(self, from: Time, to: Time) -> Bool {
  Instant.of(from).is_at_or_before(@start) and @end.is_at_or_before(Instant.of(to))
}

pub spec fn Syllable.avoids(self, from: Time, to: Time) -> Bool {
  @end.is_at_or_before(Instant.of(from)) or Instant.of(to).is_at_or_before(@start)
}

pub fn Line.start(self) -> Time {
  claim every syllable in @syllables { Instant.of(result).is_at_or_before(syllable.start) }
  claim any syllable in @syllables { Instant.of(result) == syllable.start }

  @syllables[0].start.whole
}

pub fn Line.end(self) -> Time {
  claim every syllable in @syllables { syllable.end.is_at_or_before(Instant.of(result)) }
  claim any syllable in @syllables { syllable.end == Instant.of(result) }

  @syllables[@syllables.size - 1].end.whole
}

pub fn Line.is_sung_by(self, name: Str) -> Bool {
  claim result == (@singers.has(name) or @singers.has("all"))

  @singers.any(singer => singer == name or singer == everyone)
}
