// Gives each syllable of a line its frames.
import ./song { Line, Syllable }
import ./timing { Frame, Rate }

// The frames from `start` up to, but not including, `end`.
pub data Span { start: Frame, end: Frame } where start <= end

pub fn Span.size(self) -> Frame { @end - @start }

// Returns the frames that are nearest to a syllable's own times.
pub fn nearest(syllable: Syllable, rate: Rate) -> Span {
  Span { start: rate.frame_at(syllable.start), end: rate.frame_at(syllable.end) }
}

// `needs` has the number of essential shapes in each syllable.
pub fn place(line: Line, needs: [Size], rate: Rate) -> List<Span> {
  require needs.size == line.syllables.size
  claim result.size == line.syllables.size

  // No syllable starts or ends more than a frame from its own time, however much is borrowed.
  claim every i, syllable in line.syllables {
    (result[i].start - rate.frame_at(syllable.start)).abs() <= 1
      and (result[i].end - rate.frame_at(syllable.end)).abs() <= 1
  }

  // Nothing is borrowed from outside the line.
  claim every span in result {
    rate.frame_at(line.start()) <= span.start and span.end <= rate.frame_at(line.end())
  }

  own = line.syllables.map(syllable => nearest(syllable, rate))
  borrow(own, needs, Span { start: rate.frame_at(line.start()), end: rate.frame_at(line.end()) })
}

// A syllable with fewer frames than it needs borrows one from each neighbor that it touches, if the
// neighbor has one to spare.
fn borrow(own: [Span], needs: [Size], line: Span) -> List<Span> {
  require needs.size == own.size
  proved require every span in own { line.start <= span.start and span.end <= line.end }
  claim result.size == own.size
  claim every span in result { line.start <= span.start and span.end <= line.end }
  claim every i, span in own {
    (result[i].start - span.start).abs() <= 1 and (result[i].end - span.end).abs() <= 1
  }

  // Lending never costs a syllable one of its own essential shapes.
  claim every i, span in own { result[i].size() >= min(needs[i], span.size()) }

  var spans = copy own
  for i in 1..spans.size {
    invariant every j in i..own.size { spans[j] == own[j] }
    invariant own.is_empty() or spans[i - 1].end == own[i - 1].end

    if spans[i - 1].end != spans[i].start { continue }
    boundary =
      spans[i].start + shift(spans[i - 1].size() - needs[i - 1], spans[i].size() - needs[i])
    spans[i - 1].end = boundary
    spans[i].start = boundary
  }

  spans
}

// Returns how far to move the boundary between two syllables, given each one's spare frames.
fn shift(spare_before: Int, spare_after: Int) -> Int {
  if spare_before > 0 and spare_after < 0 { return -1 }
  if spare_before < 0 and spare_after > 0 { return 1 }
  0
}
