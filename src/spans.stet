// Gives each syllable of a line its frames.
import ./song { Line, Syllable }
import ./timing { Frame, Rate }

// The frames from `start` up to, but not including, `end`.
pub data Span { start: Frame, end: Frame } where start <= end

pub fn Span.size(self) -> Frame { @end - @start }

// Returns the frames that are nearest to a syllable's own times.
pub fn nearest(syllable: Syllable, rate: Rate) -> Span {
  claim never panics
  claim result.start == rate.frame_at_instant(syllable.start)
    and result.end == rate.frame_at_instant(syllable.end)

  proof timing.frames_keep_their_order(rate, syllable.start, syllable.end)
  Span { start: rate.frame_at_instant(syllable.start), end: rate.frame_at_instant(syllable.end) }
}

// Returns the frames that are nearest to a line's own times.
pub fn of_line(line: Line, rate: Rate) -> Span {
  claim result.start == rate.frame_at_time(line.start)
    and result.end == rate.frame_at_time(line.end)
  claim every syllable in line.syllables {
    result.start <= rate.frame_at_instant(syllable.start)
      and rate.frame_at_instant(syllable.end) <= result.end
  } by {
    timing.frames_keep_their_order(rate, line.syllables[0].start, syllable.start)
    timing.frames_keep_their_order(rate, syllable.end, line.syllables[line.syllables.size - 1].end)
  }

  Span { start: rate.frame_at_time(line.start), end: rate.frame_at_time(line.end) }
}

// Whether one of a line's syllables is being sung at this frame.
pub spec fn is_sung_at(frame: Int, line: Line, rate: Rate) -> Bool {
  any syllable in line.syllables {
    rate.frame_at_instant(syllable.start) <= frame < rate.frame_at_instant(syllable.end)
  }
}

pub spec fn covers(spans: [Span], frame: Int) -> Bool {
  any span in spans { span.start <= frame < span.end }
}

// Whether a span is within a frame of a syllable's `own` at each end, has lent no frame that the
// syllable needs, and has borrowed none that it doesn't.
pub spec fn stays_near(span: Span, own: Span, need: Int) -> Bool {
  size = span.end - span.start
  own_size = own.end - own.start
  (span.start - own.start).abs() <= 1
    and (span.end - own.end).abs() <= 1
    and min(need, own_size) <= size <= max(need, own_size)
}

// Whether, of two syllables that touch at the frame `joint`, one that's still short has had a frame
// from the other, or the other has none to spare.
pub spec fn have_lent(
  first: Span,
  first_need: Int,
  next: Span,
  next_need: Int,
  joint: Int,
) -> Bool {
  first_spare = first.end - first.start - first_need
  next_spare = next.end - next.start - next_need
  (first_spare <= 0 or next_spare >= 0 or next.start == joint - 1)
    and (first_spare >= 0 or next_spare <= 0 or next.start == joint + 1)
}

// `needs` has the number of essential shapes in each syllable.
pub fn place(line: Line, needs: [Size], rate: Rate) -> List<Span> {
  require needs.size == line.syllables.size
  claim result.size == line.syllables.size

  // No syllable starts or ends more than a frame from its own time, however much is borrowed.
  claim every i, syllable in line.syllables {
    stays_near(result[i], nearest(syllable, rate), needs[i])
  }

  claim every i in 1..result.size {
    joint = rate.frame_at_instant(line.syllables[i].start)
    rate.frame_at_instant(line.syllables[i - 1].end) != joint
      or have_lent(result[i - 1], needs[i - 1], result[i], needs[i], joint)
  }

  // Nothing is borrowed from outside the line.
  claim every span in result {
    rate.frame_at_time(line.start) <= span.start and span.end <= rate.frame_at_time(line.end)
  }

  // Just the frames that are sung are given out, and none of them twice.
  claim every frame: Frame { covers(result, frame) == is_sung_at(frame, line, rate) }
  claim every i in 1..result.size { result[i - 1].end <= result[i].start }

  own = line.syllables.map(syllable => nearest(syllable, rate))
  prove every i in 1..own.size { own[i - 1].end <= own[i].start } by {
    timing.frames_keep_their_order(rate, line.syllables[i - 1].end, line.syllables[i].start)
  }

  borrow(own, needs, of_line(line, rate))
}

// A syllable with fewer frames than it needs borrows one from each neighbor that it touches, if the
// neighbor has one to spare.
fn borrow(own: [Span], needs: [Size], line: Span) -> List<Span> {
  require needs.size == own.size
  proved require every span in own { line.start <= span.start and span.end <= line.end }
  proved require every i in 1..own.size { own[i - 1].end <= own[i].start }
  claim result.size == own.size
  claim every span in result { line.start <= span.start and span.end <= line.end }
  claim every i in 1..result.size { result[i - 1].end <= result[i].start }
  claim every frame: Frame { covers(result, frame) == covers(own, frame) }

  // Lending never costs a syllable one of its own essential shapes.
  claim every i, span in own { stays_near(result[i], span, needs[i]) }

  // A syllable that's still short has had a frame from each neighbor that has one to spare.
  claim every i in 1..own.size {
    own[i - 1].end != own[i].start
      or have_lent(result[i - 1], needs[i - 1], result[i], needs[i], own[i].start)
  }

  var spans = copy own
  for i in 1..spans.size {
    invariant every j in i..own.size { spans[j] == own[j] }
    invariant own.is_empty() or spans[i - 1].end == own[i - 1].end

    if spans[i - 1].end != spans[i].start { continue }
    boundary =
      spans[i].start + shift(spans[i - 1].size() - needs[i - 1], spans[i].size() - needs[i])
    spans[i - 1].end = boundary
    spans[i].start = boundary
  }

  spans
}

// Returns how far to move the boundary between two syllables, given each one's spare frames.
fn shift(spare_before: Int, spare_after: Int) -> Int {
  if spare_before > 0 and spare_after < 0 { return -1 }
  if spare_before < 0 and spare_after > 0 { return 1 }
  0
}
