// Tells quickly whether a gap has one of a song's lines wholly inside it.
import ./timing { Time }

// A line, from its first note's start to its last note's end.
pub data Extent { start: Time, end: Time }

// For each line, `earliest_ends` has the earliest end of that line and those after it.
pub type Extents { by_start: List<Extent>, earliest_ends: List<Time> }
  claim every i, line in @by_start {
    every earlier in @by_start[..i] { earlier.start <= line.start }
  }
  claim @earliest_ends.size == @by_start.size
  claim every i, end in @earliest_ends { is_earliest_end(end, @by_start, i) }

spec fn is_earliest_end(end: Time, lines: [Extent], first: Int) -> Bool {
  require 0 <= first

  (every i in first..lines.size { end <= lines[i].end })
    and any i in first..lines.size { end == lines[i].end }
}

pub spec fn Extents.has(self, line: Extent) -> Bool { @by_start.has(line) }

pub fn Extents.of(lines: [Extent]) -> Extents {
  claim every line: Extent { result.has(line) == lines.has(line) }

  by_start = lines.sorted_by(line => line.start)
  var ends = by_start.map(line => line.end)
  for i in reverse 1..ends.size {
    invariant every j, end in ends {
      if j < i - 1 { end == by_start[j].end } else { is_earliest_end(end, by_start, j) }
    }

    ends[i - 1] = min(ends[i - 1], ends[i])
  }

  Extents { by_start, earliest_ends: ends }
}

// The line may touch either edge.
pub fn Extents.any_between(self, from: Time, to: Time) -> Bool {
  claim result == any line: Extent { @has(line) and from <= line.start and line.end <= to }

  first = @by_start.partition_point(line => line.start < from)
  @earliest_ends.get(first) is some(end) and end <= to
}
