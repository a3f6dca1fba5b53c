// Lands vowels on the beat, by moving each opening to just before its syllable.
import ./cast { Drawing }
import ./perform { Fitted, Performance }

// Returns the performances with every opening moved that can be.
pub fn anticipate(take performances: List<Performance>) -> List<Performance> {
  var moved = performances
  for edit performance in moved {
    move_openings(edit performance.fitted)
    redraw(edit performance.frames, performance.fitted)
  }

  moved
}

// The syllable before may be in an earlier line, with other singers' empty ones in between.
fn move_openings(edit lines: [List<Fitted>]) {
  var last: (Size, Size)? = none
  for at in 0..lines.size {
    for i in 0..lines[at].size {
      length = lines[at][i].shares.opening
      if length > 0 {
        if last is some((line, j)) and has_room(lines[line][j], lines[at][i]) {
          lines[line][j].shares.vowel -= length
          lines[line][j].span.end -= length
          lines[at][i].shares.vowel += length
          lines[at][i].span.start -= length
          lines[at][i].opening = :moved
        } else {
          lines[at][i].opening = :stayed
        }
      }

      last = (at, i)
    }
  }
}

// An opening never moves into a rest, or takes the last frame of a vowel.
fn has_room(before: Fitted, next: Fitted) -> Bool {
  before.span.end == next.span.start and before.shares.vowel > next.shares.opening
}

fn redraw(edit frames: [Drawing], lines: [List<Fitted>]) {
  for line in lines {
    for Fitted { plan, span, shares, .. } in line {
      plan.poses.draw_shares(edit frames[span.start..span.end], shares)
    }
  }
}
