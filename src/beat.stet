// Lands vowels on the beat, by moving each opening to just before its syllable.
part beat_promises

import ./cast { Character, Drawing }
import ./fit { Shares }
import ./perform { Fitted, Anticipation, Performance, Style }
import ./poses { Poses }
import ./song { Song }

// Returns the performances with every opening moved that can be.
pub fn anticipate(take performances: List<Performance>) -> List<Performance> {
  proved require every performance in performances {
    performance.draws_syllables() and perform.are_as_shared(performance.fitted)
  }

  claim are_anticipated(result, old performances)

  var moved = performances
  for edit performance in moved { anticipate_one(edit performance) }
  moved
}

fn anticipate_one(edit performance: Performance) {
  proved require performance.draws_syllables() and perform.are_as_shared(performance.fitted)
  claim is_anticipated(performance, old performance)

  spec shared = performance.fitted
  move_openings(edit performance.fitted)
  proof moving_keeps_order(performance.fitted, shared)
  redraw(edit performance.frames, performance.fitted)
}

// The syllable before may be in an earlier line, with other singers' empty ones in between.
fn move_openings(edit lines: [List<Fitted>]) {
  proved require perform.are_as_shared(lines)
  proved require every line in lines {
    every syllable in line {
      fit.total(syllable.shares) == syllable.span.end - syllable.span.start
    }
  }

  claim are_moved(lines, old lines)

  spec shared = lines
  var last: (Size, Size)? = none
  for at in 0..lines.size {
    invariant last == position_before(shared, at, 0)
    invariant are_kept(lines, shared)  // No shape has been lost.
    invariant are_untouched_from(lines, shared, at, 0)
    invariant keeps_end(lines, shared, last)           // The last vowel has given nothing yet.
    invariant follow_rule_up_to(lines, shared, at, 0)  // The earlier openings are settled.

    for i in 0..lines[at].size {
      invariant last == position_before(shared, at, i)
      invariant are_untouched_from(lines, shared, at, i)
      invariant keeps_end(lines, shared, last)
      invariant follow_rule_up_to(lines, shared, at, i)

      length = lines[at][i].shares.opening
      if length > 0 {
        if last is some((line, j)) and has_room(lines[line][j], lines[at][i]) {
          lines[line][j].shares.vowel -= length
          lines[line][j].span.end -= length
          lines[at][i].shares.vowel += length
          lines[at][i].span.start -= length
          lines[at][i].anticipation = :moved
        } else {
          lines[at][i].anticipation = :stayed
        }
      }

      last = (at, i)
    }
  }
}

// An opening never moves into a rest, or takes the last frame of a vowel.
fn has_room(before: Fitted, next: Fitted) -> Bool {
  before.span.end == next.span.start and before.shares.vowel > next.shares.opening
}

fn redraw(edit frames: [Drawing], lines: [List<Fitted>]) {
  proved require perform.are_in_order(lines)
  proved require every line in lines {
    every syllable in line { syllable.can_be_drawn(frames.size) }
  }

  claim every line in lines {
    every syllable in line { syllable.is_drawn(frames) }
  }

  claim every frame, drawing in frames { drawing == (old frames)[frame] or covers(lines, frame) }

  for at, line in lines {
    for i, Fitted { plan, span, shares, .. } in line {
      invariant every done in lines[..at] {
        every syllable in done { syllable.is_drawn(frames) }
      }

      invariant every syllable in line[..i] { syllable.is_drawn(frames) }

      plan.poses.draw_shares(edit frames[span.start..span.end], shares)
    }
  }
}
