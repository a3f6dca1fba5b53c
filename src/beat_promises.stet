// What moving the openings has to do, in the terms that beat's claims use. None of this is ever
// run. `shared` is always from before any opening moved.
part of beat

pub spec fn are_anticipated(moved: [Performance], shared: [Performance]) -> Bool {
  moved.size == shared.size
    and every i, performance in moved { is_anticipated(performance, shared[i]) }
}

// The syllables have moved, the frames show them, and no other frame has changed.
pub spec fn is_anticipated(moved: Performance, shared: Performance) -> Bool {
  identical(moved.character, shared.character)
    and are_moved(moved.fitted, shared.fitted)
    and moved.draws_syllables()
    and lands_on_beat(moved, shared.fitted)
    and moved.frames.size == shared.frames.size
    and every frame, drawing in moved.frames {
      drawing == shared.frames[frame] or covers(moved.fitted, frame)
    }
}

// Where an opening has moved, the glide or else the vowel starts on the syllable's old first frame.
spec fn lands_on_beat(moved: Performance, shared: [List<Fitted>]) -> Bool {
  require are_kept(moved.fitted, shared)

  every at, line in moved.fitted {
    every i, syllable in line {
      beat = shared[at][i].span.start
      if syllable.anticipation is :moved {
        Poses { opening, glide, vowel, .. } = syllable.plan.poses
        0 < beat < moved.frames.size
          and opening?.drawing == moved.frames[beat - 1]
          and (if syllable.shares.glide > 0 { glide } else { some(vowel) }) == moved.frames[beat]
      }
    }
  }
}

spec fn covers(lines: [List<Fitted>], frame: Int) -> Bool {
  any line in lines {
    any syllable in line { syllable.span.start <= frame < syllable.span.end }
  }
}

spec fn are_moved(lines: [List<Fitted>], shared: [List<Fitted>]) -> Bool {
  are_kept(lines, shared)
    and follow_rule_up_to(lines, shared, shared.size, 0)
    and keeps_end(lines, shared, position_before(shared, shared.size, 0))
}

// These two are about the syllables before syllable `i` of line `at`, and the rest.
spec fn follow_rule_up_to(lines: [List<Fitted>], shared: [List<Fitted>], at: Int, i: Int) -> Bool {
  require are_kept(lines, shared)

  every line, syllables in shared {
    every j in 0..syllables.size {
      if precedes(line, j, at, i) { follows_rule(lines, shared, line, j) }
    }
  }
}

spec fn are_untouched_from(lines: [List<Fitted>], shared: [List<Fitted>], at: Int, i: Int) -> Bool {
  require are_kept(lines, shared)

  every line, syllables in shared {
    every j, syllable in syllables { precedes(line, j, at, i) or lines[line][j] == syllable }
  }
}

spec fn precedes(line: Int, j: Int, at: Int, i: Int) -> Bool { line < at or (line == at and j < i) }

spec fn are_kept(lines: [List<Fitted>], shared: [List<Fitted>]) -> Bool {
  lines.size == shared.size and every at, line in shared {
    lines[at].size == line.size and every i, syllable in line { is_kept(lines[at][i], syllable) }
  }
}

// No shape is lost, and only the main vowel changes its length. If the opening has moved, what
// follows it starts where the syllable did.
spec fn is_kept(syllable: Fitted, shared: Fitted) -> Bool {
  syllable.plan == shared.plan
    and syllable.shares == Shares { ..shared.shares, vowel: syllable.shares.vowel }
    and syllable.shares.vowel >= min(shared.shares.vowel + lead(syllable), 1)
    and fit.total(syllable.shares) == syllable.span.end - syllable.span.start
    and syllable.span.start + lead(syllable) == shared.span.start
    and syllable.span.end <= shared.span.end
}

spec fn lead(syllable: Fitted) -> Int {
  if syllable.anticipation is :moved { syllable.shares.opening } else { 0 }
}

// An opening moves just when it touches a syllable whose vowel, with what that gained from its own
// opening, is longer. That syllable then ends as much earlier.
spec fn follows_rule(lines: [List<Fitted>], shared: [List<Fitted>], at: Int, i: Int) -> Bool {
  require are_kept(lines, shared), 0 <= at < shared.size, 0 <= i < shared[at].size

  syllable = lines[at][i]
  length = syllable.shares.opening
  unmoved: Anticipation = if length == 0 { :as_shared } else { :stayed }
  (line, j) = position_before(shared, at, i) else return syllable.anticipation == unmoved
  (before, was) = (lines[line][j], shared[line][j])
  can_move =
    was.span.end == shared[at][i].span.start and 0 < length < was.shares.vowel + lead(before)
  syllable.anticipation == (if can_move { :moved } else { unmoved })
    and before.span.end == was.span.end - lead(syllable)
}

// Nothing has been taken from the syllable at this position, if there is one.
spec fn keeps_end(lines: [List<Fitted>], shared: [List<Fitted>], position: (Int, Int)?) -> Bool {
  require are_kept(lines, shared)

  (at, i) = position else return true
  has(shared, at, i) and lines[at][i].span.end == shared[at][i].span.end
}

spec fn has(lines: [List<Fitted>], at: Int, i: Int) -> Bool {
  0 <= at < lines.size and 0 <= i < lines[at].size
}

// The line and the index of the last syllable that's sung before syllable `i` of line `at`.
spec fn position_before(lines: [List<Fitted>], at: Int, i: Int) -> (Int, Int)? {
  require 0 <= at <= lines.size, i == 0 or has(lines, at, i - 1)
  claim if result is some((line, j)) { has(lines, line, j) and precedes(line, j, at, i) }
  claim every line, syllables in lines {
    every j in 0..syllables.size {
      if precedes(line, j, at, i) {
        result is some((last_line, last)) and not precedes(last_line, last, line, j)
      }
    }
  }

  if i > 0 { return (at, i - 1) }
  if at == 0 { return none }
  position_before(lines, at - 1, lines[at - 1].size)
}

proof fn moving_keeps_order(lines: [List<Fitted>], shared: [List<Fitted>]) {
  require are_moved(lines, shared), perform.are_in_order(shared)
  claim perform.are_in_order(lines)
}

proof fn moving_keeps_to_sung_frames(lines: [List<Fitted>], shared: [List<Fitted>]) {
  require are_moved(lines, shared)
  claim every frame: Int {
    if covers(lines, frame) { covers(shared, frame) }
  }
}

// Moving openings never shows a drawing that isn't owned, or moves a mouth that should be resting.
pub proof fn keeps_promises(moved: Performance, shared: Performance, song: Song, style: Style) {
  require is_anticipated(moved, shared)
  require shared.owns_every_frame(song, style.rate),
    shared.rests_when_silent(song, style.rate),
    shared.sings_lines_as_shared(song, style)
  claim moved.owns_every_frame(song, style.rate)
  claim moved.rests_when_silent(song, style.rate)

  moving_keeps_to_sung_frames(moved.fitted, shared.fitted)
  prove every line in shared.fitted {
    every syllable in line { poses.are_owned_by(syllable.plan.poses, shared.character) }
  }

  prove every line in moved.fitted {
    every syllable in line {
      every frame in syllable.span.start..syllable.span.end {
        moved.frames[frame] < moved.character.drawings.size
      }
    }
  } by {
    shows_owned(syllable, moved.frames, moved.character)
  }
}

proof fn shows_owned(syllable: Fitted, frames: [Drawing], character: Character) {
  require syllable.is_drawn(frames), poses.are_owned_by(syllable.plan.poses, character)
  claim every frame in syllable.span.start..syllable.span.end {
    frames[frame] < character.drawings.size
  }
}
