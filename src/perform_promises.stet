// What a performance has to be, in the terms that perform's claims use. None of this is ever run.
// The terms are in three groups, and only the first describes a performance whose openings moved.
part of perform

// 1. What holds whether or not the openings have moved. beat.stet proves that it keeps these.

// Every frame of the song has one drawing, which the character owns.
pub spec fn Performance.owns_every_frame(self, song: Song, rate: Rate) -> Bool {
  @frames.size == rate.frame_at_time(song.length) and are_owned_by(@frames, @character)
}

spec fn are_owned_by(frames: [Drawing], character: Character) -> Bool {
  every drawing in frames { drawing < character.drawings.size }
}

// The mouth only moves while one of the character's own syllables is being sung.
pub spec fn Performance.rests_when_silent(self, song: Song, rate: Rate) -> Bool {
  every frame, drawing in @frames {
    drawing == @character.rest or any line in song.lines {
      line.is_sung_by(@character.name) and spans.is_sung_at(frame, line, rate)
    }
  }
}

// Each syllable's frames show its shapes for just their shares, and no two syllables overlap.
pub spec fn Performance.draws_syllables(self) -> Bool {
  are_in_order(@fitted) and every line in @fitted {
    every syllable in line { syllable.is_drawn(@frames) }
  }
}

pub spec fn Fitted.is_drawn(self, frames: [Drawing]) -> Bool {
  @span.end <= frames.size and @plan.poses.are_drawn(frames[@span.start..@span.end], @shares)
}

pub spec fn Fitted.can_be_drawn(self, frame_count: Int) -> Bool {
  @span.end <= frame_count and @plan.poses.can_be_drawn(@span.end - @span.start, @shares)
}

pub spec fn are_in_order(lines: [List<Fitted>]) -> Bool {
  every at, line in lines {
    every i, syllable in line {
      end_by(line[..i], syllable.span.start)
        and every earlier in lines[..at] { end_by(earlier, syllable.span.start) }
    }
  }
}

spec fn end_by(fitted: [Fitted], frame: Int) -> Bool {
  every syllable in fitted { syllable.span.end <= frame }
}

// The plan follows from syllable `i` by the rules, the table and the character's drawings.
spec fn Plan.is_for(self, line: Line, i: Int, character: Character, style: Style) -> Bool {
  require 0 <= i < line.syllables.size

  @syllable == line.syllables[i]
    and @sung == style.rules.as_sung(line.syllables, i)
    and style.table.listed_shapes(@sung) == @shapes
    and @poses.stand_for(@shapes, character, style.table)
}

// 2. What only holds "as shared", before any opening moves. A move may take a syllable more than a
// frame from its own time, or leave its vowel less than a hold. beat_promises.stet says what holds
// in their place.

// No opening has moved yet.
pub spec fn are_as_shared(lines: [List<Fitted>]) -> Bool {
  every line in lines {
    every syllable in line { syllable.anticipation is :as_shared }
  }
}

// Each of the character's own lines is placed and drawn by the rules for sharing out frames.
pub spec fn Performance.sings_lines_as_shared(self, song: Song, style: Style) -> Bool {
  @fitted.size == song.lines.size and every at, line in song.lines {
    if line.is_sung_by(@character.name) {
      are_placed_as_shared(@fitted[at], line, @character, style)
        and are_drawn_as_shared(@fitted[at], @frames, @character, style)
    } else {
      @fitted[at].is_empty()
    }
  }
}

// Each syllable is planned and placed on time, and they have each frame that's sung, in order.
spec fn are_placed_as_shared(
  fitted: [Fitted],
  line: Line,
  character: Character,
  style: Style,
) -> Bool {
  if fitted.size != line.syllables.size { return false }
  is_each_fitted = every i, syllable in fitted {
    own = spans.nearest(line.syllables[i], style.rate)
    syllable.plan.is_for(line, i, character, style)
      and spans.stays_near(syllable.span, own, syllable.plan.poses.frames_needed())
      and (i == 0 or syllable.follows(fitted[i - 1], style.rate))
  }

  is_each_fitted and every frame: Frame {
    spans.is_sung_at(frame, line, style.rate)
      == any syllable in fitted { syllable.span.start <= frame < syllable.span.end }
  }
}

// A syllable comes after the one before it. If they touch, either lends a frame that the other
// needs.
spec fn Fitted.follows(self, before: Fitted, rate: Rate) -> Bool {
  joint = rate.frame_at_instant(@plan.syllable.start)
  need_before = before.plan.poses.frames_needed()
  before.span.end <= @span.start
    and (rate.frame_at_instant(before.plan.syllable.end) != joint
      or spans.have_lent(before.span, need_before, @span, @plan.poses.frames_needed(), joint))
}

spec fn are_drawn_as_shared(
  fitted: [Fitted],
  frames: [Drawing],
  character: Character,
  style: Style,
) -> Bool {
  every syllable in fitted { syllable.is_drawn_as_shared(frames, character, style) }
}

// The syllable's span of the frames has its poses, with its closures and vowel ahead of the rest.
spec fn Fitted.is_drawn_as_shared(
  self,
  frames: [Drawing],
  character: Character,
  style: Style,
) -> Bool {
  if @span.end > frames.size { return false }
  lips_are_closed = @span.start > 0 and character.lips_meet_in(frames[@span.start - 1], style.table)
  @plan.poses.are_drawn_as_shared(
    frames[@span.start..@span.end],
    @shares,
    style.hold,
    lips_are_closed,
  )
}

proof fn shared_lines_are_drawn(performance: Performance, song: Song, style: Style) {
  require performance.sings_lines_as_shared(song, style), are_in_order(performance.fitted)
  claim performance.draws_syllables()
}

// 3. Which songs can be performed. The rest are refused before any opening moves.

spec fn are_in_cast(line: Line, characters: [Character]) -> Bool {
  every name in line.singers {
    name == "all" or any character in characters { character.name == name }
  }
}

// The character can show each of their lines, and finishes it before their next one starts.
spec fn can_perform(song: Song, character: Character, style: Style) -> Bool {
  every at, line in song.lines {
    if line.is_sung_by(character.name) {
      can_sing(line, character, style) and every earlier in song.lines[..at] {
        if earlier.is_sung_by(character.name) { earlier.end <= line.start }
      }
    }
  }
}

// The table has every letter that's sung, and the character has every closure and main vowel.
spec fn can_sing(line: Line, character: Character, style: Style) -> Bool {
  every i in 0..line.syllables.size {
    style.table.listed_shapes(style.rules.as_sung(line.syllables, i)) is some(shapes)
      and poses.can_show(shapes, character, style.table)
  }
}
