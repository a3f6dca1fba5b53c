// Works out what each character's mouth shows on every frame of a song.
import ./carry { Rules }
import ./cast { Character, Drawing }
import ./fit { Hold, Shares }
import ./hangul { Block }
import ./mouths { MissingLetter, Shapes, Table }
import ./poses { MissingDrawing, Poses }
import ./song { Line, Song, Syllable }
import ./source { Problem }
import ./spans { Span }
import ./timing { Rate, Time }

// What the whole cast has in common, besides the song.
pub data Style { table: Table, rules: Rules, rate: Rate, hold: Hold }

// A syllable once endings have been carried, and how a character would show it given time.
pub data Plan { written: Syllable, sung: Block, shapes: Shapes, poses: Poses }

// A syllable as it went into the frames.
pub data Fitted { plan: Plan, span: Span, shares: Shares }

pub data Performance {
  character: Character,
  frames: List<Drawing>,
  fitted: List<List<Fitted>>,  // For each of the song's lines. Someone else's is empty.
}

// Every mistake that this finds is at a line of the song.
pub fn by_cast(song: Song, characters: [Character], style: Style) -> List<Performance> {
  for line in song.lines { check_singers(line, characters) }
  characters.map(character => by_character(song, character, style))
}

// A misspelled name would leave its singer silent.
fn check_singers(line: Line, characters: [Character]) {
  for name in line.singers {
    if name != song.everyone and not characters.any(character => character.name == name) {
      fail Problem { line_number: line.line_number, message: "`{name}` isn't in the cast" }
    }
  }
}

spec fn is_during(frame: Int, line: Line, rate: Rate) -> Bool {
  rate.frame_at(line.start()) <= frame < rate.frame_at(line.end())
}

spec fn are_owned_by(frames: [Drawing], character: Character) -> Bool {
  every drawing in frames { drawing < character.drawings.size }
}

fn by_character(song: Song, character: Character, style: Style) -> Performance {
  // Every frame of the song has one drawing, which the character owns.
  claim if succeeds {
    result.character == character
      and result.frames.size == style.rate.frame_at(song.length)
      and are_owned_by(result.frames, character)
  }

  // The mouth only moves during the character's own lines.
  claim if succeeds {
    every frame, drawing in result.frames {
      drawing == character.rest or any line in song.lines {
        line.is_sung_by(character.name) and is_during(frame, line, style.rate)
      }
    }
  }

  var frames = List.filled(style.rate.frame_at(song.length), character.rest)
  var fitted = List.filled(song.lines.size, List<Fitted>()), busy_until: Time = 0
  for at, line in song.lines {
    if not line.is_sung_by(character.name) { continue }
    if line.start() < busy_until {
      message = "{character.name} is still singing another line when this one starts"
      fail Problem { line_number: line.line_number, message }
    }

    busy_until = line.end()
    fitted[at] = sing(edit frames, line, character, style)
  }

  Performance { character, frames, fitted }
}

fn sing(edit frames: [Drawing], line: Line, character: Character, style: Style) -> List<Fitted> {
  claim if are_owned_by(old frames, character) { are_owned_by(frames, character) }
  claim every frame, drawing in frames {
    drawing == (old frames)[frame] or is_during(frame, line, style.rate)
  }

  plans = plan_line(line, character, style)
  needs = plans.map(plan => Size(plan.poses.sounds().essential_count()))
  closed = character.closed_drawings(style.table)
  var fitted = List<Fitted>()
  for i, span in spans.place(line, needs, style.rate) {
    plan = plans[i]
    lips_are_closed = span.start > 0 and closed.has(frames[span.start - 1])
    shares = plan.poses.draw(edit frames[span.start..span.end], style.hold, lips_are_closed)
    fitted.push(Fitted { plan, span, shares })
  }

  fitted
}

fn plan_line(line: Line, character: Character, style: Style) -> List<Plan> {
  claim if succeeds {
    every plan in result { poses.are_owned_by(plan.poses, character) }
  }

  var plans = List<Plan>()
  for i, sung in style.rules.apply(line.syllables) {
    written = line.syllables[i]
    shapes = style.table.shapes_of(sung) catch MissingLetter { place, letter } {
      message = "the mouth table lacks the {place.name} {letter}, which {sung.joined()} needs"
      fail Problem { line_number: written.line_number, message }
    }

    chosen = poses.choose(shapes, character, style.table) catch MissingDrawing { shape } {
      message = "{character.name} has nothing to show for `{shape}`, which {sung.joined()} needs"
      fail Problem { line_number: written.line_number, message }
    }

    plans.push(Plan { written, sung, shapes, poses: chosen })
  }

  plans
}
