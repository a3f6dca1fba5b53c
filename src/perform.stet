// Works out what each character's mouth shows on every frame of a song.
part perform_promises

import ./carry { Rules }
import ./cast { Character, Drawing }
import ./fit { Hold, Shares }
import ./letters { Letters }
import ./mouths { MissingLetter, Shapes, Table }
import ./poses { MissingDrawing, Poses }
import ./song { Line, Song, Syllable }
import ./source { Problem }
import ./spans { Span }
import ./timing { Frame, Instant, Rate, Time }

// What the whole cast has in common, besides the song.
pub data Style { table: Table, rules: Rules, rate: Rate, hold: Hold }

// A syllable, the letters that it's `sung` with once endings have been carried, and how a character
// would show it given time.
pub data Plan { syllable: Syllable, sung: Letters, shapes: Shapes, poses: Poses }

// What anticipation did with a syllable's opening. One with no frames is left as it was shared.
pub type Anticipation = as_shared | moved | stayed

// A syllable as it went into the frames. Its span includes its opening, wherever that is.
pub data Fitted { plan: Plan, span: Span, shares: Shares, anticipation: Anticipation = :as_shared }

// Where the syllable started when the frames were shared out.
pub fn Fitted.shared_start(self) -> Int {
  if @anticipation is :moved { @span.start + @shares.opening } else { @span.start }
}

pub data Performance {
  character: Character,
  frames: List<Drawing>,
  fitted: List<List<Fitted>>,  // For each of the song's lines. Someone else's is empty.
}

// Every mistake that this finds is at a line of the song.
pub fn by_cast(song: Song, characters: [Character], style: Style) -> List<Performance> {
  // A song is refused if it has one of these mistakes, and not otherwise.
  claim succeeds
    == ((every line in song.lines { are_in_cast(line, characters) })
      and every character in characters { can_perform(song, character, style) })

  claim if succeeds {
    result.size == characters.size
      and every i, character in characters { identical(result[i].character, character) }
  }

  claim if succeeds {
    every performance in result {
      performance.owns_every_frame(song, style.rate)
        and performance.rests_when_silent(song, style.rate)
        and performance.sings_lines_as_shared(song, style)
    }
  }

  // This is what beat.anticipate needs, and is all that it has to know of how frames were shared.
  claim if succeeds {
    every performance in result {
      performance.draws_syllables() and are_as_shared(performance.fitted)
    }
  }

  for line in song.lines { check_singers(line, characters) }
  characters.map(character => by_character(song, character, style))
}

// A misspelled name would leave its singer silent.
fn check_singers(line: Line, characters: [Character]) {
  claim succeeds == are_in_cast(line, characters)

  for name in line.singers {
    if name != song.everyone and not characters.any(character => character.name == name) {
      fail Problem { line_number: line.line_number, message: "`{name}` isn't in the cast" }
    }
  }
}

fn by_character(song: Song, character: Character, style: Style) -> Performance {
  claim succeeds == can_perform(song, character, style)
  claim if succeeds { identical(result.character, character) }
  claim if succeeds { result.owns_every_frame(song, style.rate) }
  claim if succeeds { result.rests_when_silent(song, style.rate) }
  claim if succeeds { result.sings_lines_as_shared(song, style) }
  claim if succeeds { are_in_order(result.fitted) and are_as_shared(result.fitted) }
  claim if succeeds { result.draws_syllables() } by { shared_lines_are_drawn(result, song, style) }

  var frames = List.filled(style.rate.frame_at_time(song.length), character.rest)
  var fitted = List.filled(song.lines.size, List<Fitted>()), busy_until: Time = 0
  for at, line in song.lines {
    invariant busy_until == 0 or any j in 0..at {
      song.lines[j].is_sung_by(character.name) and song.lines[j].end == busy_until
    }

    invariant every j, other in song.lines {
      if j < at and other.is_sung_by(character.name) {
        other.end <= busy_until
          and are_placed_as_shared(fitted[j], other, character, style)
          and are_drawn_as_shared(fitted[j], frames, character, style)
          and end_by(fitted[j], style.rate.frame_at_time(busy_until))
      } else {
        fitted[j].is_empty()
      }
    }

    invariant are_in_order(fitted)

    // Without this, the proof of which songs are refused is slow to find.
    invariant every j, other in song.lines {
      if j < at and other.is_sung_by(character.name) {
        can_sing(other, character, style) and every earlier in song.lines[..j] {
          if earlier.is_sung_by(character.name) { earlier.end <= other.start }
        }
      }
    }

    if not line.is_sung_by(character.name) { continue }
    if line.start < busy_until {
      message = "{character.name} is still singing another line when this one starts"
      fail Problem { line_number: line.line_number, message }
    }

    proof timing.frames_keep_their_order(style.rate, Instant.of(busy_until), Instant.of(line.start))
    proof timing.frames_keep_their_order(style.rate, Instant.of(line.start), Instant.of(line.end))
    busy_until = line.end
    fitted[at] = sing(edit frames, line, character, style)
  }

  Performance { character, frames, fitted }
}

fn sing(edit frames: [Drawing], line: Line, character: Character, style: Style) -> List<Fitted> {
  claim succeeds == can_sing(line, character, style)
  claim if are_owned_by(old frames, character) { are_owned_by(frames, character) }
  claim every frame, drawing in frames {
    drawing == (old frames)[frame] or spans.is_sung_at(frame, line, style.rate)
  }

  claim every frame in 0..min(style.rate.frame_at_time(line.start), frames.size) {
    frames[frame] == (old frames)[frame]
  }

  claim if succeeds { are_placed_as_shared(result, line, character, style) }
  claim if succeeds { are_drawn_as_shared(result, frames, character, style) }
  claim if succeeds { end_by(result, style.rate.frame_at_time(line.end)) }
  claim if succeeds {
    every i, syllable in result {
      syllable.anticipation is :as_shared
        and style.rate.frame_at_time(line.start) <= syllable.span.start
        and end_by(result[..i], syllable.span.start)
    }
  }

  plans = plan_line(line, character, style)
  needs = plans.map(plan => Size(plan.poses.sounds().essential_count()))
  closed = character.closed_drawings(style.table)
  var fitted = List<Fitted>()
  fitted.reserve(plans.size)
  placed = spans.place(line, needs, style.rate)
  prove every i, plan in plans { needs[i] == plan.poses.frames_needed() }
  for i, span in placed {
    invariant fitted.size == i
    invariant every j in 0..i { fitted[j].span == placed[j] and fitted[j].plan == plans[j] }
    invariant i == 0 or end_by(fitted, placed[i - 1].end)

    // Each syllable is drawn after the frames of those before it, so they stay as they were.
    invariant are_drawn_as_shared(fitted, frames, character, style)

    plan = plans[i]
    lips_are_closed = span.start > 0 and closed.has(frames[span.start - 1])
    shares = plan.poses.draw(edit frames[span.start..span.end], style.hold, lips_are_closed)
    fitted.push(Fitted { plan, span, shares })
  }

  fitted
}

fn plan_line(line: Line, character: Character, style: Style) -> List<Plan> {
  claim succeeds == can_sing(line, character, style)
  claim if succeeds {
    every plan in result { poses.are_owned_by(plan.poses, character) }
  }

  claim if succeeds {
    result.size == line.syllables.size
      and every i, plan in result { plan.is_for(line, i, character, style) }
  }

  var plans = List<Plan>()
  plans.reserve(line.syllables.size)
  for i, sung in style.rules.apply(line.syllables) {
    syllable = line.syllables[i]
    shapes = style.table.shapes_of(sung) catch MissingLetter { place, letter } {
      message = "the mouth table lacks the {place.name} {letter}, which {sung.joined()} needs"
      fail Problem { line_number: syllable.line_number, message }
    }

    chosen = poses.choose(shapes, character, style.table) catch MissingDrawing { shape } {
      message = "{character.name} has nothing to show for `{shape}`, which {sung.joined()} needs"
      fail Problem { line_number: syllable.line_number, message }
    }

    plans.push(Plan { syllable, sung, shapes, poses: chosen })
  }

  plans
}
