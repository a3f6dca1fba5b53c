// Writes a singer's review sheet, which says what became of each syllable.
import unicode
import ./cast { Drawing }
import ./perform { Fitted, Performance, Plan, Style }
import ./poses { Pose }
import ./song { Line, Song }
import ./spans { Span }
import ./timing { Rate }

// A shape that the character has, but that got no frames.
type Cut =
  | dropped(Text)   // A minor shape.
  | shared_closure  // The lips are closed on the frame beside it anyway.
  | lost_closure
  | lost_vowel

fn Cut.needs_checking(self) -> Bool { self is :lost_closure | :lost_vowel }

fn Cut.remark(self) -> Text {
  match self {
    :dropped(shape) => "dropped {shape}"
    :shared_closure => "closure shared with the frame beside it"
    :lost_closure => "CHECK: no frame for a closure"
    :lost_vowel => "CHECK: no frame for the vowel"
  }
}

pub type Review { performance: read Performance, style: read Style, closed: List<Drawing> }

pub fn Review.new(performance: Performance, style: Style) -> Review {
  Review { performance, style, closed: performance.character.closed_drawings(style.table) }
}

pub fn Review.summary(self) -> Text {
  cuts = @performance.fitted.flat_map(line => line.map(fitted => @cuts(fitted)))
  simplified = cuts.count(some_cuts => not some_cuts.is_empty())
  to_check = cuts.count(some_cuts => some_cuts.any(cut => cut.needs_checking()))
  frames = @performance.frames.size.with_noun("frame", "frames")
  syllables = cuts.size.with_noun("syllable", "syllables")
  "{frames}, {syllables}, {simplified} simplified, {to_check} to check"
}

pub fn Review.sheet(self, song: Song) -> Text {
  var sheet = """
    Review sheet for {@performance.character.name}
    {@summary()}
    Frames a second: {@style.rate}. Hold: {@style.hold}.

    """
  substitutions = @substitutions()
  if not substitutions.is_empty() { sheet += "\n{substitutions.join("\n")}\n" }
  for at, line in song.lines {
    sheet += "\n{heading(line, @style.rate)}\n"
    if not @performance.fitted[at].is_empty() { sheet += @rows(@performance.fitted[at]) }
  }

  sheet
}

// Lists the shapes in the character's lines that aren't shown by a drawing of the same name.
fn Review.substitutions(self) -> List<Text> {
  var wanted = Set<Text>()
  for line in @performance.fitted {
    for fitted in line {
      shapes = fitted.plan.shapes
      for part in [shapes.opening, shapes.glide, some(shapes.vowel), shapes.ending] {
        if part is some(shape) { _ = wanted.add(shape) }
      }
    }
  }

  character = @performance.character
  wanted.keys().sorted().filter_map(shape => {
    drawing = character.drawing_for(shape, @style.table) else return "{shape} is left out."
    name = character.drawings[drawing]
    if name == shape { none } else { "{shape} is shown as {name}." }
  })
}

fn heading(line: Line, rate: Rate) -> Text {
  times = "{timing.seconds_text(line.start)}-{timing.seconds_text(line.end)} s"
  span = spans.of_line(line, rate)
  "{times}, frames {frames_text(span)}, sung by {line.singers.join(" and ")}: {lyric_text(line)}"
}

// An English word is shown once, and set off by spaces.
fn lyric_text(line: Line) -> Text {
  var text = ""
  for syllable in line.syllables {
    match syllable.written {
      :korean(block) => text.push_char(block.joined())
      :english(word) => if syllable.origin is :starts_word { text.add(" {word.value} ") }
    }
  }

  text.trim().replace("  ", " ")
}

// The last frame is included.
fn frames_text(span: Span) -> Text {
  match span.size() {
    0 => "none"
    1 => "{span.start}"
    else => "{span.start}-{span.end - 1}"
  }
}

fn Review.rows(self, line: [Fitted]) -> Text {
  var rows: List<List<Text>> = [["frames", "written", "sung", "letters", "shapes", "remarks"]]
  for fitted in line {
    Plan { syllable, sung, .. } = fitted.plan
    ending = if sung.ending is some(letter) { " {letter}" } else { "" }
    var remarks = @moves(fitted) + @cuts(fitted).map(cut => cut.remark())
    if syllable.origin is not :unlisted { remarks.insert(0, "listed") }
    if fitted.anticipation is :stayed { remarks.push("opening on the beat") }
    rows.push([
      frames_text(fitted.span),
      syllable.written.text(),
      sung.joined(),
      "{sung.opening} {sung.vowel}{ending}",
      @shapes_text(fitted.span),
      remarks.join("; "),
    ])
  }

  unicode.format_table(rows, []).lines().map(row => "  {row.trim_end()}\n").join("")
}

// This reads the frames themselves, so the sheet can't disagree with the cue file.
fn Review.shapes_text(self, span: Span) -> Text {
  runs = @performance.frames[span.start..span.end].chunks_by(drawing => drawing)
  runs.map(run => "{@performance.character.drawings[run[0]]}:{run.size}").join(" ")
}

// These are about borrowing, so an opening that has moved doesn't count.
fn Review.moves(self, fitted: Fitted) -> List<Text> {
  own = spans.nearest(fitted.plan.syllable, @style.rate)
  var moves = List<Text>()
  if fitted.shared_start() < own.start { moves.push("starts a frame early") }
  if fitted.shared_start() > own.start { moves.push("starts a frame late") }
  moves
}

fn Review.cuts(self, fitted: Fitted) -> List<Cut> {
  Fitted { plan, span, shares, .. } = fitted
  var cuts = List<Cut>()
  if shares.opening == 0 and plan.poses.opening is some(pose) {
    cuts.push(@consonant_cut(pose, plan.shapes.opening, span.start - 1))
  }

  if shares.glide == 0 and plan.poses.glide is not none { cuts.push(dropped(plan.shapes.glide)) }
  if shares.vowel == 0 { cuts.push(:lost_vowel) }
  if shares.ending == 0 and plan.poses.ending is some(pose) {
    cuts.push(@consonant_cut(pose, plan.shapes.ending, span.end))
  }

  cuts
}

// `beside` is the frame next to where the consonant would have been, which may be outside the song.
fn Review.consonant_cut(self, pose: Pose, shape: Text?, beside: Int) -> Cut {
  if not pose.is_closure { return dropped(shape) }
  is_shared = @performance.frames.get(beside) is some(drawing) and @closed.has(drawing)
  if is_shared { :shared_closure } else { :lost_closure }
}

fn dropped(shape: Text?) -> Cut { :dropped(shape else panic("every pose comes from a shape")) }
