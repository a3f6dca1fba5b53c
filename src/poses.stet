// One syllable as one character shows it.
import ./cast { Character, Drawing }
import ./fit { Consonant, Hold, Shares, Sounds }
import ./mouths { Shapes, Table }
import ./timing { Frame }

pub data Pose { drawing: Drawing, is_closure: Bool }

// A minor shape has no pose if the character can't show it, or if it would look just like the next
// shape toward the vowel. It then takes no frames from a shape that would be seen.
pub data Poses { opening: Pose?, glide: Drawing?, vowel: Drawing, ending: Pose? }

// The character has no drawing for a closure or a main vowel, which can't be left out.
pub data MissingDrawing { shape: Text }

pub spec fn are_owned_by(poses: Poses, character: Character) -> Bool {
  count = character.drawings.size
  poses.vowel < count
    and (poses.opening is not some(opening) or opening.drawing < count)
    and (poses.glide is not some(glide) or glide < count)
    and (poses.ending is not some(ending) or ending.drawing < count)
}

// Whether the character has a drawing for the main vowel and for each closure.
pub spec fn can_show(shapes: Shapes, character: Character, table: Table) -> Bool {
  character.best_drawing(shapes.vowel, table) is not none
    and can_show_consonant(shapes.opening, character, table)
    and can_show_consonant(shapes.ending, character, table)
}

spec fn can_show_consonant(wanted: Text?, character: Character, table: Table) -> Bool {
  shape = wanted else return true
  not table.closures.has(shape) or character.best_drawing(shape, table) is not none
}

// Whether each pose is the character's drawing for its shape, and none is left out without reason.
pub spec fn Poses.stand_for(self, shapes: Shapes, character: Character, table: Table) -> Bool {
  glide = if shapes.glide is some(shape) { character.best_drawing(shape, table) } else { none }
  character.best_drawing(shapes.vowel, table) == @vowel
    and @glide == (if glide == @vowel { none } else { glide })
    and stands_for(@opening, shapes.opening, @glide else @vowel, character, table)
    and stands_for(@ending, shapes.ending, @vowel, character, table)
}

spec fn stands_for(
  consonant: Pose?,
  wanted: Text?,
  beside: Drawing,
  character: Character,
  table: Table,
) -> Bool {
  shape = wanted else return consonant is none
  drawing = character.best_drawing(shape, table)
  is_closure = table.closures.has(shape)
  pose = consonant else return not is_closure and (drawing is none or drawing == beside)
  drawing == pose.drawing and pose.is_closure == is_closure and (is_closure or drawing != beside)
}

pub fn choose(shapes: Shapes, character: Character, table: Table) -> Poses {
  claim succeeds == can_show(shapes, character, table)
  claim if succeeds { are_owned_by(result, character) }
  claim if succeeds { result.stand_for(shapes, character, table) }

  // No closure is left out. `stand_for` implies this, but it's the worst harm that could be done
  // here, so it's also said without that function, of the sounds that frames are shared among.
  claim if succeeds and shapes.opening is some(shape) and table.is_closure(shape) {
    result.sounds().opening is :closure
  }

  claim if succeeds and shapes.ending is some(shape) and table.is_closure(shape) {
    result.sounds().ending is :closure
  }

  vowel = character.drawing_for(shapes.vowel, table)
    else fail MissingDrawing { shape: shapes.vowel }
  var glide = if shapes.glide is some(shape) { character.drawing_for(shape, table) } else { none }
  if glide == vowel { glide = none }
  Poses {
    opening: choose_consonant(shapes.opening, glide else vowel, character, table),
    glide,
    vowel,
    ending: choose_consonant(shapes.ending, vowel, character, table),
  }
}

fn choose_consonant(wanted: Text?, beside: Drawing, character: Character, table: Table) -> Pose? {
  shape = try wanted
  drawing = character.drawing_for(shape, table)
  if table.is_closure(shape) {
    return Pose { drawing: drawing else fail MissingDrawing { shape }, is_closure: true }
  }

  if drawing == beside { none } else { Pose { drawing: try drawing, is_closure: false } }
}

pub fn Poses.sounds(self) -> Sounds {
  Sounds { opening: kind_of(@opening), has_glide: @glide is not none, ending: kind_of(@ending) }
}

fn kind_of(consonant: Pose?) -> Consonant {
  pose = consonant else return :absent
  if pose.is_closure { :closure } else { :minor }
}

spec fn closure_of(consonant: Pose?) -> Drawing? {
  if consonant is some(pose) and pose.is_closure { pose.drawing } else { none }
}

// One frame for the main vowel, and one for each closure.
pub spec fn Poses.frames_needed(self) -> Int {
  (if closure_of(@opening) is none { 0 } else { 1 })
    + 1
    + (if closure_of(@ending) is none { 0 } else { 1 })
}

spec fn Poses.is_essential(self, drawing: Drawing) -> Bool {
  drawing == @vowel or closure_of(@opening) == drawing or closure_of(@ending) == drawing
}

spec fn is_held(frames: [Drawing], drawing: Drawing, start: Int, length: Int) -> Bool {
  0 <= start
    and start + length <= frames.size
    and every frame in start..start + length { frames[frame] == drawing }
}

// Whether the frames start and end with the closures and show the vowel, each for `length` frames.
spec fn Poses.hold_essentials(self, frames: [Drawing], length: Int) -> Bool {
  (closure_of(@opening) is not some(first) or is_held(frames, first, 0, length))
    and (closure_of(@ending) is not some(last)
      or is_held(frames, last, frames.size - length, length))
    and any start in 0..frames.size { is_held(frames, @vowel, start, length) }
}

// The spec's rule for when frames run short, as it's seen in a syllable's frames.
spec fn Poses.keep_essentials(self, frames: [Drawing], hold: Hold) -> Bool {
  // The closures and the vowel are all shown if there's a frame for each.
  if frames.size >= @frames_needed() and not @hold_essentials(frames, 1) { return false }

  // No other shape is shown unless they each last a full hold.
  @hold_essentials(frames, hold) or every drawing in frames { @is_essential(drawing) }
}

// Whether a syllable that's too short for its closures and vowel still moves the lips.
spec fn Poses.move_lips(self, frames: [Drawing], lips_are_closed: Bool) -> Bool {
  if frames.is_empty() or frames.size >= @frames_needed() { return true }
  closure = closure_of(@opening) else closure_of(@ending)
  if lips_are_closed {
    frames[0] == @vowel and (frames.size == 1 or closure_of(@ending) == frames[1])
  } else {
    closure == frames[0] and (frames.size == 1 or frames[1] == @vowel)
  }
}

// Whether the frames show each pose for just its share, in the order that they're sung.
pub spec fn Poses.are_drawn(self, frames: [Drawing], shares: Shares) -> Bool {
  vowel_start = shares.opening + shares.glide
  frames.size == fit.total(shares)
    and (shares.opening == 0
      or (@opening is some(opening) and is_held(frames, opening.drawing, 0, shares.opening)))
    and (shares.glide == 0
      or (@glide is some(glide) and is_held(frames, glide, shares.opening, shares.glide)))
    and is_held(frames, @vowel, vowel_start, shares.vowel)
    and (shares.ending == 0
      or (@ending is some(ending)
        and is_held(frames, ending.drawing, vowel_start + shares.vowel, shares.ending)))
}

// Whether the shares add up, and are only for poses that there are.
pub spec fn Poses.can_be_drawn(self, frame_count: Int, shares: Shares) -> Bool {
  frame_count == fit.total(shares)
    and (shares.opening == 0 or @opening is not none)
    and (shares.glide == 0 or @glide is not none)
    and (shares.ending == 0 or @ending is not none)
}

// Whether every pose is shown for a hold, if the syllable is long enough for any four.
spec fn Poses.drop_none_if_slow(self, shares: Shares, hold: Hold) -> Bool {
  fit.total(shares) < 4 * hold
    or ((@opening is none or shares.opening == hold)
      and (@glide is none or shares.glide == hold)
      and (@ending is none or shares.ending == hold))
}

pub spec fn Poses.are_drawn_as_shared(
  self,
  frames: [Drawing],
  shares: Shares,
  hold: Hold,
  lips_are_closed: Bool,
) -> Bool {
  opaque

  @are_drawn(frames, shares)
    and @keep_essentials(frames, hold)
    and @move_lips(frames, lips_are_closed)
    and @drop_none_if_slow(shares, hold)
    and shares.opening <= hold
    and shares.ending <= hold
    and fit.drops_in_order(@sounds(), shares, hold)
}

// Fills a syllable's frames, and returns how it shared them. `lips_are_closed` is about the frame
// before them.
pub fn Poses.draw(self, edit frames: [Drawing], hold: Hold, lips_are_closed: Bool) -> Shares {
  claim @are_drawn_as_shared(frames, result, hold, lips_are_closed)

  shares = fit.share(@sounds(), frames.size, hold, lips_are_closed)
  @draw_shares(edit frames, shares)
  shares
}

pub fn Poses.draw_shares(self, edit frames: [Drawing], shares: Shares) {
  proved require @can_be_drawn(frames.size, shares)
  claim @are_drawn(frames, shares)

  for offset, edit drawing in frames { drawing = @drawing_at(shares, offset) }
}

// Returns the drawing for a frame, counted from the start of the syllable.
fn Poses.drawing_at(self, shares: Shares, offset: Frame) -> Drawing {
  vowel_start = shares.opening + shares.glide
  if @opening is some(opening) and offset < shares.opening { return opening.drawing }
  if @glide is some(glide) and offset < vowel_start { return glide }
  if @ending is some(ending) and offset >= vowel_start + shares.vowel { return ending.drawing }
  @vowel
}
