// One syllable as one character shows it.
import ./cast { Character, Drawing }
import ./fit { Consonant, Shares, Sounds }
import ./mouths { Shapes, Table }
import ./timing { Frame }

pub data Pose { drawing: Drawing, is_closure: Bool }

// A minor shape has no pose if the character can't show it, or if it would look just like the next
// shape toward the vowel. It then takes no frames from a shape that would be seen.
pub data Poses { opening: Pose?, glide: Drawing?, vowel: Drawing, ending: Pose? }

// The character has no drawing for a closure or a main vowel, which can't be left out.
pub data MissingDrawing { shape: Text }

pub spec fn are_owned_by(poses: Poses, character: Character) -> Bool {
  count = character.drawings.size
  poses.vowel < count
    and (poses.opening is not some(opening) or opening.drawing < count)
    and (poses.glide is not some(glide) or glide < count)
    and (poses.ending is not some(ending) or ending.drawing < count)
}

// Whether the character has a drawing for the main vowel and for each closure.
pub spec fn can_show(shapes: Shapes, character: Character, table: Table) -> Bool {
  character.best_drawing(shapes.vowel, table) is not none
    and can_show_consonant(shapes.opening, character, table)
    and can_show_consonant(shapes.ending, character, table)
}

spec fn can_show_consonant(wanted: Text?, character: Character, table: Table) -> Bool {
  shape = wanted else return true
  not table.closures.has(shape) or character.best_drawing(shape, table) is not none
}

// Whether each pose is the character's drawing for its shape, and none is left out without reason.
pub spec fn Poses.stand_for(self, shapes: Shapes, character: Character, table: Table) -> Bool {
  glide = if shapes.glide is some(shape) { character.best_drawing(shape, table) } else { none }
  character.best_drawing(shapes.vowel, table) == @vowel
    and @glide == (if glide == @vowel { none } else { glide })
    and stands_for(@opening, shapes.opening, @glide else @vowel, character, table)
    and stands_for(@ending, shapes.ending, @vowel, character, table)
}

spec fn stands_for(
  consonant: Pose?,
  wanted: Text?,
  beside: Drawing,
  character: Character,
  table: Table,
) -> Bool {
  shape = wanted else return consonant is none
  drawing = character.best_drawing(shape, table)
  is_closure = table.closures.has(shape)
  pose = consonant else return not is_closure and (drawing is none or drawing == beside)
  drawing == pose.drawing and pose.is_closure == is_closure and (is_closure or drawing != beside)
}

pub fn choose(shapes: Shapes, character: Character, table: Table) -> Poses {
  claim succeeds == can_show(shapes, character, table)
  claim if succeeds { are_owned_by(result, character) }
  claim if succeeds { result.stand_for(shapes, character, table) }

  // No closure is left out.
  claim if succeeds and shapes.opening is some(shape) and table.is_closure(shape) {
    result.sounds().opening is :closure
  }

  claim if succeeds and shapes.ending is some(shape) and table.is_closure(shape) {
    result.sounds().ending is :closure
  }

  vowel = character.drawing_for(shapes.vowel, table)
    else fail MissingDrawing { shape: shapes.vowel }
  var glide = if shapes.glide is some(shape) { character.drawing_for(shape, table) } else { none }
  if glide == vowel { glide = none }
  Poses {
    opening: choose_consonant(shapes.opening, glide else vowel, character, table),
    glide,
    vowel,
    ending: choose_consonant(shapes.ending, vowel, character, table),
  }
}

fn choose_consonant(wanted: Text?, beside: Drawing, character: Character, table: Table) -> Pose? {
  shape = try wanted
  drawing = character.drawing_for(shape, table)
  if table.is_closure(shape) {
    return Pose { drawing: drawing else fail MissingDrawing { shape }, is_closure: true }
  }

  if drawing == beside { none } else { Pose { drawing: try drawing, is_closure: false } }
}

pub fn Poses.sounds(self) -> Sounds {
  Sounds { opening: kind_of(@opening), has_glide: @glide is not none, ending: kind_of(@ending) }
}

fn kind_of(consonant: Pose?) -> Consonant {
  pose = consonant else return :absent
  if pose.is_closure { :closure } else { :minor }
}

// Returns the drawing for a frame, counted from the start of the syllable.
pub fn Poses.drawing_at(self, shares: Shares, offset: Frame) -> Drawing {
  vowel_start = shares.opening + shares.glide
  if @opening is some(opening) and offset < shares.opening { return opening.drawing }
  if @glide is some(glide) and offset < vowel_start { return glide }
  if @ending is some(ending) and offset >= vowel_start + shares.vowel { return ending.drawing }
  @vowel
}
