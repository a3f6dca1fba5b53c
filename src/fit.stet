// Shares one syllable's frames among its shapes, and drops shapes when there are too few.
//
// Lip closures and the main vowel are *essential*. Glides and other consonants are *minor*.
import ./timing { Frame }

// The fewest frames for which a minor shape is worth showing. Any fewer would be a flicker.
pub type Hold = Int where it >= 1

pub type Consonant = absent | minor | closure

// What a syllable has to show, besides its main vowel.
pub data Sounds { opening: Consonant, has_glide: Bool, ending: Consonant }

// How many frames each shape gets.
pub data Shares { opening: Frame = 0, glide: Frame = 0, vowel: Frame = 0, ending: Frame = 0 }

pub fn Sounds.essential_count(self) -> Int {
  claim 1 <= result <= 3

  1 + (if @opening is :closure { 1 } else { 0 }) + (if @ending is :closure { 1 } else { 0 })
}

pub spec fn total(shares: Shares) -> Int {
  shares.opening + shares.glide + shares.vowel + shares.ending
}

// Whether the vowel and each closure have at least `least` frames.
pub spec fn essentials_last(sounds: Sounds, shares: Shares, least: Int) -> Bool {
  shares.vowel >= least
    and (sounds.opening is not :closure or shares.opening >= least)
    and (sounds.ending is not :closure or shares.ending >= least)
}

pub spec fn shows_minor(sounds: Sounds, shares: Shares) -> Bool {
  shares.glide > 0
    or (sounds.opening is not :closure and shares.opening > 0)
    or (sounds.ending is not :closure and shares.ending > 0)
}

// Whether each minor shape has a whole hold or nothing. One is only dropped if the vowel can't
// spare a hold, and the ending goes first, then the opening, and then the glide.
pub spec fn drops_in_order(sounds: Sounds, shares: Shares, hold: Hold) -> Bool {
  // Each of these is true from the first shape that's dropped.
  at_glide = sounds.has_glide and shares.glide == 0
  at_opening = at_glide or (sounds.opening is :minor and shares.opening == 0)
  at_ending = at_opening or (sounds.ending is :minor and shares.ending == 0)
  (not sounds.has_glide or shares.glide == if at_glide { 0 } else { hold })
    and (sounds.opening is not :minor or shares.opening == if at_opening { 0 } else { hold })
    and (sounds.ending is not :minor or shares.ending == if at_ending { 0 } else { hold })
    and (not at_ending or shares.vowel < 2 * hold)
}

// `lips_are_closed` is about the frame before the syllable.
pub fn share(sounds: Sounds, frames: Frame, hold: Hold, lips_are_closed: Bool) -> Shares {
  // Every frame is used, and only for shapes that the syllable has.
  claim total(result) == frames
  claim if sounds.opening is :absent { result.opening == 0 }
  claim if not sounds.has_glide { result.glide == 0 }
  claim if sounds.ending is :absent { result.ending == 0 }

  // No minor shape gets a frame until the vowel and each closure have had a full hold.
  claim if shows_minor(sounds, result) { essentials_last(sounds, result, hold) }

  // The vowel and the closures are all shown if there's a frame for each. If there isn't, none of
  // them takes two.
  claim if frames >= sounds.essential_count() {
    essentials_last(sounds, result, 1)
  } else {
    result.opening <= 1 and result.vowel <= 1 and result.ending <= 1
  }

  // The lips never stay shut through one syllable after another.
  claim if frames >= 2 or (frames == 1 and lips_are_closed) { result.vowel >= 1 }

  // No consonant outstays its hold, and no minor shape flickers or is dropped without need.
  claim result.opening <= hold and result.ending <= hold
  claim drops_in_order(sounds, result, hold)

  // Nothing is dropped from a slow syllable.
  claim if frames >= 4 * hold {
    (sounds.opening is :absent or result.opening == hold)
      and (not sounds.has_glide or result.glide == hold)
      and (sounds.ending is :absent or result.ending == hold)
  }

  if frames < sounds.essential_count() { return share_too_few(sounds, frames, lips_are_closed) }

  closure_frames = min(hold, frames / sounds.essential_count())
  var opening = if sounds.opening is :closure { closure_frames } else { 0 }
  var ending = if sounds.ending is :closure { closure_frames } else { 0 }
  var vowel = frames - opening - ending, glide = 0

  // The glide is offered frames first, since it moves the lips, and the others only the tongue.
  if sounds.has_glide { glide = take_hold(edit vowel, hold) }
  if sounds.opening is :minor { opening = take_hold(edit vowel, hold) }
  if sounds.ending is :minor { ending = take_hold(edit vowel, hold) }
  Shares { opening, glide, vowel, ending }
}

// Takes one hold from the vowel's frames, if that leaves it a hold of its own.
fn take_hold(edit vowel: Int, hold: Hold) -> Frame {
  if vowel / 2 < hold { return 0 }
  vowel -= hold
  hold
}

// Alternates between closed and open lips, as far as the frames go.
fn share_too_few(sounds: Sounds, frames: Frame, lips_are_closed: Bool) -> Shares {
  match (frames, lips_are_closed) {
    (0, _) => Shares {}
    (1, true) => Shares { vowel: 1 }
    (1, false) => if sounds.opening is :closure {
      Shares { opening: 1 }
    } else {
      Shares { ending: 1 }
    }
    (_, true) => Shares { vowel: 1, ending: 1 }
    (_, false) => Shares { opening: 1, vowel: 1 }
  }
}
