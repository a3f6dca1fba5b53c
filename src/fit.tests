const gwan = Sounds { opening: :minor, has_glide: true, ending: :minor }      // 관
const bam = Sounds { opening: :closure, has_glide: false, ending: :closure }  // 밤
const sam = Sounds { opening: :minor, has_glide: false, ending: :closure }    // 삼

// Draws a letter for each frame: o for the opening, g the glide, V the vowel and e the ending.
fn drawn(sounds: Sounds, frames: Frame, hold: Hold = 2, lips_are_closed: Bool = false) -> Text {
  shares = share(sounds, frames, hold, lips_are_closed)
  "o".repeat(shares.opening)
    + "g".repeat(shares.glide)
    + "V".repeat(shares.vowel)
    + "e".repeat(shares.ending)
}

test "the vowel gets all that's left of a long note" {
  expect drawn(gwan, 12) == "ooggVVVVVVee"
  expect drawn(bam, 12, hold: 3) == "oooVVVVVVeee"
}

test "the ending is dropped first, then the opening, and then the glide" {
  expect [8, 7, 6, 5, 4, 3, 1, 0].map(frames => drawn(gwan, frames))
    == ["ooggVVee", "ooggVVV", "ooggVV", "ggVVV", "ggVV", "VVV", "V", ""]
}

test "a closure outlasts a minor shape, and shrinks before it's dropped" {
  expect [6, 5, 4, 3, 2, 1].map(frames => drawn(sam, frames))
    == ["ooVVee", "VVVee", "VVee", "VVe", "Ve", "e"]
  expect [6, 5, 3, 2, 1].map(frames => drawn(bam, frames)) == ["ooVVee", "oVVVe", "oVe", "oV", "o"]
}

test "lips that are already closed open for the vowel" {
  expect [3, 2, 1].map(frames => drawn(bam, frames, lips_are_closed: true)) == ["oVe", "Ve", "V"]
}
