import ./hangul
import ./letters { Letters }

const example_table: Str = embed "../example/mouths.txt"

fn poses_for(drawings: Str, syllable: Char) -> Poses {
  table = mouths.read(example_table)
  character = cast.read("character a\nshapes {drawings} rest\nrest rest")[0]
  block = hangul.split(syllable) else panic("it's a block")
  choose(table.shapes_of(Letters.of(block)), character, table)
}

test "each shape gets the character's drawing, in the order that it's sung" {
  poses = poses_for("K U A M", '괌')
  expect poses.sounds() == Sounds { opening: :minor, has_glide: true, ending: :closure }
  shares = Shares { opening: 1, glide: 2, vowel: 3, ending: 1 }
  expect [0, 1, 2, 3, 4, 5, 6].map(at => poses.drawing_at(shares, at)) == [0, 1, 1, 2, 2, 2, 3]
}

test "a syllable's frames are filled with its closures and vowel first" {
  (size, expected) = each((1, "M"), (2, "AM"), (5, "AAAMM"), (6, "UUAAMM"), (9, "KKUUAAAMM"))
  var frames = List.filled(size, Drawing(4))
  _ = poses_for("K U A M", '괌').draw(edit frames, 2, false)
  expect frames.map(drawing => "KUAM."[drawing]) == expected.bytes
}

test "minor shapes that the character lacks are left out" {
  expect poses_for("A", '관') == Poses { opening: none, glide: none, vowel: 0, ending: none }
}

test "a minor shape that looks like its neighbor blends into it" {
  expect poses_for("I N", '신').sounds()
    == Sounds { opening: :absent, has_glide: false, ending: :minor }
  expect poses_for("I A", '샤').sounds()
    == Sounds { opening: :absent, has_glide: true, ending: :absent }
  expect poses_for("O", '워').glide is none
}

test "a closure or a vowel that the character lacks is a mistake" {
  expect poses_for("A", each('마', '암')) fails MissingDrawing { shape: "M" }
  expect poses_for("M", '마') fails MissingDrawing { shape: "A" }
}
