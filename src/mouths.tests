import server/scenarios { read_file }
import ./command { cues, mina, mouth_table, refusal, sing, summary, with_tool }
import ./source { problem_in }

const example: Str = embed "../example/mouths.txt"

fn shapes_in(text: Str, syllable: Char) -> Shapes {
  read(text).shapes_of(Letters.of(hangul.split(syllable) else panic("it's a block")))
}

expect shapes_in(example, '관') == Shapes { opening: "K", glide: "U", vowel: "A", ending: "N" }
expect shapes_in(example, '이') == Shapes { opening: none, glide: none, vowel: "I", ending: none }
expect shapes_in(example, '잉') == Shapes { opening: none, glide: none, vowel: "I", ending: "K" }
expect read(example).is_closure("M") and not read(example).is_closure("N")
expect read(example).substitutes_for("EO") == ["O", "A"]
expect read(example).substitutes_for("A").is_empty()

test "the example has every Korean letter" {
  expect read(example).entries.count((key, _) => key.1 is :hangul(_)) == 19 + 21 + 27
}

test "a closure may be a shape that only an ending has" {
  expect read("closure M P\nopening ㅁ = M\nending ㅂ = P").is_closure("P")
}

test "a letter that the table lacks is named" {
  expect shapes_in("closure M\nopening ㅁ = M\nvowel ㅏ = A", '맘') fails MissingLetter {
    place: :ending,
    letter: :hangul('ㅁ'),
  }
}

test "a run of small Latin letters is a consonant like any other" {
  table = read("closure P\nopening f th = F\nopening t h = N\nvowel ㅣ = I\nending ㅂ p = P")
  sung = Letters { opening: letters.latin("th"), vowel: 'ㅣ', ending: letters.latin("p") }
  expect table.shapes_of(sung) == Shapes { opening: "F", glide: none, vowel: "I", ending: "P" }
  expect table.shapes_of(Letters { ..sung, ending: letters.latin("f") }) fails MissingLetter {
    place: :ending,
    letter: letters.latin("f"),
  }
}

test "each mistake is reported with its line" {
  expect problem_in(read, "opening ㅁ = M")
    == "0: say which shape closes the lips, as in `closure M`"
  expect problem_in(read, "closure m\nopening ㅁ = M")
    == "1: no opening or ending has the shape `m`"
  expect problem_in(read, "final ㅁ = M").starts_with("1: expected `opening`, `vowel`")
  expect problem_in(read, "opening ㅁ M") == "1: expected `opening LETTER... = SHAPE`"
  expect problem_in(read, "opening ㅁ = M = N") == "1: expected `opening LETTER... = SHAPE`"
  expect problem_in(read, "opening ㅏ = A") == "1: `ㅏ` isn't an opening"
  expect problem_in(read, "opening F = F") == "1: `F` isn't an opening"
  expect problem_in(read, "ending th = N\nending th = S") == "2: the ending th is given twice"
  expect problem_in(read, "ending ㅁ = M N") == "1: an ending takes one shape, or a dash"
  expect problem_in(read, "vowel ㅏ = -") == "1: a vowel needs a shape"
  expect problem_in(read, "vowel ㅙ = U A E")
    == "1: a vowel takes one shape, or a glide and a shape"
  expect problem_in(read, "vowel ㅏ = A\nvowel ㅏ = E") == "2: the vowel ㅏ is given twice"
  expect problem_in(read, "substitute A E = I") == "1: expected `substitute SHAPE = SHAPE...`"
  expect problem_in(read, "substitute A = E\nsubstitute A = I") == "2: `A` already has substitutes"
}

test "only the four lip letters need a closure, as openings and as endings" {
  (place, korean) = each((Place.opening, hangul.openings), (Place.ending, hangul.endings))
  letter = each(korean.map(letter => "{letter}") + ["m", "b", "p"])
  shape = each("M", "P", "m", "N", "-")
  others = "opening x = M\nending x = P\nending y = N"
  problem = problem_in(read, "closure M\n{place.name} {letter} = {shape}\n{others}\nclosure P")
  is_mistake = letter is "ㅁ" | "ㅂ" | "ㅃ" | "ㅍ" and shape is "m" | "N"
  message = "2: the lips meet in the {place.name} {letter}, but no `closure` names `{shape}`"
  expect problem == if is_mistake { message } else { "none" }
}

test "a lip letter without a closure is reported after the table's other mistakes, in its order" {
  typos = "ending ㄴ ㅍ ㅂ = p\nopening ㅁ = m\nopening ㅂ = M\n"
  expect problem_in(read, typos) == "0: say which shape closes the lips, as in `closure M`"
  expect problem_in(read, "{typos}closure M P") == "4: no opening or ending has the shape `P`"
  expect problem_in(read, "{typos}closure M\nvowel ㅏ = -") == "5: a vowel needs a shape"
  expect problem_in(read, "{typos}closure M")
    == "1: the lips meet in the ending ㅍ, but no `closure` names `p`"
}

test "a lip letter whose shape isn't a closure is a mistake, whether or not it's sung"
    with scenarios {
  with_tool(() => {
    typo = mouth_table.replace("ㅍ = M", "ㅍ = m")
    expect sing("line mina\n0 1 {each("파", "아")}\n", table: typo)
      == refusal(1, "mouths.txt:2: the lips meet in the opening ㅁ, but no `closure` names `m`")
    expect read_file("cues/mina.cues.csv") is none
  })
}

test "a lip letter may have a dash, or a closure that's named further down" with scenarios {
  with_tool(() => {
    table = mouth_table
      .replace("ㅂ ㅍ = M", "ㅂ = M\nopening ㅍ = P")
      .replace("ending ㅁ ㅂ = M", "ending ㅁ ㅂ = -")
    cast = mina.replace(" M ", " M P ")
    expect sing("line mina\n0 1 밤\n1 2 파\n", table: "{table}\nclosure P\n", cast: cast)
      == summary("mina: 48 frames, 2 syllables, 0 simplified, 0 to check")
    expect cues() == "M:2 A:22 P:2 A:22"
  })
}

test "a lip letter without a closure is reported before a letter that the table lacks"
    with scenarios {
  with_tool(() => {
    typo = mouth_table.replace("ending ㅁ ㅂ = M", "ending ㅁ ㅂ = m")
    expect sing("line mina\n0 1 카\n", table: typo)
      == refusal(1, "mouths.txt:12: the lips meet in the ending ㅁ, but no `closure` names `m`")
  })
}
