// Reads the table that gives a mouth shape for each Korean letter, and for Latin consonants.
import ./hangul { Place }
import ./letters { Letter, Letters }
import ./source { Problem, Statement }

// A vowel always has a main shape. A consonant may have none, and never has a glide.
data Entry { glide: Text?, main: Text?, line_number: Size }

pub type Table {
  entries: Map<(Place, Letter), Entry> = Map(),
  pub readonly closures: Set<Text> = Set(),
  substitutes: Map<Text, List<Text>> = Map(),
}

// The shapes of one syllable, in the order that they're sung.
pub data Shapes { opening: Text?, glide: Text?, vowel: Text, ending: Text? }

pub data MissingLetter { place: Place, letter: Letter }

// What the table lists for a syllable's letters, or none if it lacks one of them.
pub spec fn Table.listed_shapes(self, sung: Letters) -> Shapes? {
  opening = try @entries.get((:opening, sung.opening))
  vowel = try @entries.get((:vowel, :hangul(sung.vowel)))
  shapes = Shapes { opening: opening.main, glide: vowel.glide, vowel: try vowel.main, ending: none }
  letter = sung.ending else return shapes
  Shapes { ..shapes, ending: (try @entries.get((:ending, letter))).main }
}

pub fn Table.shapes_of(self, sung: Letters) -> Shapes {
  claim if succeeds { @listed_shapes(sung) == result } else { @listed_shapes(sung) is none }

  vowel = @entry(:vowel, :hangul(sung.vowel))
  Shapes {
    opening: @entry(:opening, sung.opening).main,
    glide: vowel.glide,
    vowel: vowel.main else panic("a vowel has a shape"),
    ending: if sung.ending is some(letter) { @entry(:ending, letter).main } else { none },
  }
}

fn Table.entry(self, place: Place, letter: Letter) -> Entry {
  @entries.get((place, letter)) else fail MissingLetter { place, letter }
}

pub fn Table.is_closure(self, shape: Str) -> Bool { @closures.has(shape) }

pub spec fn Table.listed_substitutes(self, shape: Str) -> [Text] {
  if @substitutes.has(shape) { @substitutes[shape] } else { [] }
}

// Returns what may stand in for a shape, best first.
pub fn Table.substitutes_for(self, shape: Str) -> List<Text> {
  claim result == @listed_substitutes(shape)

  @substitutes.get(shape) else []
}

// Whether the shape is a closure, if there is one and the lips meet in this consonant.
spec fn Table.closes_lips(self, consonant: Letter?, shown: Text?) -> Bool {
  (some(:hangul('ㅁ' | 'ㅂ' | 'ㅃ' | 'ㅍ')), some(shape)) = (consonant, shown) else return true
  @closures.has(shape)
}

pub fn read(text: Str) -> Table {
  // Whatever is sung, a shape in which the lips meet is never taken for one that can be left out.
  claim if succeeds {
    every sung: Letters {
      if result.listed_shapes(sung) is some(shapes) {
        result.closes_lips(sung.opening, shapes.opening)
          and result.closes_lips(sung.ending, shapes.ending)
      }
    }
  }

  var mouths = Table {}, closure_lines = List<Statement>()
  for statement in source.statements(text, names_shapes: true) {
    keyword = statement.words[0]
    if Place.from_name(keyword) is some(place) {
      mouths.add_letters(statement, place)
    } else if keyword == "substitute" {
      mouths.add_substitutes(statement)
    } else if keyword == "closure" {
      closure_lines.push(statement)
    } else {
      fail statement.problem("expected `opening`, `vowel`, `ending`, `closure` or `substitute`")
    }
  }

  // A closure that was forgotten or misspelled would quietly be dropped like any other consonant.
  for statement in closure_lines { mouths.add_closures(statement) }
  if mouths.closures.is_empty() {
    fail Problem {
      line_number: none,
      message: "say which shape closes the lips, as in `closure M`",
    }
  }

  mouths.check_lips()
  mouths
}

// The lips always meet in these four letters, so any other shape for one is a slip.
fn Table.check_lips(self) {
  for (place, letter), entry in @entries {
    if letter is :hangul('ㅁ' | 'ㅂ' | 'ㅃ' | 'ㅍ')
        and entry.main is some(shape)
        and not @is_closure(shape) {
      message = "the lips meet in the {place.name} {letter}, but no `closure` names `{shape}`"
      fail Problem { line_number: entry.line_number, message }
    }
  }
}

fn Table.add_letters(edit self, statement: Statement, place: Place) {
  (names, shapes) =
    statement.sides() else fail statement.problem("expected `{place.name} LETTER... = SHAPE`")
  entry = read_entry(statement, place, shapes)
  for word in names {
    key = (place, read_letter(statement, word, place))
    if @entries.has(key) {
      fail statement.problem("the {place.name} {word} is given twice")
    }

    @entries[key] = entry
  }
}

fn read_letter(statement: Statement, word: Str, place: Place) -> Letter {
  if place is not :vowel and letters.is_latin(word) { return letters.latin(word) }
  :hangul(statement.letter(word, place))
}

fn read_entry(statement: Statement, place: Place, shapes: [Text]) -> Entry {
  line_number = statement.line_number
  if place is not :vowel {
    [shape] = shapes else fail statement.problem("{place.noun} takes one shape, or a dash")
    return Entry { glide: none, main: if shape == "-" { none } else { shape }, line_number }
  }

  if shapes.has("-") { fail statement.problem("a vowel needs a shape") }
  match shapes {
    [main] => Entry { glide: none, main, line_number }
    [glide, main] => Entry { glide, main, line_number }
    else => fail statement.problem("a vowel takes one shape, or a glide and a shape")
  }
}

fn Table.add_substitutes(edit self, statement: Statement) {
  some(([shape], others)) =
    statement.sides() else fail statement.problem("expected `substitute SHAPE = SHAPE...`")
  if @substitutes.has(shape) { fail statement.problem("`{shape}` already has substitutes") }
  @substitutes[shape] = copy others
}

fn Table.add_closures(edit self, statement: Statement) {
  for shape in statement.words[1..] {
    if not @entries.any((key, entry) => key.0 is not :vowel and entry.main == shape) {
      fail statement.problem("no opening or ending has the shape `{shape}`")
    }

    _ = @closures.add(shape)
  }
}
