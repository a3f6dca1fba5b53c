// Reads the cast, and chooses which of a character's drawings shows each shape.
import unicode
import ./mouths { Table }
import ./song
import ./source { Problem, Statement }

// A file's name can have 255 bytes, and the longest here is NAME.review.txt.
const max_name_bytes = 255 - ".review.txt".size

// A position in one character's `drawings`.
pub type Drawing = Size

pub data Character {
  name: Text,
  drawings: List<Text>,
  rest: Drawing,
  shown_as: Map<Text, Text>,  // From a shape in the table to one of `drawings`.
} where rest < drawings.size

// The drawing that `show` names for a shape, or else the one of the same name.
spec fn Character.named_drawing(self, shape: Str) -> Drawing? {
  @drawings.find(@shown_as.get(shape) else shape)
}

// The drawing for the shape itself, or else for the first of its substitutes that has one.
pub spec fn Character.best_drawing(self, shape: Str, table: Table) -> Drawing? {
  if @named_drawing(shape) is some(drawing) { return drawing }
  substitutes = table.listed_substitutes(shape)
  first = try substitutes.find_where(substitute => @named_drawing(substitute) is not none)
  @named_drawing(substitutes[first])
}

// Whether a drawing is the one that shows a closure, whatever it's called.
pub spec fn Character.lips_meet_in(self, drawing: Drawing, table: Table) -> Bool {
  any shape in table.closures { @best_drawing(shape, table) == drawing }
}

// Returns none if the character has nothing for the shape, or for any of its substitutes.
pub fn Character.drawing_for(self, shape: Str, table: Table) -> Drawing? {
  claim if result is some(drawing) { drawing < @drawings.size }
  claim result == @best_drawing(shape, table)

  if @own_drawing(shape) is some(drawing) { return drawing }
  for substitute in table.substitutes_for(shape) {
    if @own_drawing(substitute) is some(drawing) { return drawing }
  }

  none
}

// Returns the drawings in which the character's lips meet.
pub fn Character.closed_drawings(self, table: Table) -> List<Drawing> {
  claim every drawing: Drawing { result.has(drawing) == @lips_meet_in(drawing, table) }

  table.closures.filter_map(shape => @drawing_for(shape, table))
}

fn Character.own_drawing(self, shape: Str) -> Drawing? {
  if @shown_as.get(shape) is some(name) { @drawings.find(name) } else { @drawings.find(shape) }
}

pub fn read(text: Str) -> List<Character> {
  statements = source.statements(text, names_shapes: true)
  if statements.is_empty() {
    fail Problem { line_number: none, message: "the cast is empty" }
  }

  var characters = List<Character>(), name_keys = Set<Text>()
  for section in source.sections(statements, "character") {
    character = read_character(section.heading, section.body)

    // Names become file names, and some disks ignore case.
    if not name_keys.add(unicode.name_key(character.name)) {
      fail section.heading.problem("there's already a character called `{character.name}`")
    }

    characters.push(character)
  }

  characters
}

fn read_character(heading: Statement, body: [Statement]) -> Character {
  name = read_name(heading)
  var drawings = List<Text>()
  for statement in body.filter(statement => statement.words[0] == "shapes") {
    for word in statement.words[1..] { drawings.push_unique(word) }
  }

  var rest: Drawing? = none, shown_as = Map<Text, Text>()
  for statement in body {
    match statement.words[0] {
      "shapes" => {}
      "rest" => {
        [_, drawing] = statement.words else fail statement.problem("expected `rest SHAPE`")
        if rest is not none { fail statement.problem("`rest` is given twice") }
        rest = find_drawing(statement, drawings, drawing)
      }
      "show" => add_shown_as(edit shown_as, statement, drawings)
      else => fail statement.problem("expected `character`, `shapes`, `rest` or `show`")
    }
  }

  resting = rest else fail heading.problem("{name} needs a resting shape, as in `rest idle`")
  Character { name, drawings, rest: resting, shown_as }
}

fn read_name(heading: Statement) -> Text {
  [_, name] = heading.words else fail heading.problem("expected `character NAME`")
  if name == song.everyone { fail heading.problem("`{name}` means the whole cast") }
  if not name.chars.all(c => unicode.is_letter(c) or unicode.is_digit(c) or c is '-' | '_') {
    fail heading.problem("a name can only have letters, digits, - and _")
  }

  if name.size > max_name_bytes { fail heading.problem("this name is too long for a file") }
  name
}

fn add_shown_as(edit shown_as: Map<Text, Text>, statement: Statement, drawings: [Text]) {
  some((shapes, [drawing])) =
    statement.sides() else fail statement.problem("expected `show SHAPE... = SHAPE`")
  _ = find_drawing(statement, drawings, drawing)
  for shape in shapes {
    if shown_as.has(shape) { fail statement.problem("`{shape}` is shown twice") }
    shown_as[shape] = drawing
  }
}

fn find_drawing(statement: Statement, drawings: [Text], name: Text) -> Drawing {
  drawings.find(name) else fail statement.problem("`{name}` isn't among this character's `shapes`")
}
