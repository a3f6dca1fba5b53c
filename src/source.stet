// What the input files have in common: one statement on each line, made of words.
import unicode
import ./hangul { Place }

// A mistake in an input file.
pub data Problem { line_number: Size?, message: Text }

pub data Statement { line_number: Size, words: List<Text> } where words.size > 0

pub fn Statement.problem(self, message: Str) -> Problem {
  Problem { line_number: @line_number, message }
}

// Returns the words between the keyword and `=`, and those after it. Neither side is empty.
pub fn Statement.sides(self) -> ([Text], [Text])? {
  at = try @words.find("=")
  if at < 2 or at == @words.size - 1 or @words[at + 1..].has("=") { return none }
  (@words[1..at], @words[at + 1..])
}

pub fn Statement.letter(self, word: Str, place: Place) -> Char {
  if word.char_list() is [letter] and place.takes(letter) { return letter }
  fail @problem("`{word}` isn't {place.noun}")
}

pub fn Statement.not_a_time(self, word: Str) -> Problem {
  @problem("`{word}` isn't a time of up to 24 hours, such as 62.5 or 1:02.5")
}

// Leaves out blank lines and comments. In a file that `names_shapes`, a # in the middle of a word
// is part of a name, such as mouth#1. Any other starts a comment.
pub fn statements(text: Str, names_shapes: Bool = false) -> List<Statement> {
  // Some systems save a syllable block as its separate letters. This joins them.
  composed = unicode.nfc(text.trim_prefix("\u{feff}"))
  var found = List<Statement>()
  for index, line in split_lines(composed) {
    var words = List<Text>()
    for word in unicode.words(line) {
      if word.starts_with("#") { break }
      kept = if names_shapes { word.trim_chars("#") } else { word.cut('#').0 }
      words.push(kept)
      if kept != word { break }
    }

    if words.size > 0 { found.push(Statement { line_number: index + 1, words }) }
  }

  found
}

// A line break that went unseen would let a comment swallow the lines below it.
fn split_lines(text: Str) -> List<Text> {
  var unified = text.replace("\r\n", "\n")
  for other in "\r\u{b}\u{c}\u{85}\u{2028}\u{2029}".chars {
    unified = unified.replace("{other}", "\n")
  }

  unified.lines().map(line => "{line}")
}

// A heading, and the statements between it and the next.
pub data Section { heading: Statement, body: List<Statement> }

// Starts a section at each statement that begins with `keyword`.
pub fn sections(all: [Statement], keyword: Str) -> List<Section> {
  var found = List<Section>()
  for statement in all {
    if statement.words[0] == keyword {
      found.push(Section { heading: statement, body: [] })
    } else {
      edit section = found.last() else fail statement.problem("expected `{keyword}` before this")
      section.body.push(statement)
    }
  }

  found
}

expect statements("\u{feff}a  b#1 # c\r\n\n# d\n\t\u{1112}\u{1161}\u{11ab}\u{3000}e", true) == [
  Statement { line_number: 1, words: ["a", "b#1"] },
  Statement { line_number: 4, words: ["한", "e"] },
]
