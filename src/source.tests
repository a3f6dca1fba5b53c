// Generated files, with every way to write a comment and to end a line.
table Word | text: Str {
  time     | "1.5"
  lyric    | "밤!"
  shape    | "O"
  dash     | "-"
}

table Comment | text: Str {
  absent      | ""
  apart       | " # 밤 M"
  tight       | "\t#밤 M"
  attached    | "# 밤 M#"
  empty       | "#"
}

// These are all that Unicode says have to end a line.
table Break    | text: Str {
  lf           | "\n"
  crlf         | "\r\n"
  cr           | "\r"
  vertical_tab | "\u{b}"
  form_feed    | "\u{c}"
  next_line    | "\u{85}"
  line         | "\u{2028}"
  paragraph    | "\u{2029}"
}

data Row { words: List<Word>, comment: Comment, end: Break }

test "a file's statements are its lines' words, with nothing from their comments" (
  rows: List<Row>,
  names_shapes: Bool,
) {
  var text = "", expected = List<Statement>()
  for index, row in rows {
    words: List<Text> = row.words.map(word => "{word.text}")

    // The indent keeps one line's CR apart from an empty line's LF.
    text += " {words.join(" ")}{row.comment.text}{row.end.text}"
    if words.size > 0 { expected.push(Statement { line_number: index + 1, words }) }
  }

  expect statements(text, names_shapes) == expected
}

// Returns the mistake that `read` finds in a text, after its line number, or 0 if it has no line.
pub fn problem_in<T: Owned>(read: fn(Str) -> T fails Problem, text: Str) -> Text {
  _ = read(text) catch problem { return "{problem.line_number else 0}: {problem.message}" }
  "none"
}
