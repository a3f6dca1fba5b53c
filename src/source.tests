// Generated files, with every way to write a comment.
table Word | text: Str {
  time     | "1.5"
  lyric    | "밤!"
  shape    | "O"
  dash     | "-"
}

table Comment | text: Str {
  absent      | ""
  apart       | " # 밤 M"
  tight       | "\t#밤 M"
  attached    | "# 밤 M#"
  empty       | "#"
}

data Row { words: List<Word>, comment: Comment }

test "a file's statements are its lines' words, with nothing from their comments" (
  rows: List<Row>,
  names_shapes: Bool,
) {
  var text = "", expected = List<Statement>()
  for index, row in rows {
    words: List<Text> = row.words.map(word => "{word.text}")
    text += "{words.join(" ")}{row.comment.text}\n"
    if words.size > 0 { expected.push(Statement { line_number: index + 1, words }) }
  }

  expect statements(text, names_shapes) == expected
}
