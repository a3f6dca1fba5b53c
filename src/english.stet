// What an English word is: letters A to Z and digits, with any apostrophes between them.
import unicode

// A run of letters, digits and apostrophes. The apostrophes `before` and `after` its word only
// belong to the word at a split. If it has nothing but apostrophes, `word` is empty.
pub data Run { before: Str, word: Str, after: Str }

fn is_letter_or_digit(character: Char) -> Bool { character is 'a'..='z' | 'A'..='Z' | '0'..='9' }
fn is_apostrophe(character: Char) -> Bool { character is '\'' | '’' | '‘' }

// If the text starts with a run, returns it and the rest of the text.
pub fn split_run(text: Str) -> (Run, Str)? {
  (run, rest) = unicode.split_prefix_where(text, c => is_letter_or_digit(c) or is_apostrophe(c))
  if run.is_empty() { return none }
  (before, from_word) = unicode.split_prefix_where(run, is_apostrophe)
  (word, after) = unicode.split_suffix_where(from_word, is_apostrophe)
  (Run { before, word, after }, rest)
}

pub fn is_word(text: Str) -> Bool { split_run(text) is some((run, _)) and run.word == text }

// Two words are the same if they have the same key.
pub fn key(word: Str) -> Text {
  var plain = ""
  for character in word.chars {
    plain.push_char(if is_apostrophe(character) { '\'' } else { character.lower_ascii() })
  }

  plain
}

expect split_run("Rock'n’roll, baby") is some((Run { word: "Rock'n’roll", .. }, ", baby"))
expect split_run("dancin'") is some((Run { before: "", word: "dancin", after: "'" }, ""))
expect split_run("'cause") is some((Run { before: "'", word: "cause", after: "" }, ""))
expect split_run("love해") is some((Run { word: "love", .. }, "해"))
expect split_run("해") is none and split_run("") is none
expect is_word("24k''s") and not is_word("'cause") and not is_word("'")
expect key("I’M") == "i'm"
