// What an English word is: letters A to Z and digits, with any apostrophes between them.
import unicode

fn is_letter_or_digit(character: Char) -> Bool { character is 'a'..='z' | 'A'..='Z' | '0'..='9' }
fn is_apostrophe(character: Char) -> Bool { character is '\'' | '’' | '‘' }

// Returns the word that the text starts with, if it starts with one.
pub fn leading_word(text: Str) -> Str? {
  if not is_letter_or_digit(try text.chars.first()) { return none }
  (run, _) = unicode.split_prefix_where(text, c => is_letter_or_digit(c) or is_apostrophe(c))
  unicode.trim_where(run, is_apostrophe)
}

// Returns the apostrophes that touch the front of a lyric's first word.
pub fn apostrophes_before_word(lyric: Str) -> Str {
  (before, _) = unicode.split_prefix_where(lyric, c => not is_letter_or_digit(c))
  unicode.split_suffix_where(before, is_apostrophe).1
}

// If a lyric ends with a hyphen that splits a word, returns any apostrophes between the two.
pub fn apostrophes_before_split(lyric: Str) -> Str? {
  (before, apostrophes) = unicode.split_suffix_where(try lyric.strip_suffix("-"), is_apostrophe)
  (_, letters) = unicode.split_suffix_where(before, is_letter_or_digit)
  if letters.is_empty() { none } else { apostrophes }
}

// Two words are the same if they have the same key.
pub fn key(word: Str) -> Text { word.lower_ascii().replace("’", "'").replace("‘", "'") }

expect leading_word("Rock'n’roll, baby") == "Rock'n’roll"
expect leading_word("24k''s") == "24k''s"
expect leading_word("dancin'") == "dancin"
expect leading_word("love해") == "love"
expect leading_word("'cause") is none and leading_word("해") is none and leading_word("") is none
expect key("I’M") == "i'm"
