// Finds the words in a line's notes, and the syllables that they're sung as.
import unicode
import ./english
import ./hangul { Block }
import ./letters { Letters }
import ./song { Origin, Written }
import ./source { Problem, Statement }
import ./words { Words }

// A Korean block or an English word. `note` counts the line's notes from 0, apart from holds.
pub data Token { written: Written, note: Size, line_number: Size }

// A syllable that has yet to get its share of its note.
pub data Spelled { written: Written, letters: Letters, origin: Origin, note: Size }

// Adds what's written on a note to its line's tokens.
pub fn add_tokens(edit tokens: List<Token>, statement: Statement, note: Size) {
  for written in read_lyric(statement, statement.words[2..].join(" ")) {
    tokens.push(Token { written, note, line_number: statement.line_number })
  }
}

fn read_lyric(statement: Statement, lyric: Str) -> List<Written> {
  var found = List<Written>(), rest = lyric
  while rest.chars.first() is some(character) {
    if english.leading_word(rest) is some(word) {
      found.push(:english(word))
      rest = rest[word.size..]
      continue
    }

    if hangul.split(character) is some(block) {
      found.push(:korean(block))
    } else if not is_unsung(character) {
      fail statement.problem("`{character}` isn't a Hangul syllable: spell the word as it's sung")
    }

    rest = rest[character.utf8_size()..]
  }

  if found.is_empty() { fail statement.problem("this note has no syllable") }
  found
}

fn is_unsung(character: Char) -> Bool {
  character == ' '
    or unicode.is_punctuation_or_symbol(character)
    or unicode.is_default_ignorable(character)
}

// The words are all named at once, so that the animator can list them in one go.
pub fn refuse_unlisted(lines: [[Token]], words: Words) {
  var unlisted = Map<Text, Text>()
  for line in lines {
    for token in line {
      if token.written is :english(word) and words.spelling_of(word) is none {
        _ = unlisted.get_or_insert(english.key(word), "`{word}` (line {token.line_number})")
      }
    }
  }

  if not unlisted.is_empty() {
    message = "these English words need a spelling in --words: {unlisted.values().join(", ")}"
    fail Problem { line_number: none, message }
  }
}

// Korean blocks stay as they're written, since which words they make up depends on the pauses.
pub fn Token.spelled(self, words: Words) -> List<Spelled> {
  match @written {
    :korean(block) => [
      Spelled { written: @written, letters: Letters.of(block), origin: :unlisted, note: @note },
    ]
    :english(word) => {
      parts = words.spelling_of(word) else panic("unlisted words were refused")
      var spelled = List<Spelled>()
      for part in parts {
        for letters in part {
          origin: Origin = if spelled.is_empty() { :starts_word } else { :continues_word }
          spelled.push(Spelled { written: @written, letters, origin, note: @note })
        }
      }

      spelled
    }
  }
}
