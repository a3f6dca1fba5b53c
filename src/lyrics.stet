// Finds the words in a line's notes, and the syllables that they're sung as.
import unicode
import ./english
import ./hangul { Block }
import ./letters { Letters }
import ./song { Origin, Written }
import ./source { Problem, Statement }
import ./words { Words }

// A Korean block, or an English word, which may be split over several notes.
pub data Token {
  written: Written,
  line_number: Size,
  note: Size,  // Where it starts among its line's notes, not counting holds.
  note_count: Size = 1,
  goes_on: Bool = false,  // It ends with a hyphen so far.
}

// A syllable that has yet to get its share of its note.
pub data Spelled { written: Written, letters: Letters, origin: Origin, note: Size }

// Adds what's written on a note to its line's tokens.
pub fn add_tokens(edit tokens: List<Token>, statement: Statement, note: Size) {
  lyric = statement.words[2..].join(" ")
  var found = read_lyric(statement, lyric)
  if found.first() is some(:english(rest))
      and edit tokens.last() is some(token)
      and token.goes_on
      and edit token.written is :english(word) {
    word.edit_value(text => text.add("{english.apostrophes_before_word(lyric)}{rest.value}"))
    token.note_count += 1
    token.goes_on = false
    _ = found.remove(0)
  } else {
    refuse_unfinished(tokens)
    if found.is_empty() { fail statement.problem("this note has no syllable") }
  }

  for written in found {
    tokens.push(Token { written, note, line_number: statement.line_number })
  }

  edit last = tokens[tokens.size - 1]
  if english.apostrophes_before_split(lyric) is some(apostrophes)
      and edit last.written is :english(word) {
    word.edit_value(text => text.add(apostrophes))
    last.goes_on = true
  }
}

// Fails if the last word has a hyphen, once it's known that no English follows it.
pub fn refuse_unfinished(tokens: [Token]) {
  if tokens.last() is some(token) and token.goes_on {
    fail token.problem("`{token.written}-` needs English to go on with on the line's next note")
  }
}

fn Token.problem(self, message: Str) -> Problem { Problem { line_number: @line_number, message } }

fn read_lyric(statement: Statement, lyric: Str) -> List<Written> {
  var found = List<Written>(), rest = lyric
  while rest.chars.first() is some(character) {
    if english.leading_word(rest) is some(word) {
      found.push(:english(Frozen.of("{word}")))
      rest = rest[word.size..]
      continue
    }

    if hangul.split(character) is some(block) {
      found.push(:korean(block))
    } else if not is_unsung(character) {
      fail statement.problem("`{character}` isn't a Hangul syllable: spell the word as it's sung")
    }

    rest = rest[character.utf8_size()..]
  }

  found
}

fn is_unsung(character: Char) -> Bool {
  character == ' '
    or unicode.is_punctuation_or_symbol(character)
    or unicode.is_default_ignorable(character)
}

spec fn Token.is_unlisted(self, words: Words) -> Bool {
  @written is :english(word) and words.spelling_of(word.value) is none
}

// The words are all named at once, so that the animator can list them in one go.
pub fn refuse_unlisted(lines: [[Token]], words: Words) {
  claim fails == any line in lines {
    any token in line { token.is_unlisted(words) }
  }

  var unlisted = Map<Text, Text>()
  for line in lines {
    for token in line {
      if token.written is :english(word) and words.spelling_of(word.value) is none {
        _ = unlisted.get_or_insert(
          english.key(word.value),
          "`{word.value}` (line {token.line_number})",
        )
      }
    }
  }

  if not unlisted.is_empty() {
    message = "these English words need a spelling in --words: {unlisted.values().join(", ")}"
    fail Problem { line_number: none, message }
  }
}

// A Korean block's own letters, or those of every syllable in an English word's spelling.
pub spec fn Token.sounds(self, words: Words) -> [Letters] {
  match @written {
    :korean(block) => [Letters.of(block)]
    :english(word) => if words.spelling_of(word.value) is some(parts) {
      parts.flat_map(part => part)
    } else {
      []
    }
  }
}

// Korean blocks stay as they're written, since which words they make up depends on the pauses.
pub fn spell(tokens: [Token], words: Words) -> List<Spelled> {
  claim if succeeds {
    result.map(syllable => syllable.letters) == tokens.flat_map(token => token.sounds(words))
  }

  var spelled = List<Spelled>()
  for token in tokens { spelled.append(token.spelled(words)) }
  spelled
}

fn Token.spelled(self, words: Words) -> List<Spelled> {
  claim if succeeds { result.map(syllable => syllable.letters) == @sounds(words) }
  claim if succeeds {
    every i, syllable in result {
      syllable.written == @written
        and syllable.origin == match @written {
          :korean(_) => :unlisted
          :english(_) => if i == 0 { :starts_word } else { :continues_word }
        }
    }
  }

  // A word is only refused if it's split, over more or fewer notes than it has parts.
  claim fails
    == (@written is :english(word)
      and words.spelling_of(word.value) is some(parts)
      and @note_count > 1
      and @note_count != parts.size)

  match @written {
    :korean(block) => [
      Spelled { written: @written, letters: Letters.of(block), origin: :unlisted, note: @note },
    ]
    :english(word) => {
      parts = words.spelling_of(word.value) else panic("unlisted words were refused")
      is_split = @note_count > 1
      if is_split and parts.size != @note_count {
        count = parts.size.with_noun("part", "parts")
        fail @problem(
          "`{word.value}` is split over {@note_count} notes, but its spelling has {count}"
        )
      }

      var spelled = List<Spelled>()
      for index, part in parts {
        note = if is_split { @note + index } else { @note }
        for at, letters in part {
          invariant spelled.map(syllable => syllable.letters)
            == parts[..index].flat_map(done => done) + part[..at]

          origin: Origin = if spelled.is_empty() { :starts_word } else { :continues_word }
          spelled.push(Spelled { written: @written, letters, origin, note })
        }
      }

      spelled
    }
  }
}
