// Finds the words in a line's notes, and the syllables that they're sung as.
import unicode
import ./english { Run }
import ./hangul { Block }
import ./letters { Letters }
import ./song { Origin, Written }
import ./source { Problem, Statement }
import ./words { Part, Words }

// A Korean block or a whole English word. A `note` counts a line's notes, leaving out its ties.
pub type Token = korean(block: Block, note: Size) | english(EnglishWord)

// It starts on `note`, and has more than one if it's split.
pub data EnglishWord { text: Frozen<Text>, line_number: Size, note: Size, note_count: Size }

// A syllable that has yet to get its share of its note.
pub data Spelled { written: Written, letters: Letters, origin: Origin, note: Size }

// What one note's lyric is made of. A `split` has a hyphen after it, and can only come last.
type Piece = block(Block) | word(Run) | split(Run)

// Gathers a line's tokens, a note at a time. A split word is `unfinished` until its last note.
pub type Tokenizer { tokens: List<Token>, unfinished: EnglishWord? }

pub fn Tokenizer.new() -> Tokenizer { Tokenizer { tokens: [], unfinished: none } }

pub fn Tokenizer.add_lyric(edit self, statement: Statement, note: Size) {
  lyric = statement.words[2..].join(" ")
  pieces = read_pieces(statement, lyric)
  if pieces.first() is not some(:word(_) | :split(_)) { @refuse_unfinished() }
  if pieces.is_empty() { fail statement.problem("this note has no syllable") }
  for piece in pieces {
    match piece {
      :block(block) => @tokens.push(:korean(block, note))
      :word(run) => @tokens.push(:english(join(@unfinished.take(), run, statement, note)))
      :split(run) => {
        var word = join(@unfinished.take(), run, statement, note)
        word.add(run.after)
        @unfinished = word
      }
    }
  }
}

pub fn Tokenizer.finish(take self) -> List<Token> {
  @refuse_unfinished()
  @tokens
}

fn Tokenizer.refuse_unfinished(self) {
  if @unfinished is some(word) {
    fail word.problem("`{word.text.value}-` needs English to go on with on the line's next note")
  }
}

// A run goes on with the unfinished word if there is one, and otherwise starts a word.
fn join(take unfinished: EnglishWord?, run: Run, statement: Statement, note: Size) -> EnglishWord {
  var word = unfinished else {
    text = Frozen.of("{run.word}")
    return EnglishWord { text, line_number: statement.line_number, note, note_count: 1 }
  }

  word.add(run.before)
  word.add(run.word)
  word.note_count += 1
  word
}

fn EnglishWord.add(edit self, more: Str) { @text.edit_value(text => text.add(more)) }

fn EnglishWord.problem(self, message: Str) -> Problem {
  Problem { line_number: @line_number, message }
}

fn read_pieces(statement: Statement, lyric: Str) -> List<Piece> {
  var pieces = List<Piece>(), rest = lyric
  while rest.chars.first() is some(character) {
    if english.split_run(rest) is some((run, after)) {
      if not run.word.is_empty() {
        pieces.push(if after == "-" { :split(run) } else { :word(run) })
      }

      rest = after
      continue
    }

    if hangul.split(character) is some(block) {
      pieces.push(:block(block))
    } else if not is_unsung(character) {
      fail statement.problem("`{character}` isn't a Hangul syllable: spell the word as it's sung")
    }

    rest = rest[character.utf8_size()..]
  }

  pieces
}

fn is_unsung(character: Char) -> Bool {
  character == ' '
    or unicode.is_punctuation_or_symbol(character)
    or unicode.is_default_ignorable(character)
}

spec fn Token.is_unlisted(self, words: Words) -> Bool {
  self is :english(word) and words.spelling_of(word.text.value) is none
}

// The words are all named at once, so that the animator can list them in one go.
pub fn refuse_unlisted(lines: [[Token]], words: Words) {
  claim fails == any line in lines {
    any token in line { token.is_unlisted(words) }
  }

  var unlisted = Map<Text, Text>()
  for line in lines {
    for token in line {
      if token is :english(word) and words.spelling_of(word.text.value) is none {
        _ = unlisted.get_or_insert(
          english.key(word.text.value),
          "`{word.text.value}` (line {word.line_number})",
        )
      }
    }
  }

  if not unlisted.is_empty() {
    message = "these English words need a spelling in --words: {unlisted.values().join(", ")}"
    fail Problem { line_number: none, message }
  }
}

// A Korean block's own letters, or those of every syllable in an English word's spelling.
pub spec fn Token.sounds(self, words: Words) -> [Letters] {
  match self {
    :korean(block, _) => [Letters.of(block)]
    :english(word) => if words.spelling_of(word.text.value) is some(parts) {
      parts.flat_map(part => part)
    } else {
      []
    }
  }
}

// Korean blocks stay as they're written, since which words they make up depends on the pauses.
pub fn spell(tokens: [Token], words: Words) -> List<Spelled> {
  claim if succeeds {
    result.map(syllable => syllable.letters) == tokens.flat_map(token => token.sounds(words))
  }

  var spelled = List<Spelled>()
  for token in tokens { spelled.append(token.spelled(words)) }
  spelled
}

fn Token.spelled(self, words: Words) -> List<Spelled> {
  claim if succeeds { result.map(syllable => syllable.letters) == @sounds(words) }
  claim if succeeds {
    every i, syllable in result {
      match self {
        :korean(block, _) => syllable.written == :korean(block) and syllable.origin is :unlisted
        :english(word) => syllable.written == :english(word.text)
          and syllable.origin == if i == 0 { :starts_word } else { :continues_word }
      }
    }
  }

  // A word is only refused if it's split, over more or fewer notes than it has parts.
  claim fails
    == (self is :english(word)
      and words.spelling_of(word.text.value) is some(parts)
      and word.note_count > 1
      and word.note_count != parts.size)

  match self {
    :korean(block, note) => [
      Spelled { written: :korean(block), letters: Letters.of(block), origin: :unlisted, note },
    ]
    :english(word) => {
      word.spelled(words.spelling_of(word.text.value) else panic("unlisted words were refused"))
    }
  }
}

fn EnglishWord.spelled(self, parts: [Part]) -> List<Spelled> {
  is_split = @note_count > 1
  if is_split and parts.size != @note_count {
    count = parts.size.with_noun("part", "parts")
    fail @problem("`{@text.value}` is split over {@note_count} notes, but its spelling has {count}")
  }

  var spelled = List<Spelled>()
  for index, part in parts {
    note = if is_split { @note + index } else { @note }
    for at, letters in part {
      invariant spelled.map(syllable => syllable.letters)
        == parts[..index].flat_map(done => done) + part[..at]

      origin: Origin = if spelled.is_empty() { :starts_word } else { :continues_word }
      spelled.push(Spelled { written: :english(@text), letters, origin, note })
    }
  }

  spelled
}
