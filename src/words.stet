// The animator's word list, which spells English and Korean words as they're sung.
import unicode
import ./english
import ./hangul { Block }
import ./letters { Letters }
import ./song { Syllable }
import ./source { Statement }

// The syllables between two spaces of a spelling.
pub type Part = List<Letters> where it.size > 0

data KoreanWord { blocks: List<Block>, spelling: List<Letters> }
  where blocks.size > 0, spelling.size == blocks.size

pub type Words {
  by_english_key: Map<Text, List<Part>>,
  by_first_block: Map<Block, List<KoreanWord>>,
}
  claim every first, listed in @by_first_block {
    every word in listed { word.blocks[0] == first }
  }

pub fn Words.empty() -> Words { Words { by_english_key: Map(), by_first_block: Map() } }

pub fn read(text: Str) -> Words {
  var words = Words.empty(), keys = Set<Text>()
  for statement in source.statements(text) {
    [word, "=", _, ..] =
      statement.words else fail statement.problem("expected a word, as in `baby = 베이 비`")
    key = english.key(word)
    if not keys.add(key) { fail statement.problem("`{word}` is given twice") }
    parts = statement.words[2..].map(part => read_part(statement, part))
    if english.is_word(word) {
      words.by_english_key[key] = parts
    } else {
      korean = read_korean(statement, word, parts.flat_map(part => part))
      words.by_first_block.get_or_insert(korean.blocks[0], []).push(korean)
    }
  }

  words
}

fn read_korean(statement: Statement, word: Str, take spelling: List<Letters>) -> KoreanWord {
  blocks = read_blocks(word)
    else fail statement.problem("`{word}` is neither an English word nor all Hangul blocks")
  if spelling.size != blocks.size {
    count = blocks.size.with_noun("syllable", "syllables")
    fail statement.problem("`{word}` has {count}, but its spelling has {spelling.size}")
  }

  KoreanWord { blocks, spelling }
}

fn read_part(statement: Statement, text: Str) -> Part {
  (opening, rest) = unicode.split_prefix_where(text, letters.is_latin_letter)
  (middle, ending) = unicode.split_suffix_where(rest, letters.is_latin_letter)
  blocks = read_blocks(middle) else fail statement.problem(
    "`{text}` isn't Hangul blocks, with any small Latin letters at the start or the end"
  )
  var part = blocks.map(block => Letters.of(block))
  if not opening.is_empty() { part[0].opening = letters.latin(opening) }
  if not ending.is_empty() { part[part.size - 1].ending = letters.latin(ending) }
  part
}

// Returns none unless the text is one or more blocks.
fn read_blocks(text: Str) -> List<Block>? {
  var blocks = List<Block>()
  for character in text.chars { blocks.push(try hangul.split(character)) }
  if blocks.is_empty() { none } else { blocks }
}

pub fn Words.spelling_of(self, english_word: Str) -> read List<Part>? {
  @by_english_key.get(english.key(english_word))
}

// Whether the list has this Korean word, and it's written from syllable `at` with no pause.
spec fn Words.has_match(self, word: KoreanWord, line: [Syllable], at: Int) -> Bool {
  end = at + word.blocks.size
  if at < 0 or end > line.size { return false }
  (@by_first_block.get(word.blocks[0]) is some(listed) and listed.has(word))
    and (every i in at..end { line[i].written == :korean(word.blocks[i - at]) })
    and every i in at + 1..end { line[i - 1].end == line[i].start }
}

// Where the Korean word that has syllable `i` starts, or `i` if it's in none. A word keeps all of
// its syllables, whatever else starts among them.
spec fn Words.word_start(self, line: [Syllable], i: Int) -> Int {
  claim 0 <= result <= max(i, 0)

  if i <= 0 or i >= line.size { return max(i, 0) }
  start = @word_start(line, i - 1)
  if @longest_at(line, start) is some(word) and i < start + word.blocks.size { start } else { i }
}

// Whether `sung` is syllable `i`, with any letters that a Korean word gives it.
spec fn Words.respells(self, line: [Syllable], i: Int, sung: Syllable) -> Bool {
  require 0 <= i < line.size

  start = @word_start(line, i)
  word = @longest_at(line, start) else return sung == line[i]
  sung == Syllable { ..line[i], letters: sung.letters, origin: sung.origin }
    and word.spelling.get(i - start) == sung.letters
    and sung.origin == if i == start { :starts_word } else { :continues_word }
}

// Gives the syllables of each listed Korean word in a line their spelling. The earliest word wins,
// and then the longest.
pub fn Words.respell_korean(self, line: [Syllable]) -> List<Syllable> {
  claim result.size == line.size
  claim every i in 0..line.size { @respells(line, i, result[i]) }

  // No syllable is moved, and an English word's spelling isn't looked up again. `respells` implies
  // this, but here it's said without relying on how words are matched.
  claim every i, syllable in line {
    result[i].start == syllable.start
      and result[i].end == syllable.end
      and result[i].written == syllable.written
      and (syllable.written is :korean(_) or result[i] == syllable)
  }

  var respelled = copy line, at = 0
  while at < line.size {
    invariant 0 <= at <= line.size and @word_start(line, at) == at
    invariant every i in at..line.size { respelled[i] == line[i] }

    word = @longest_at(line, at) else {
      at += 1
      continue
    }

    for offset, sung in word.spelling {
      invariant offset == 0 or @word_start(line, at + offset - 1) == at
      invariant every i in 0..at + offset { @respells(line, i, respelled[i]) }

      respelled[at + offset].letters = sung
      respelled[at + offset].origin = if offset == 0 { :starts_word } else { :continues_word }
    }

    at += word.spelling.size
  }

  respelled
}

fn Words.longest_at(self, line: [Syllable], at: Size) -> read KoreanWord? {
  require at < line.size
  claim if result is some(found) { @has_match(found, line, at) }

  // No word that's there is missed.
  claim every word: KoreanWord {
    if @has_match(word, line, at) {
      result is some(found) and word.blocks.size <= found.blocks.size
    }
  }

  :korean(first) = line[at].written else return none
  var longest: read KoreanWord? = none
  candidates = try @by_first_block.get(first)
  for index, word in candidates {
    invariant longest is not some(found) or @has_match(found, line, at)
    invariant every tried in candidates[..index] {
      if @has_match(tried, line, at) {
        longest is some(found) and tried.blocks.size <= found.blocks.size
      }
    }

    is_longer = longest is not some(other) or word.blocks.size > other.blocks.size
    if is_longer and word.is_written_at(line, at) { longest = word }
  }

  longest
}

// Whether the word's blocks are written in a row from syllable `at`, with no pause between them.
fn KoreanWord.is_written_at(self, line: [Syllable], at: Size) -> Bool {
  at + @blocks.size <= line.size and every offset, block in @blocks {
    line[at + offset].written == :korean(block)
      and (offset == 0 or line[at + offset - 1].runs_into(line[at + offset]))
  }
}
