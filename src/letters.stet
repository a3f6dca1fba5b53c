// The letters that a syllable is sung with, whose consonants may be Latin.
import ./hangul { Block }

// A run of Latin letters, such as th, is one consonant. Frozen keeps every syllable small.
pub type Letter = hangul(Char) | latin(Frozen<Text>)

pub data Letters { opening: Letter, vowel: Char, ending: Letter? }

pub fn latin(name: Str) -> Letter { :latin(Frozen.of("{name}")) }

pub fn is_latin_letter(character: Char) -> Bool { character is 'a'..='z' }
pub fn is_latin(word: Str) -> Bool { not word.is_empty() and word.chars.all(is_latin_letter) }

pub Letter is Shown {
  fn text(self) -> Text {
    match self {
      :hangul(letter) => "{letter}"
      :latin(name) => name.value
    }
  }
}

pub fn Letters.of(block: Block) -> Letters {
  Letters {
    opening: :hangul(block.opening),
    vowel: block.vowel,
    ending: if block.ending is some(letter) { :hangul(letter) } else { none },
  }
}

// Returns a block with any Latin letters beside it, as in f오 or 러v.
pub fn Letters.joined(self) -> Text {
  opening = if @opening is :hangul(letter) { letter } else { 'ㅇ' }
  ending = if @ending is some(:hangul(letter)) { letter } else { none }
  var text = "{Block { opening, vowel: @vowel, ending }.joined()}"
  if @opening is :latin(name) { text.insert(0, name.value) }
  if @ending is some(:latin(name)) { text.add(name.value) }
  text
}

expect Letters { opening: :hangul('ㅂ'), vowel: 'ㅏ', ending: :hangul('ㅁ') }.joined() == "밤"
expect Letters { opening: latin("th"), vowel: 'ㅣ', ending: latin("k") }.joined() == "th이k"
