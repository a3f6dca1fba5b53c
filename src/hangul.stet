// Splits Hangul syllable blocks into their letters, and puts them together again.
//
// A letter is the character that a Korean keyboard types by itself, such as ㄱ or ㅘ.

// These are in the order in which Unicode numbers the blocks.
pub const openings: List<Char> = "ㄱㄲㄴㄷㄸㄹㅁㅂㅃㅅㅆㅇㅈㅉㅊㅋㅌㅍㅎ".char_list()
pub const vowels: List<Char> = "ㅏㅐㅑㅒㅓㅔㅕㅖㅗㅘㅙㅚㅛㅜㅝㅞㅟㅠㅡㅢㅣ".char_list()
pub const endings: List<Char> = "ㄱㄲㄳㄴㄵㄶㄷㄹㄺㄻㄼㄽㄾㄿㅀㅁㅂㅄㅅㅆㅇㅈㅊㅋㅌㅍㅎ".char_list()

const first_block = Int('가')
const blocks_per_vowel = endings.size + 1  // The first of them has no ending.
const blocks_per_opening = vowels.size * blocks_per_vowel

pub data Block { opening: Char, vowel: Char, ending: Char? }

// A letter's place in its block.
pub table Place | noun: Str {
  opening       | "an opening"
  vowel         | "a vowel"
  ending        | "an ending"
}

pub fn Place.takes(self, letter: Char) -> Bool {
  match self {
    :opening => openings.has(letter)
    :vowel => vowels.has(letter)
    :ending => endings.has(letter)
  }
}

// Returns none for anything but a whole syllable block.
pub fn split(character: Char) -> Block? {
  if character is not '가'..='힣' { return none }
  number = Int(character) - first_block
  ending_number = number % blocks_per_vowel
  Block {
    opening: openings[number / blocks_per_opening],
    vowel: vowels[number % blocks_per_opening / blocks_per_vowel],
    ending: if ending_number == 0 { none } else { endings[ending_number - 1] },
  }
}

pub fn Block.joined(self) -> Char {
  opening_number = openings.find(@opening) else panic("a block starts with an opening")
  vowel_number = vowels.find(@vowel) else panic("a block has a vowel")
  ending_number = if @ending is some(letter) {
    1 + (endings.find(letter) else panic("a block ends with an ending"))
  } else {
    0
  }

  number = opening_number * blocks_per_opening + vowel_number * blocks_per_vowel + ending_number
  Char.of(u32(first_block + number)) else panic("every block is a character")
}
