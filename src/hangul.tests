import unicode

expect split('가') == Block { opening: 'ㄱ', vowel: 'ㅏ', ending: none }
expect split('왔') == Block { opening: 'ㅇ', vowel: 'ㅘ', ending: 'ㅆ' }
expect split('닭') == Block { opening: 'ㄷ', vowel: 'ㅏ', ending: 'ㄺ' }
expect split('힣') == Block { opening: 'ㅎ', vowel: 'ㅣ', ending: 'ㅎ' }

test "only whole blocks are split" {
  expect split(each('a', 'ㄱ', 'ㅏ', '\u{abff}', '\u{d7a4}')) is none
}

test "all 11,172 blocks split as Unicode says, and join again" {
  for code in 0xac00..=0xd7a3 {
    character = Char.of(u32(code)) else panic("it's a character")
    block = split(character) else panic("it's a block")
    expect block.joined() == character

    letters = unicode.nfd("{character}").char_list()
    expect unicode.nfkd("{block.opening}{block.vowel}") == "{letters[0]}{letters[1]}"
    expect (block.ending is not none) == (letters.size == 3)
    if block.ending is some(ending) { expect endings.find(ending) == Int(letters[2]) - 0x11a8 }
  }
}

// Unicode's separate letters are in the same order as its endings, with three more among them.
test "the endings are in Unicode's order" {
  expect endings.size == 27 and endings.is_sorted() and Set.of(endings).size == 27
  expect endings.all(letter => letter is 'ㄱ'..='ㅎ' and letter is not 'ㄸ' | 'ㅃ' | 'ㅉ')
}
