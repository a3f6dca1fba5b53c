import ./source { problem_in }

fn spelled(list: Str, word: Str) -> Text? {
  words = read(list)
  parts = try words.spelling_of(word)
  parts.map(part => part.map(sung => sung.joined()).join("|")).join(" ")
}

// Returns a song's lines before any ending is carried, with a + before each listed word.
fn respelled(list: Str, notes: Str) -> Text {
  lines = song.read("line a\n{notes}", read(list)).lines.map(line => {
    line.syllables.map(s => "{if s.origin is :starts_word { "+" } else { "" }}{s.letters.joined()}")
  })

  lines.map(line => line.join("")).join(" / ")
}

test "a spelling has parts, and each of their blocks is a syllable" {
  expect spelled("# Ours\n\nbaby = 베이  비 # softly\n맛없어 = 마 덥써", "baby") == "베|이 비"
  expect spelled("baby = 베이 비", "babe") is none
}

test "Latin letters replace a part's first opening and its last ending" {
  expect spelled("forever = f오 레 v어", "forever") == "f오 레 v어"
  expect spelled("think = th잉k", "think") == "th이k"
  expect spelled("thankful = th쌩크풀l", "thankful") == "th앵|크|푸l"
}

test "neither case nor the kind of apostrophe matters" {
  expect spelled("{each("i'm", "I’M")} = 아임", each("I'm", "i’m")) == "아|임"
  expect spelled("i'm = 아임", "im") is none
}

test "a Korean word matches across notes, holds, short gaps, spaces and punctuation" {
  notes = each("0 1 맛없어", "0 1 맛, 없~어", "0 1 맛\n1 2 -\n2.1 3 없-\n3 4 어")
  expect respelled("맛없어 = 마덥 써", notes) == "+마덥써"
}

test "a Korean word doesn't match across a pause, or into another line" {
  list = "맛없어 = 마덥써\n맛없 = 마덥"
  expect respelled(list, "0 1 맛\n1.100001 2 없어") == "맛없어"
  expect respelled(list, "0 1 맛없\n2 3 어") == "+마덥어"
  expect respelled(list, "0 1 맛\nline a\n1 2 없어") == "맛 / 없어"
}

test "the earliest match wins, then the longest, and matches don't overlap" {
  entries: List<Text> = ["가 = 카", "가나 = 고노", "나다라 = 누두루", "라 = f아"]
  list = each(entries, entries.reversed()).join("\n")
  expect respelled(list, "0 1 가나다라가가") == "+고노다+f아+카+카"
  expect respelled("가가 = 고구", "0 1 가가가가가") == "+고구+고구가"
}

test "an English word neither joins a Korean word nor is passed over by one" {
  expect respelled("가나 = 고노\nna = 나\nga = 가", "0 1 가 na 나 ga 나") == "가+나나+가나"
}

test "a spelling isn't looked up again" {
  expect respelled("ga = 가\n가 = 나", "0 1 ga") == "+가"
  expect respelled("가 = 나\n나 = 다\n나다 = 라라", "0 1 가다나") == "+나다+다"
}

test "each syllable of a Korean word keeps its own time" {
  line = song.read("line a\n0 1 맛\n1 5 없어", read("맛없어 = 마덥 써")).lines[0]
  expect line.syllables.map(syllable => syllable.end.whole / 1_000_000) == [1, 3, 5]
}

test "a word that's given twice is reported with its second line" {
  expect problem_in(read, "i'm = 아임\n\nI’M = 아임") == "3: `I’M` is given twice"
  expect problem_in(read, "맛 = 맏\n맛없 = 마덥\n맛 = 마") == "3: `맛` is given twice"
}

test "a word has to be English, or all Hangul blocks" {
  word = each("love해", "ba-by", "dancin'", "'cause", "café", "ㅋㅋ", "맛!", "'")
  expect problem_in(read, "{word} = 마")
    == "1: `{word}` is neither an English word nor all Hangul blocks"
}

test "a malformed spelling is refused" {
  part = each("v", "러V", "F오", "러v어", "러2", "ㄹ", "러-", "러é", "=")
  expect problem_in(read, "love = 러v\nlover = 러 {part}")
    .starts_with("2: `{part}` isn't Hangul blocks")
}

test "each other mistake is reported with its line" {
  statement = each("love", "love =", "love 러v", "love=러v", "= 러v", "my love = 마이 러v")
  expect problem_in(read, statement) == "1: expected a word, as in `baby = 베이 비`"
  expect problem_in(read, "맛없어 = 마덥") == "1: `맛없어` has 3 syllables, but its spelling has 2"
  expect problem_in(read, "맛 = 마 스") == "1: `맛` has 1 syllable, but its spelling has 2"
}
