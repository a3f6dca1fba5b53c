fn spelled(list: Str, word: Str) -> Text? {
  words = read(list)
  parts = try words.spelling_of(word)
  parts.map(part => part.map(sung => sung.joined()).join("|")).join(" ")
}

fn problem_in(text: Str) -> Text {
  _ = read(text) catch problem { return "{problem.line_number else 0}: {problem.message}" }
  "none"
}

test "a spelling has parts, and each of their blocks is a syllable" {
  expect spelled("# Ours\n\nbaby = 베이  비 # softly\n맛없어 = 마 덥써", "baby") == "베|이 비"
  expect spelled("baby = 베이 비", "babe") is none
}

test "Latin letters replace a part's first opening and its last ending" {
  expect spelled("forever = f오 레 v어", "forever") == "f오 레 v어"
  expect spelled("think = th잉k", "think") == "th이k"
  expect spelled("thankful = th쌩크풀l", "thankful") == "th앵|크|푸l"
}

test "neither case nor the kind of apostrophe matters" {
  expect spelled("{each("i'm", "I’M")} = 아임", each("I'm", "i’m")) == "아|임"
  expect spelled("i'm = 아임", "im") is none
}

test "a word that's given twice is reported with its second line" {
  expect problem_in("i'm = 아임\n\nI’M = 아임") == "3: `I’M` is given twice"
  expect problem_in("맛 = 맏\n맛없 = 마덥\n맛 = 마") == "3: `맛` is given twice"
}

test "a word has to be English, or all Hangul blocks" {
  word = each("love해", "ba-by", "dancin'", "'cause", "café", "ㅋㅋ", "맛!", "'")
  expect problem_in("{word} = 마") == "1: `{word}` is neither an English word nor all Hangul blocks"
}

test "a malformed spelling is refused" {
  part = each("v", "러V", "F오", "러v어", "러2", "ㄹ", "러-", "러é", "=")
  expect problem_in("love = 러v\nlover = 러 {part}").starts_with("2: `{part}` isn't Hangul blocks")
}

test "each other mistake is reported with its line" {
  statement = each("love", "love =", "love 러v", "love=러v", "= 러v", "my love = 마이 러v")
  expect problem_in(statement) == "1: expected a word, as in `baby = 베이 비`"
  expect problem_in("맛없어 = 마덥") == "1: `맛없어` has 3 syllables, but its spelling has 2"
  expect problem_in("맛 = 마 스") == "1: `맛` has 1 syllable, but its spelling has 2"
}
