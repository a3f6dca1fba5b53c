import server/scenarios
import ./command { refusal, sing, with_tool }
import ./song_file
import ./source { problem_in }
import ./words

const standard: Str = embed "../example/rules.txt"

fn sung(rules: Str, notes: Str, list: Str = "") -> Text {
  line = song_file.read("line a\n{notes}", words.read(list)).lines[0]
  read(rules).apply(line.syllables).map(letters => letters.joined()).join("")
}

test "the example's rules give the standard pronunciations" {
  (written, spoken) = each(
    ("꽃을", "꼬츨"),
    ("젊은이", "절므니"),
    ("없어", "업써"),
    ("사랑이", "사랑이"),
    ("좋아", "조아"),
    ("싫어", "시러"),
    ("입학", "이팍"),
    ("같이", "가치"),
    ("같아", "가타"),
    ("밤하늘", "밤하늘"),
  )
  expect sung(standard, "0 1 {written}") == spoken
}

test "only the supplied rules are used" {
  expect sung("", "0 1 밤에") == "밤에"
  expect sung("ㅂ ㄴ = ㅁ ㄴ", "0 1 입는밤에") == "임는밤에"
}

test "rules whose lines end with a carriage return aren't lost in the first comment" {
  expect sung(standard.replace("\n", "\r"), "0 1 밤에") == "바메"
}

test "a rule's outcome doesn't set off another rule" {
  expect sung("ㅂ ㄴ = ㅁ ㄴ\nㅁ ㄴ = - ㅁ", "0 1 입는") == "임는"
}

test "a rule for the vowel wins, wherever it's listed" {
  rules = each("ㅌ ㅇ = - ㅌ\nㅌ 이 = - ㅊ", "ㅌ 이 = - ㅊ\nㅌ ㅇ = - ㅌ")
  expect sung(rules, "0 1 같이같아") == "가치가타"
}

test "one syllable can take an ending and pass on its own" {
  expect sung(standard, "0 1 앉았어") == "안자써"
}

test "an ending crosses a short gap, but not a pause" {
  expect sung(standard, "0 0.95 밤\n1 2 에") == "바메"
  expect sung(standard, "0 0.5 밤\n1 2 에") == "밤에"
}

test "no rule applies inside a listed word, even between its parts" {
  expect sung(standard, "0 1 맛없어") == "마섭써"
  expect sung(standard, "0 1 맛없어", each("맛없어 = 맛없어", "맛없어 = 맛 없 어")) == "맛없어"
}

test "at a listed word's edges, the rules apply to its spelling" {
  expect sung(standard, "0 1 같가나이", "가나 = 입압") == "가칩아비"
  expect sung(standard, "0 1 밤아밤아", "밤 = 바\n아 = 안") == "바안바안"
  expect sung(standard, "0 1 가가", "가 = 입") == "이빕"
}

test "endings are carried into and out of an English word, but not within it" {
  expect sung("ㅅ ㅇ = - ㄷ", "0 1 멋 it it 아", "it = 잇") == "머디디다"
  expect sung(standard, "0 1 any", each("any = 엔 이", "any = 엔이")) == "엔이"
  expect sung(standard, "0 1 an-\n1 2 y", "any = 엔 이") == "엔이"
}

test "no rule applies where the ending or the opening is a Latin letter" {
  expect sung(standard, "0 1 밤암이", "암 = f암") == "밤f아미"
  expect sung(standard, "0 1 밤암이", "암 = 암v") == "바마v이"
}

test "each mistake is reported with its line" {
  expect problem_in(read, "ㄱ ㅇ - ㄱ") == "1: expected a rule, as in `ㄺ ㅇ = ㄹ ㄱ`"
  expect problem_in(read, "ㄸ ㅇ = - ㄸ") == "1: `ㄸ` isn't an ending"
  expect problem_in(read, "ㄺ ㅇ = - ㄺ") == "1: `ㄺ` isn't an opening"
  expect problem_in(read, "v ㅇ = - ㅂ") == "1: `v` isn't an ending"
  expect problem_in(read, "ㅂ ㅇ = - v") == "1: `v` isn't an opening"
  expect problem_in(read, "ㄱ 인 = - ㄱ") == "1: write `인` without its ending"
  expect problem_in(read, "ㄱ ㅇ = - ㄱ\nㄱ ㅇ = ㄱ ㅇ") == "2: there's already a rule for `ㄱ ㅇ`"
}

test "the table needs the letter that a rule gives" with scenarios {
  with_tool(() => {
    expect sing("line mina\n0 1 같\n1 2 이\n", rules: "ㅌ ㅇ = - ㅌ\nㅌ 이 = - ㅊ\n")
      == refusal(1, "song.txt:3: the mouth table lacks the opening ㅊ, which 치 needs")
  })
}
