import server/scenarios { read_file }
import ./command { duet, listed_rows, refusal, sing, summary, with_tool }
import ./song_file
import ./source { problem_in }

fn spelled(list: Str, word: Str) -> Text? {
  words = read(list)
  parts = try words.spelling_of(word)
  parts.map(part => part.map(sung => sung.joined()).join("|")).join(" ")
}

// Returns a song's lines before any ending is carried, with a + before each listed word.
fn respelled(list: Str, notes: Str) -> Text {
  lines = song_file.read("line a\n{notes}", read(list)).lines.map(line => {
    line.syllables.map(s => "{if s.origin is :starts_word { "+" } else { "" }}{s.letters.joined()}")
  })

  lines.map(line => line.join("")).join(" / ")
}

test "a spelling has parts, and each of their blocks is a syllable" {
  expect spelled("# Ours\n\nbaby = 베이  비 # softly\n맛없어 = 마 덥써", "baby") == "베|이 비"
  expect spelled("baby = 베이 비", "babe") is none
}

test "Latin letters replace a part's first opening and its last ending" {
  expect spelled("forever = f오 레 v어", "forever") == "f오 레 v어"
  expect spelled("think = th잉k", "think") == "th이k"
  expect spelled("thankful = th쌩크풀l", "thankful") == "th앵|크|푸l"
}

test "neither case nor the kind of apostrophe matters" {
  expect spelled("{each("i'm", "I’M")} = 아임", each("I'm", "i’m")) == "아|임"
  expect spelled("i'm = 아임", "im") is none
}

test "a Korean word matches across notes, ties, short gaps, spaces and punctuation" {
  notes = each("0 1 맛없어", "0 1 맛, 없~어", "0 1 맛\n1 2 -\n2.1 3 없-\n3 4 어")
  expect respelled("맛없어 = 마덥 써", notes) == "+마덥써"
}

test "a Korean word doesn't match across a pause, or into another line" {
  list = "맛없어 = 마덥써\n맛없 = 마덥"
  expect respelled(list, "0 1 맛\n1.100001 2 없어") == "맛없어"
  expect respelled(list, "0 1 맛없\n2 3 어") == "+마덥어"
  expect respelled(list, "0 1 맛\nline a\n1 2 없어") == "맛 / 없어"
}

test "the earliest match wins, then the longest, and matches don't overlap" {
  entries: List<Text> = ["가 = 카", "가나 = 고노", "나다라 = 누두루", "라 = f아"]
  list = each(entries, entries.reversed()).join("\n")
  expect respelled(list, "0 1 가나다라가가") == "+고노다+f아+카+카"
  expect respelled("가가 = 고구", "0 1 가가가가가") == "+고구+고구가"
}

test "an English word neither joins a Korean word nor is passed over by one" {
  expect respelled("가나 = 고노\nna = 나\nga = 가", "0 1 가 na 나 ga 나") == "가+나나+가나"
}

test "a spelling isn't looked up again" {
  expect respelled("ga = 가\n가 = 나", "0 1 ga") == "+가"
  expect respelled("가 = 나\n나 = 다\n나다 = 라라", "0 1 가다나") == "+나다+다"
}

test "each syllable of a Korean word keeps its own time" {
  line = song_file.read("line a\n0 1 맛\n1 5 없어", read("맛없어 = 마덥 써")).lines[0]
  expect line.syllables.map(syllable => syllable.end.whole / 1_000_000) == [1, 3, 5]
}

test "a word that's given twice is reported with its second line" {
  expect problem_in(read, "i'm = 아임\n\nI’M = 아임") == "3: `I’M` is given twice"
  expect problem_in(read, "맛 = 맏\n맛없 = 마덥\n맛 = 마") == "3: `맛` is given twice"
}

test "a word has to be English, or all Hangul blocks" {
  word = each("love해", "ba-by", "dancin'", "'cause", "café", "ㅋㅋ", "맛!", "'")
  expect problem_in(read, "{word} = 마")
    == "1: `{word}` is neither an English word nor all Hangul blocks"
}

test "a malformed spelling is refused" {
  part = each("v", "러V", "F오", "러v어", "러2", "ㄹ", "러-", "러é", "=")
  expect problem_in(read, "love = 러v\nlover = 러 {part}")
    .starts_with("2: `{part}` isn't Hangul blocks")
}

test "each other mistake is reported with its line" {
  statement = each("love", "love =", "love 러v", "love=러v", "= 러v", "my love = 마이 러v")
  expect problem_in(read, statement) == "1: expected a word, as in `baby = 베이 비`"
  expect problem_in(read, "맛없어 = 마덥") == "1: `맛없어` has 3 syllables, but its spelling has 2"
  expect problem_in(read, "맛 = 마 스") == "1: `맛` has 1 syllable, but its spelling has 2"
}

// The rest of these run the real main.
const usual_words = "baby = 베이 비\nlove = 러v\nforever = f오 레 v어\n맛없어 = 마덥써\n"

test "a Latin consonant can be dropped or left out, and is only needed if it's sung"
    with scenarios {
  with_tool(() => {
    words = "{usual_words}i'm = 아임\n2 = 도\nthink = th잉k\n"
    expect sing("line all\n0 0.375 forever\n0.5 1.5 I’m 2\n", cast: duet, words: words)
      == summary("""
        mina: 36 frames, 6 syllables, 3 simplified, 0 to check
        joon: 36 frames, 6 syllables, 0 simplified, 0 to check
        """)
    expect sing("line all\n0 1 think\n", cast: duet, words: words)
      == refusal(1, "song.txt:2: the mouth table lacks the opening th, which th이k needs")
  })
}

test "the earliest and longest Korean word is sung as it's spelled" with scenarios {
  with_tool(() => {
    words = "맛 = 카\n없어나 = 카카카\n맛없어 = 마덥써\n마 = 카\n"
    rules = "ㅅ ㅇ = - ㅅ\nㅄ ㅇ = ㅂ ㅆ\nㅁ ㅇ = - ㅁ\n"
    expect sing("line mina\n0 0.5 맛\n0.5 1 없\n1 1.5 어 나\n", words: words, rules: rules)
      == summary("mina: 36 frames, 4 syllables, 0 simplified, 0 to check")
    expect listed_rows() == ["맛 마 ㅁ ㅏ", "없 덥 ㄷ ㅓ ㅂ", "어 써 ㅆ ㅓ"]
  })
}

test "endings are carried at a word's edges, unless a Latin letter is there" with scenarios {
  with_tool(() => {
    song = "line mina\n0 0.5 멋\n0.5 1 it\n1 1.5 아\n"
      + "line mina\n2 3 any\nline mina\n4 4.5 난\n4.5 5 far\n"
    expect sing(
      song,
      words: "it = 잇\nany = 엔 이\nfar = f아\n",
      rules: "ㅅ ㅇ = - ㄷ\nㄴ ㅇ = - ㅋ\n",
    ) == summary("mina: 120 frames, 7 syllables, 0 simplified, 0 to check")
    expect listed_rows() == ["it 디 ㄷ ㅣ", "any 엔 ㅇ ㅔ ㄴ", "any 이 ㅇ ㅣ", "far f아 f ㅏ"]
  })
}

test "a mistake in a word names it, and nothing is saved" with scenarios {
  with_tool(() => {
    (song, words, message) = each(
      (
        "line mina\n0 1 tonight\n1 2 love\n2 3 tonight\nline mina\n4 5 dancing\n",
        usual_words,
        "song.txt: these English words need a spelling in --words: "
          + "`tonight` (line 2), `dancing` (line 6)",
      ),
      (
        "line mina\n0 1 for-\n1 2 ever\n",
        usual_words,
        "song.txt:2: `forever` is split over 2 notes, but its spelling has 3 parts",
      ),
      (
        "line mina\n0 1 love\n",
        "love = 러v\n맛없어 = 마덥\n",
        "words.txt:2: `맛없어` has 3 syllables, but its spelling has 2",
      ),
    )
    expect sing(song, words: words) == refusal(1, message)
    expect read_file("cues/mina.cues.csv") is none
  })
}
