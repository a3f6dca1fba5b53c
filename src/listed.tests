// The owner's own cases for the word list, run through the real main.
import server/scenarios { read_file }
import ./command { cues, duet, refusal, saved, sing, summary, with_tool }

const list = "baby = 베이 비\nlove = 러v\nforever = f오 레 v어\n맛없어 = 마덥써\n"

// Returns the written, sung and letters columns of Mina's review sheet.
fn listed_rows() -> List<Text> {
  saved("cues/mina.review.txt").lines().filter(row => row.contains("listed")).map(row => {
    row.words().list()[1..].filter(cell => not cell.has(':') and cell != "listed").join(" ")
  })
}

test "English words share their notes with Korean ones" with scenarios {
  with_tool(() => {
    expect sing("line mina\n0 1 Baby,\n1 2 LOVE해\n", words: list)
      == summary("mina: 48 frames, 5 syllables, 0 simplified, 0 to check")
    expect cues() == "M:2 E:6 I:8 M:2 I:6 N:2 EO:8 F:2 E:12"
    expect listed_rows() == ["Baby 베 ㅂ ㅔ", "Baby 이 ㅇ ㅣ", "Baby 비 ㅂ ㅣ", "LOVE 러v ㄹ ㅓ v"]
  })
}

test "a split word goes on past a hold and a pause" with scenarios {
  with_tool(() => {
    expect sing("line mina\n0 0.5 ba-\n0.5 1 -\n1.5 1.54 by\n", words: list)
      == summary("mina: 37 frames, 3 syllables, 1 simplified, 1 to check")
    expect cues() == "M:2 E:4 I:18 rest:12 M:1"
  })
}

test "a word can be split on either side of its apostrophe" with scenarios {
  with_tool(() => {
    expect sing("line mina\n0 0.5 I-\n0.5 1 'm\n1 1.5 I’-\n1.5 2 m\n", words: "i'm = 아 임\n")
      == summary("mina: 48 frames, 4 syllables, 0 simplified, 0 to check")
    expect cues() == "A:12 I:10 M:2 A:12 I:10 M:2"
    expect sing("line mina\n0 1 we-\n1 2 'll\n", words: "well = 에 엔\n")
      == refusal(1, "song.txt: these English words need a spelling in --words: `we'll` (line 2)")
  })
}

test "a Latin consonant can be dropped or left out, and is only needed if it's sung"
    with scenarios {
  with_tool(() => {
    words = "{list}i'm = 아임\n2 = 도\nthink = th잉k\n"
    expect sing("line all\n0 0.375 forever\n0.5 1.5 I’m 2\n", cast: duet, words: words)
      == summary("""
        mina: 36 frames, 6 syllables, 3 simplified, 0 to check
        joon: 36 frames, 6 syllables, 0 simplified, 0 to check
        """)
    expect sing("line all\n0 1 think\n", cast: duet, words: words)
      == refusal(1, "song.txt:2: the mouth table lacks the opening th, which th이k needs")
  })
}

test "the earliest and longest Korean word is sung as it's spelled" with scenarios {
  with_tool(() => {
    words = "맛 = 카\n없어나 = 카카카\n맛없어 = 마덥써\n마 = 카\n"
    rules = "ㅅ ㅇ = - ㅅ\nㅄ ㅇ = ㅂ ㅆ\nㅁ ㅇ = - ㅁ\n"
    expect sing("line mina\n0 0.5 맛\n0.5 1 없\n1 1.5 어 나\n", words: words, rules: rules)
      == summary("mina: 36 frames, 4 syllables, 0 simplified, 0 to check")
    expect listed_rows() == ["맛 마 ㅁ ㅏ", "없 덥 ㄷ ㅓ ㅂ", "어 써 ㅆ ㅓ"]
  })
}

test "endings are carried at a word's edges, unless a Latin letter is there" with scenarios {
  with_tool(() => {
    song = "line mina\n0 0.5 멋\n0.5 1 it\n1 1.5 아\n"
      + "line mina\n2 3 any\nline mina\n4 4.5 난\n4.5 5 far\n"
    expect sing(
      song,
      words: "it = 잇\nany = 엔 이\nfar = f아\n",
      rules: "ㅅ ㅇ = - ㄷ\nㄴ ㅇ = - ㅋ\n",
    ) == summary("mina: 120 frames, 7 syllables, 0 simplified, 0 to check")
    expect listed_rows() == ["it 디 ㄷ ㅣ", "any 엔 ㅇ ㅔ ㄴ", "any 이 ㅇ ㅣ", "far f아 f ㅏ"]
  })
}

test "a mistake in a word names it, and nothing is saved" with scenarios {
  with_tool(() => {
    (song, words, message) = each(
      (
        "line mina\n0 1 tonight\n1 2 love\n2 3 tonight\nline mina\n4 5 dancing\n",
        list,
        "song.txt: these English words need a spelling in --words: "
          + "`tonight` (line 2), `dancing` (line 6)",
      ),
      (
        "line mina\n0 1 for-\n1 2 ever\n",
        list,
        "song.txt:2: `forever` is split over 2 notes, but its spelling has 3 parts",
      ),
      (
        "line mina\n0 1 love\n",
        "love = 러v\n맛없어 = 마덥\n",
        "words.txt:2: `맛없어` has 3 syllables, but its spelling has 2",
      ),
    )
    expect sing(song, words: words) == refusal(1, message)
    expect read_file("cues/mina.cues.csv") is none
  })
}
