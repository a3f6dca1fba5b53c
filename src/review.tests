import ./carry
import ./mouths
import ./song_file
import ./words

const example_table: Str = embed "../example/mouths.txt"
const example_rules: Str = embed "../example/rules.txt"
const duet = "character a\nshapes . M S A I O\nrest .\ncharacter b\nshapes . O\nrest ."

// Returns the first singer's sheet. Times in the lyrics are also frames.
fn sheet_for(lyrics: Str, characters: Str = duet, list: Str = "") -> Text {
  style = Style {
    table: mouths.read(example_table),
    rules: carry.read(example_rules),
    rate: Rate { frames: 1, seconds: 1 },
    hold: 2,
  }

  whole_song = song_file.read(lyrics, words.read(list))
  performances = perform.by_cast(whole_song, cast.read(characters), style)
  Review(performances[0], style).sheet(whole_song)
}

test "a sheet shows substitutes, carried endings, dropped shapes and other singers' lines" {
  expect sheet_for("line a\n0 6 밤\n6 10 에\n10 13 산\nline b\n13 15 오") == """
    Review sheet for a
    15 frames, 3 syllables, 1 simplified, 0 to check
    Frames a second: 1. Hold: 2.

    E is shown as I.
    N is left out.

    0.000-13.000 s, frames 0-12, sung by a: 밤에산
      frames  written  sung  letters   shapes   remarks
      0-5     밤       바    ㅂ ㅏ     M:2 A:4
      6-9     에       메    ㅁ ㅔ     M:2 I:2
      10-12   산       산    ㅅ ㅏ ㄴ  A:3      dropped S

    13.000-15.000 s, frames 13-14, sung by b: 오

    """
}

test "a lost closure or vowel is marked, but a shared closure isn't" {
  expect sheet_for("line a\n0 2 마마\n2 2.2 바\n2.2 4 밤\n6 7 아").ends_with("""
    5 syllables, 4 simplified, 3 to check
    Frames a second: 1. Hold: 2.

    0.000-7.000 s, frames 0-6, sung by a: 마마바밤아
      frames  written  sung  letters   shapes   remarks
      0       마       마    ㅁ ㅏ     M:1      CHECK: no frame for the vowel
      1       마       마    ㅁ ㅏ     A:1      closure shared with the frame beside it
      none    바       바    ㅂ ㅏ              CHECK: no frame for a closure; CHECK: no frame for the vowel
      2-3     밤       밤    ㅂ ㅏ ㅁ  M:1 A:1  CHECK: no frame for a closure
      6       아       아    ㅇ ㅏ     A:1

    """)
}

test "a closure is shared with a drawing of another name, and with the line before" {
  mascot = "character a\nshapes . x A\nrest .\nshow M = x"
  sheet = sheet_for("line a\n0 4 암\nline a\n4 5 마", mascot)
  expect sheet.ends_with("A:1     closure shared with the frame beside it\n")
}

test "a borrowed frame is pointed out" {
  sheet = sheet_for("line a\n0 4 와\n4 5 밤\n5 9 사")
  expect sheet.contains("A:3          dropped U\n")
  expect sheet.contains("M:1 A:1 M:1  starts a frame early\n")
  expect sheet.contains("starts a frame late; dropped S\n")
}

test "a listed Korean word is shown as it's written and as it's sung, and isn't simplified" {
  expect sheet_for("line a\n0 24 맛없어 아", list: "맛없어 = 마덥써").ends_with("""
    4 syllables, 0 simplified, 0 to check
    Frames a second: 1. Hold: 2.

    EO is shown as O.
    N is left out.

    0.000-24.000 s, frames 0-23, sung by a: 맛없어아
      frames  written  sung  letters   shapes   remarks
      0-5     맛       마    ㅁ ㅏ     M:2 A:4  listed
      6-11    없       덥    ㄷ ㅓ ㅂ  O:4 M:2  listed
      12-17   어       써    ㅆ ㅓ     S:2 O:4  listed
      18-23   아       아    ㅇ ㅏ     A:6

    """)
}

test "an English word is shown as it's written, beside each syllable that it's sung as" {
  singer = "character a\nshapes . M N K A E I O\nrest ."
  list = "i'm = 아임\nbaby = 베이 비"
  expect sheet_for("line a\n0 8 I’m\n8 13 BABY, 오오", singer, list).ends_with("""
    0.000-13.000 s, frames 0-12, sung by a: I’m BABY 오오
      frames  written  sung  letters   shapes   remarks
      0-3     I’m      아    ㅇ ㅏ     A:4      listed
      4-6     I’m      임    ㅇ ㅣ ㅁ  I:2 M:1  listed
      7-8     BABY     베    ㅂ ㅔ     M:1 E:1  listed; starts a frame early
      9       BABY     이    ㅇ ㅣ     I:1      listed
      10      BABY     비    ㅂ ㅣ     M:1      listed; CHECK: no frame for the vowel
      11      오       오    ㅇ ㅗ     O:1
      12      오       오    ㅇ ㅗ     O:1

    """)
}

test "a split word is shown whole" {
  sheet = sheet_for("line a\n0 6 오 Ba-\n8 12 by", list: "baby = 베이 비")
  expect sheet.contains("sung by a: 오 Baby\n") and sheet.count("Baby") == 4
}

test "a character with no lines still gets a sheet" {
  expect sheet_for("line b\n0 1 오").contains("1 frame, 0 syllables, 0 simplified, 0 to check")
}

test "lines that are listed out of order keep their own rows" {
  sheet = sheet_for("line a\n4 5 이\nline b\n2 3 오\nline a\n0 1 아")
  expect sheet.contains("A:1\n\n2.000-3.000 s, frames 2, sung by b: 오\n\n4.000-5.000 s")
  expect sheet.ends_with("I:1\n")
}
