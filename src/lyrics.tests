// Finding the English words in a line's notes, and joining those that are split.
import server/scenarios
import ./command { cues, refusal, sing, summary, with_tool }
import ./song_file { outline }
import ./source { problem_in }

test "an invisible character in a pasted lyric isn't sung" {
  expect outline("line a\n0 1 사\u{200b}랑\u{2764}\u{fe0f}") == "사0-500 랑500-1000"
}

test "anything but a letter, a digit or an apostrophe between them ends an English word" {
  between = each(" ", "-", ",", "_", "\u{3000}", "\u{200b}", "' '", "‘ ", "“")
  expect outline("line a\n0 3 'I’m{between}2'") == "아0-1000 임1000-2000 투2000-3000"
}

test "one message names each unlisted word once, at the first line of the file that has it" {
  notes = "line b\n5 6 Tonight love\n6 7 -\n7 8 it’s 22\nline a\n0 1 tonight IT'S dancing"
  expect problem_in(outline, notes)
    == "0: these English words need a spelling in --words: "
      + "`Tonight` (line 2), `it’s` (line 4), `22` (line 4), `dancing` (line 6)"
}

test "each note of a split word takes one part, past any tie or pause" {
  expect outline("line a\n0 0.5 ba-\n0.5 1 -\n1.5 1.54 by") == "베0-250 이250-1000 비1500-1540"
  expect outline("line a\n0 2 오 For- # long\n2 3 ev-\n3 6 “er” 오 ba-\n6 7 BY!")
    == "오0-1000 f오1000-2000 레2000-3000 v어3000-3750 오3750-4500 베4500-5250 이5250-6000 비6000-7000"
}

test "only a hyphen that's attached, at the very end of its note, splits a word" {
  lyric = each("love -", "love-,", "love--", "love '-", "love-'", "love- -", "-love", "love~")
  expect outline("line a\n0 1 {lyric}\n1 2 2") == "러v0-1000 투1000-2000"
  expect outline("line a\n0 2 love해-\n2 3 2") == "러v0-1000 해1000-2000 투2000-3000"
}

test "apostrophes that touch the letters at a split belong to the word" {
  (lyrics, word) = each(
    ("we- / 'd", "we'd"),
    ("we’- / d", "we’d"),
    ("we'- / 'd", "we''d"),
    ("we''- / d", "we''d"),
    ("'we- / (’d')", "we’d"),
    ("오'rock- / 'n'- / roll'오", "rock'n'roll"),
    ("we- / ' d", "wed"),
    ("we- / '(d)", "wed"),
    ("we- / ‘d", "we‘d"),
    ("we- / “d", "wed"),
  )
  var text = "line a\n"
  for at, lyric in lyrics.split_text(" / ").list() { text += "{at} {at + 1} {lyric}\n" }
  expect problem_in(outline, text).ends_with("--words: `{word}` (line 2)")
}

test "a split word needs just as many notes as it has parts" {
  expect problem_in(outline, "line a\n0 1 for-\n1 2 -\n2 3 ever")
    == "2: `forever` is split over 2 notes, but its spelling has 3 parts"
  expect problem_in(outline, "line a\n0 1 b-\n1 2 a-\n2 3 by")
    == "2: `baby` is split over 3 notes, but its spelling has 2 parts"
  expect problem_in(outline, "line a\n0 1 lo-\n1 2 ve")
    == "2: `love` is split over 2 notes, but its spelling has 1 part"
}

test "a split word needs English after its hyphen, in its own line" {
  rest = each("", "1 2 -", "1 2 비", "1 2 오 by", "1 2 ...\n2 3 by", "line a\n1 2 by")
  expect problem_in(outline, "line a\n0 1 ba-\n{rest}")
    == "2: `ba-` needs English to go on with on the line's next note"
  expect problem_in(outline, "line a\n0 1 dancin'-\n{rest}")
    == "2: `dancin'-` needs English to go on with on the line's next note"
}

test "a split word that isn't listed is named whole, at the line where it starts" {
  expect problem_in(outline, "line a\n0 1 love-\n1 2 ly\n2 3 lovely")
    .ends_with(": `lovely` (line 2)")
}

test "a split word goes on past a tie and a pause" with scenarios {
  with_tool(() => {
    expect sing("line mina\n0 0.5 ba-\n0.5 1 -\n1.5 1.54 by\n", words: "baby = 베이 비\n")
      == summary("mina: 37 frames, 3 syllables, 1 simplified, 1 to check")
    expect cues() == "M:2 E:4 I:18 rest:12 M:1"
  })
}

test "a word can be split on either side of its apostrophe" with scenarios {
  with_tool(() => {
    expect sing("line mina\n0 0.5 I-\n0.5 1 'm\n1 1.5 I’-\n1.5 2 m\n", words: "i'm = 아 임\n")
      == summary("mina: 48 frames, 4 syllables, 0 simplified, 0 to check")
    expect cues() == "A:12 I:10 M:2 A:12 I:10 M:2"
    expect sing("line mina\n0 1 we-\n1 2 'll\n", words: "well = 에 엔\n")
      == refusal(1, "song.txt: these English words need a spelling in --words: `we'll` (line 2)")
  })
}

test "a backward apostrophe belongs to its word, but a quotation mark doesn't" with scenarios {
  with_tool(() => {
    list = "we'll = 위 일\nlove = 러v\n{each("well = 아 오\n", "")}"
    expect sing("line mina\n0 0.5 we-\n0.5 1 ‘ll\n1 2 ‘love’\n", words: list)
      == summary("mina: 48 frames, 3 syllables, 0 simplified, 0 to check")
    expect cues() == "U:2 I:20 N:4 EO:20 F:2"
  })
}

test "a word is split over three notes, with apostrophes on both sides of the middle"
    with scenarios {
  with_tool(() => {
    song = "line mina\n0 1 오 Rock-\n1 2 ‘n’-\n2 3 roll 아\n"
    expect sing(song, words: "rock'n'roll = 로 엔 롤\n")
      == summary("mina: 72 frames, 5 syllables, 0 simplified, 0 to check")
    expect cues() == "O:12 N:2 O:10 E:22 N:4 O:8 N:2 A:12"
  })
}

table Mark | text: Str {
  straight | "'"
  closing  | "’"
  backward | "‘"
}

// A lyric is made of these. The word list has each way to join two of its letters.
type Scrap = letter | mark(Mark) | split | space | block

// What's sung, or else the mistake with its apostrophes straightened.
fn outcome_of(lyric: [Scrap], listed: Mark) -> Text {
  var text = "line a\n0 1 ", note = 0
  for scrap in lyric {
    if scrap is :split { note += 1 }
    text.add(match scrap {
      :letter => "a"
      :mark(mark) => mark.text
      :split => "-\n{note} {note + 1} "
      :space => " "
      :block => "오"
    })
  }

  entries = "a = 아\naa = 마 마\na'a = 바 바\na''a = 파 파".replace("'", listed.text)
  song = song_file.read(text, words.read(entries)) catch problem {
    return "{problem.line_number else 0}: {problem.message.replace("’", "'").replace("‘", "'")}"
  }

  song.lines[0].syllables.map(sung => "{sung.letters.joined()}{sung.end.whole}").join(" ")
}

test "it never matters how an apostrophe is curled, in a song or in the list" (
  lyric: List<Scrap>,
  listed: Mark,
) {
  straight = lyric.map(scrap => if scrap is :mark(_) { Scrap.mark(:straight) } else { scrap })
  expect outcome_of(lyric, listed) == outcome_of(straight, :straight)
}
