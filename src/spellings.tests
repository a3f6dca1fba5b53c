// Generated word lists, and what README.md says to do with them. This has none of the program's
// code.
import ./samples { Lyric, MoreLyrics, Timed }

pub table Latin | shape: u8 {
  f             | 'F'
  p             | 'M'
  th            | 'N'
  h             | '-'
}

// The example's table already has f.
pub const latin_table = """
  opening p = M
  ending p = M
  opening th = N
  ending th = N
  opening h = -
  ending h = -
  """

// One syllable, before any ending is carried.
pub data Sound { lyric: Lyric, opening: Latin? = none, ending: Latin? = none }

pub fn Sound.opening_text(self) -> Text { @opening?.name else @lyric.opening }
pub fn Sound.ending_text(self) -> Text { @ending?.name else @lyric.ending }

pub fn Sound.shapes(self) -> List<u8> {
  own = @lyric.shapes
  [@opening?.shape else own[0], own[1], own[2], @ending?.shape else own[3]]
}

pub data Piece { opening: Latin?, lyric: Lyric, more: MoreLyrics, ending: Latin? }
pub type Spelling = List<Piece> where 1 <= it.size <= 3

pub fn Piece.sounds(self) -> List<Sound> {
  var sounds = ([@lyric] + @more).map(lyric => Sound { lyric })
  sounds[0].opening = @opening
  sounds[sounds.size - 1].ending = @ending
  sounds
}

fn Piece.text(self) -> Text {
  blocks = ([@lyric] + @more).map(lyric => lyric.text).join("")
  "{@opening?.name else ""}{blocks}{@ending?.name else ""}"
}

// Two words, in several ways. A word's last split is after `cut` bytes, and any other is after one.
pub table English | text: Str | cut: Size {
  plain           | "forever" | 3
  loud            | "FOREVER" | 3
  straight        | "2day's"  | 3
  curly           | "2DAY’S"  | 3
  cut_before      | "2day's"  | 4
  cut_after       | "2DAY’S"  | 7
}

// A Korean word is taken from the song's own blocks, without regard to pauses, lines or English, so
// that it often matches, or nearly does.
pub data Korean { position: u8, spelling: Sounds }
pub type Sounds = List<Sound> where 1 <= it.size <= 3

pub data WordList { forever: Spelling, todays: Spelling, korean: List<Korean> }

pub fn WordList.spelling(self, word: English) -> Spelling {
  if word is :plain | :loud { @forever } else { @todays }
}

pub fn WordList.korean_words(self, blocks: [Lyric]) -> Map<Text, Sounds> {
  Map.of(@korean, entry => {
    word = List.filled_by(entry.spelling.size, i => blocks[(i + entry.position) % blocks.size].text)
    (word.join(""), entry.spelling)
  })
}

pub fn WordList.text(self, blocks: [Lyric]) -> Text {
  var text = entry("Forever", @forever) + entry("2day’s", @todays)
  for word, sounds in @korean_words(blocks) {
    text += entry(word, sounds.map(sound => {
      Piece { opening: sound.opening, lyric: sound.lyric, more: [], ending: sound.ending }
    }))
  }

  text
}

fn entry(word: Str, pieces: [Piece]) -> Text {
  "{word} = {pieces.map(piece => piece.text()).join(" ")}\n"
}

// Lists every match, earliest and then longest first, and takes each that overlaps none before it.
pub fn respell(edit line: [Timed], words: Map<Text, Sounds>) {
  for start in 0..line.size {
    for end in reverse start + 1..line.size + 1 {
      sounds = words.get(line[start..end].map(timed => timed.written).join("")) else continue
      if line[start..end].any(timed => timed.is_listed) { continue }
      if any i in start + 1..end { line[i - 1].end != line[i].start } { continue }
      for i in start..end {
        line[i].sound = sounds[i - start]
        line[i].is_listed = true
        line[i].is_inside_word = i > start
      }
    }
  }
}
