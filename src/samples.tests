// Generated songs, which use every statement that a song file has. Their syllables' times are
// worked out here from README.md, with none of the program's code.
import ./spellings { English, Sound, WordList }

// Each block has its letters, and the shapes that the example's table gives them.
pub table Lyric | text: Str | opening: Str | ending: Str | shapes: Str {
  i             | "이"      | "ㅇ"         | ""          | "--I-"
  e             | "에"      | "ㅇ"         | ""          | "--E-"
  wa            | "와"      | "ㅇ"         | ""          | "-UA-"
  am            | "암"      | "ㅇ"         | "ㅁ"        | "--AM"
  ip            | "입"      | "ㅇ"         | "ㅂ"        | "--IM"
  ma            | "마"      | "ㅁ"         | ""          | "M-A-"
  bam           | "밤"      | "ㅂ"         | "ㅁ"        | "M-AM"
  salm          | "삶"      | "ㅅ"         | "ㄻ"        | "S-AM"
  syo           | "쇼"      | "ㅅ"         | ""          | "SIO-"
  gwan          | "관"      | "ㄱ"         | "ㄴ"        | "KUAN"
  gat           | "같"      | "ㄱ"         | "ㅌ"        | "K-AN"
  hak           | "학"      | "ㅎ"         | "ㄱ"        | "--AK"
}

pub type Singer = a | b | c

pub table Singers | text: Str {
  everyone        | "all"
  a               | "a"
  b               | "b"
  c               | "c"
  pair            | "c a"
}

pub fn Singers.include(self, singer: Singer) -> Bool {
  self is :everyone or @text.contains(singer.name)
}

// A syllable's times are in ticks, and all others are in microseconds. A note has at most 21
// syllables, and a microsecond's ticks can be shared equally among any such number.
pub const ticks = 232_792_560

pub table Length | time: Int {
  quick          | 110_000
  rapid          | 45_000
  blip           | 9_001
  steady         | 260_000
  slow           | 1_130_000
}

// These fall on both sides of each legato, and one is shorter than any frame.
pub table Gap | time: Int {
  tiny        | 1
  breath      | 100_000
  longer      | 100_001
  wide        | 300_000
  silence     | 700_000
}

pub table Legato | text: Str      | time: Int {
  usual          | ""             | 100_000
  off            | "legato 0\n"   | 0
  wide           | "legato 0.3\n" | 300_000
}

pub type MoreLyrics = List<Lyric> where it.size <= 2
pub type MoreNotes = List<Note> where it.size <= 5
pub type MoreParts = List<Part> where it.size <= 4

// When a note is sung, after the one before it.
pub data Beat { gap: Gap?, length: Length }

pub data Note {
  beat: Beat,
  lyric: Lyric,
  more: MoreLyrics,
  tie: Beat?,
  english: (English, Placing)?,
}

// Where an English word is among a note's blocks. One that's split repeats the note for each part.
pub type Placing = alone | before | twice_after | split

// A line follows the one before it, unless it comes in as soon as its own singers are free.
pub data Part { singers: Singers, cuts_in: Bool, note: Note, more: MoreNotes }

pub data Sample {
  part: Part,
  more: MoreParts,
  legato: Legato,
  outro: Gap?,
  is_backward: Bool,
  words: WordList,
}

pub data Timed {
  written: Text,
  sound: Sound,
  is_listed: Bool = false,
  is_inside_word: Bool = false,  // It follows another syllable of the same listed word.
  start: Int = 0,
  end: Int = 0,
}

pub data TimedLine { singers: Singers, text: Text, syllables: List<Timed> }

pub fn TimedLine.start(self) -> Int { @syllables[0].start / ticks }
pub fn TimedLine.end(self) -> Int { @syllables[@syllables.size - 1].end / ticks }

// Each singer's lines are in order.
pub fn Sample.lines(self) -> List<TimedLine> { @lines_among(@lines_among([])) }

// Where a line starts and ends doesn't depend on its pauses, so `others` may be from a first try.
fn Sample.lines_among(self, others: [TimedLine]) -> List<TimedLine> {
  var lines = List<TimedLine>()
  for part in [@part] + @more {
    in_the_way = lines.filter(line => {
      not part.cuts_in
        or Singer.all.any(singer => line.singers.include(singer) and part.singers.include(singer))
    })

    earliest = in_the_way.map(other => other.end()).max() else 0
    var line = part.timed(earliest, @legato, @words, others)
    spellings.respell(edit line.syllables, @words.korean_words(@blocks()))
    lines.push(line)
  }

  lines
}

fn Sample.blocks(self) -> List<Lyric> {
  notes = ([@part] + @more).flat_map(part => [part.note] + part.more)
  notes.flat_map(note => [note.lyric] + note.more)
}

pub fn Sample.words_text(self) -> Text { @words.text(@blocks()) }

// Returns the text and the syllables of each note that this one stands for.
fn Note.lyrics(self, words: WordList) -> List<(Text, List<Timed>)> {
  lyrics = [@lyric] + @more
  blocks = lyrics.map(lyric => lyric.text).join(", ")
  korean = lyrics.map(lyric => Timed { written: lyric.text, sound: Sound { lyric } })
  (word, placing) = @english else return [(blocks, korean)]
  text = word.text
  var parts = words.spelling(word).map(piece => piece.sounds().map(sound => {
    Timed { written: text, sound, is_listed: true, is_inside_word: true }
  }))

  parts[0][0].is_inside_word = false
  whole = parts.flat_map(part => part)
  match (placing, parts) {
    (:before, _) => [("'{text}'{blocks}-", whole + korean)]
    (:twice_after, _) => [("{blocks}{text}-{text} -", korean + whole + whole)]
    (:split, [first, last]) => [
      ("{blocks}{text[..word.cut]}-", korean + first),
      ("({text[word.cut..]}) {blocks}", last + korean),
    ]
    (:split, [first, middle, last]) => [
      ("{text[..1]}-", first),
      ("{text[1..word.cut]}-", middle),
      ("{text[word.cut..]}{blocks}", last + korean),
    ]
    else => [(text, whole)]
  }
}

fn has_line_between(lines: [TimedLine], from: Int, to: Int) -> Bool {
  lines.any(line => from <= line.start() and line.end() <= to)
}

fn Part.timed(
  self,
  earliest: Int,
  legato: Legato,
  words: WordList,
  others: [TimedLine],
) -> TimedLine {
  var text = "line {@singers.text}\n", syllables = List<Timed>(), now = earliest
  notes = ([@note] + @more).flat_map(note => note.lyrics(words).map(lyric => (note, lyric)))
  for (note, (lyric, sharing)) in notes {
    gap = note.beat.gap?.time else 0
    start = now + gap
    is_pause = gap > legato.time or has_line_between(others, now, start)
    now = start + note.beat.length.time
    text += "{as_seconds(start)} {as_seconds(now)} {lyric}\n"
    if not is_pause and not syllables.is_empty() {
      syllables[syllables.size - 1].end = start * ticks
    }

    share = note.beat.length.time * ticks / sharing.size
    cuts = List.filled_by(sharing.size + 1, i => start * ticks + share * i)
    for i, timed in sharing {
      syllables.push(Timed { ..timed, start: cuts[i], end: cuts[i + 1] })
    }

    if note.tie is some(beat) {
      // A tie after a pause is a mistake, so its gap is cut to the longest that's sung through, or
      // closed if it has a line in it.
      gap_end = now + min(beat.gap?.time else 0, legato.time)
      tie_start = if has_line_between(others, now, gap_end) { now } else { gap_end }
      now = gap_end + beat.length.time
      text += "{as_seconds(tie_start)} {as_seconds(now)} -\n"
      syllables[syllables.size - 1].end = now * ticks
    }
  }

  TimedLine { singers: @singers, text, syllables }
}

fn as_seconds(time: Int) -> Text { "{time / 1_000_000}.{(time % 1_000_000).zero_pad(6)}" }

pub fn Sample.length(self) -> Int {
  (@lines().map(line => line.end()).max() else panic("there's a line")) + (@outro?.time else 0)
}

// The lines in the order that the file has them.
pub fn Sample.listed(self) -> List<TimedLine> {
  if @is_backward { @lines().reversed() } else { @lines() }
}

pub fn Sample.text(self) -> Text {
  length = if @outro is none { "" } else { "length {as_seconds(@length())}\n" }
  length + @listed().map(line => line.text).join("") + @legato.text
}
