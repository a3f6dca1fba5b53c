// Tries the spec's rules on the cue files of generated duets. The expectations are worked out from
// the notes alone, with none of the program's arithmetic.
import csv
import ./carry { Rules }
import ./cast
import ./cues
import ./mouths
import ./perform { Style }
import ./song_file
import ./timing

const example_table: Str = embed "../example/mouths.txt"

// Each drawing is one letter. Closures and vowels are capitals, and only a rest is a dot.
const duet = """
  character a
  shapes . M A I O n s k u
  rest .
  show N = n
  show S = s
  show K = k
  show U = u
  character b
  shapes M A I O .
  rest .
  """

table Lyric | text: Str | essentials: Str {
  i         | "이"      | "I"
  ma        | "마"      | "MA"
  som       | "솜"      | "OM"
  bam       | "밤"      | "MAM"
  gwan      | "관"      | "A"
  pin       | "핀"      | "MI"
}

table Speed  | text: Str | frames: Int | seconds: Int {
  limited    | "8"       | 8           | 1
  film       | "24"      | 24          | 1
  television | "29.97"   | 30_000      | 1001
}

table Length | milliseconds: Int {
  blip       | 9
  rapid      | 45
  quick      | 110
  steady     | 260
  slow       | 1130
}

type Singer = a | b
type SmallHold = Int where 1 <= it <= 3

// A note starts a new line if its singer differs from the last one's.
data Note { singer: Singer, lyric: Lyric, length: Length, pause_before: Length? }
data Timed { singer: Singer, lyric: Lyric, start: Int, end: Int }

fn timed(notes: [Note]) -> List<Timed> {
  var all = List<Timed>(), now = 0
  for note in notes {
    start = now + (note.pause_before?.milliseconds else 0)
    now = start + note.length.milliseconds
    all.push(Timed { singer: note.singer, lyric: note.lyric, start, end: now })
  }

  all
}

fn as_seconds(milliseconds: Int) -> Text {
  "{milliseconds / 1000}.{(milliseconds % 1000).zero_pad(3)}"
}

fn frame_start(frame: Int, speed: Speed) -> Text {
  as_seconds((2000 * frame * speed.seconds + speed.frames) / (2 * speed.frames))
}

fn song_text(notes: [Timed]) -> Text {
  var text = "legato 0\n"
  for i, note in notes {
    if i == 0 or notes[i - 1].singer != note.singer { text += "line {note.singer.name}\n" }
    text += "{as_seconds(note.start)} {as_seconds(note.end)} {note.lyric.text}\n"
  }

  text
}

// Returns the shape column of a singer's cue file, joined.
fn cued(notes: [Timed], singer: Singer, speed: Speed, hold: SmallHold) -> Text {
  rate = timing.read_rate(speed.text) else panic("it's a rate")
  style = Style { table: mouths.read(example_table), rules: Rules.empty(), rate, hold }
  performances = perform.by_cast(song_file.read(song_text(notes)), cast.read(duet), style)
  var file = List<u8>()
  cues.write(performances[if singer is :a { 0 } else { 1 }], rate, bytes => file.extend(bytes))

  var shapes = ""
  for frame, row in csv.rows(file.utf8_lossy(), ',')[1..] {
    expect row[0] == "{frame}" and row[1] == frame_start(frame, speed) and row[2].size == 1
    shapes += row[2]
  }

  shapes
}

// Counts the frames whose middles come no later than this time.
fn frames_until(milliseconds: Int, speed: Speed) -> Int {
  var count = 0
  while (2 * count + 1) * speed.seconds * 1000 <= 2 * milliseconds * speed.frames { count += 1 }
  count
}

fn has_in_order(shapes: Str, wanted: Str) -> Bool {
  var found = 0
  for shape in shapes.bytes {
    if wanted.get(found) == shape { found += 1 }
  }

  found == wanted.size
}

test "a cue file keeps the spec's rules" (
  first: Note,
  others: List<Note>,
  singer: Singer,
  speed: Speed,
  hold: SmallHold,
) {
  notes = timed([first] + others)
  shapes = cued(notes, singer, speed, hold)
  expect shapes.size == frames_until(notes[notes.size - 1].end, speed)
  owned = if singer is :a { ".MAIOnsku" } else { ".MAIO" }
  expect shapes.bytes.all(shape => owned.bytes.has(shape))

  var is_singing = List.filled(shapes.size, false)
  for note in notes.filter(note => note.singer == singer) {
    start = frames_until(note.start, speed)
    end = frames_until(note.end, speed)
    for frame in start..end { is_singing[frame] = true }

    // Closures and the vowel are on time. If one is missing, the note was too short for them, and
    // spent none of its frames on another shape.
    nearby = shapes[max(start - 1, 0)..min(end + 1, shapes.size)]
    if not has_in_order(nearby, note.lyric.essentials) {
      expect end - start < note.lyric.essentials.size
      expect shapes[start..end] == shapes[start..end].upper_ascii()
    }
  }

  expect shapes.bytes.map(shape => shape != '.') == is_singing
}
