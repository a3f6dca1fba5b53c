// A slow, plain version of the program, written from README.md and NOTES.md. It shares no code with
// the real one, and has to stay that way. A shape or a drawing is one letter, and a dash is none.
import ./samples { Sample, Singer, Timed }

pub const cast_text = """
  character a
  shapes . M N S K A E I O U
  rest .
  character b
  shapes M A I O .
  rest .
  character c
  shapes o x w
  rest x
  show M = x
  show A I = o
  show O = w
  """

// What each of them draws for the shapes, given the example's substitutes.
const all_shapes = "-MNSKAEIOU"

table drawings(singer: Singer) -> Str {
  :a => "-MNSKAEIOU"
  :b => "-M-I-AIIOO"
  :c => "-x-o-oooww"
}

fn resting(singer: Singer) -> u8 {
  if singer is :c { 'x' } else { '.' }
}

fn drawing(singer: Singer, shape: u8) -> u8 {
  drawings(singer)[all_shapes.find(shape) else panic("it's a shape")]
}

// `shapes` has those of the new ending and the new opening.
pub table Rule | ending: Str | next: Str | outcome: Str | shapes: Str {
  m_moves      | "ㅁ"        | "ㅇ"      | "- ㅁ"       | "-M"
  lm_splits    | "ㄻ"        | "ㅇ"      | "ㄹ ㅁ"      | "NM"
  t_moves      | "ㅌ"        | "ㅇ"      | "- ㅌ"       | "-N"
  t_softens    | "ㅌ"        | "이"      | "- ㅊ"       | "-S"
  k_moves      | "ㄱ"        | "ㅇ"      | "- ㄱ"       | "-K"
  b_joins_h    | "ㅂ"        | "ㅎ"      | "- ㅍ"       | "-M"
  n_closes     | "ㄴ"        | "ㅁ"      | "ㅁ ㅁ"      | "MM"
  b_closes     | "ㅂ"        | "ㅇ"      | "ㅁ ㅇ"      | "M-"
}

pub table Speed | text: Str | frames: Int | seconds: Int {
  limited       | "8"       | 8           | 1
  on_twos       | "12.5"    | 25          | 2
  film          | "24"      | 24          | 1
  television    | "29.97"   | 30_000      | 1001
}

pub type SmallHold = Int where 1 <= it <= 3
pub data Settings { left_out: List<Rule>, speed: Speed, hold: SmallHold }

fn Settings.rules(self) -> List<Rule> { Rule.all.filter(rule => not @left_out.has(rule)) }

pub fn Settings.rules_text(self) -> Text {
  @rules().map(rule => "{rule.ending} {rule.next} = {rule.outcome}\n").join("")
}

fn Settings.rule_between(self, first: Timed, next: Timed) -> Rule? {
  if first.end != next.start { return none }
  rules = @rules().filter(rule => rule.ending == first.lyric.ending)
  with_vowel = if next.lyric is :ip { "이" } else { next.lyric.text }
  rules.first_where(rule => rule.next == with_vowel)
    else rules.first_where(rule => rule.next == next.lyric.opening)
}

// Counts the frames whose middles come no later than this time.
fn Settings.frames_until(self, time: Int) -> Int {
  var count = 0
  while (2 * count + 1) * @speed.seconds * 1_000_000 <= 2 * time * @speed.frames { count += 1 }
  count
}

// The places in a syllable.
const opening = 0
const glide = 1
const vowel = 2
const ending = 3

// `drawn` has a drawing for each place, and `counts` how many frames it gets.
data Mouth { drawn: List<u8>, closures: List<Int>, start: Int, end: Int, counts: List<Int> }

fn Mouth.spare(self) -> Int { @end - @start - 1 - @closures.size }

fn mouths_for(line: [Timed], singer: Singer, settings: Settings) -> List<Mouth> {
  var shapes = line.map(timed => copy timed.lyric.shapes.bytes)
  for i in 1..line.size {
    rule = settings.rule_between(line[i - 1], line[i]) else continue
    shapes[i - 1][ending] = rule.shapes[0]
    shapes[i][opening] = rule.shapes[1]
  }

  var mouths = List<Mouth>()
  for i, timed in line {
    var drawn = shapes[i].map(shape => drawing(singer, shape))
    if drawn[glide] == drawn[vowel] { drawn[glide] = '-' }
    if drawn[opening] == drawn[if drawn[glide] == '-' { vowel } else { glide }] {
      drawn[opening] = '-'
    }

    if drawn[ending] == drawn[vowel] { drawn[ending] = '-' }
    mouths.push(Mouth {
      drawn,
      closures: [opening, ending].filter(place => shapes[i][place] == 'M'),
      start: settings.frames_until(timed.start),
      end: settings.frames_until(timed.end),
      counts: [0, 0, 0, 0],
    })
  }

  for i in 0..mouths.size {
    if i > 0 and can_borrow(mouths[i], mouths[i - 1]) and mouths[i - 1].end == mouths[i].start {
      mouths[i - 1].end -= 1
      mouths[i].start -= 1
    }

    if i + 1 < mouths.size
        and can_borrow(mouths[i], mouths[i + 1])
        and mouths[i].end == mouths[i + 1].start {
      mouths[i].end += 1
      mouths[i + 1].start += 1
    }
  }

  mouths
}

fn can_borrow(mouth: Mouth, neighbor: Mouth) -> Bool { mouth.spare() < 0 and neighbor.spare() > 0 }

fn Mouth.deal_frames(edit self, hold: Int, lips_are_closed: Bool) {
  var left = @end - @start
  if @spare() < 0 {
    first_closure = @closures.first_items(1)
    wanted: List<Int> = if lips_are_closed { [vowel, ending] } else { first_closure + [vowel] }
    for place in wanted.first_items(left) { @counts[place] = 1 }
    return
  }

  // A frame each to the closures and the vowel, round after round.
  while @counts[vowel] < hold and left > @closures.size {
    for place in @closures + [vowel] { @counts[place] += 1 }
    left -= @closures.size + 1
  }

  for place in [glide, opening, ending] {
    is_minor = @drawn[place] != '-' and not @closures.has(place)
    if is_minor and @counts[vowel] == hold and left >= hold {
      @counts[place] = hold
      left -= hold
    }
  }

  @counts[vowel] += left
}

fn Mouth.is_simplified(self) -> Bool {
  any place in 0..4 { @drawn[place] != '-' and @counts[place] == 0 }
}

// A closure without a frame isn't lost if the lips are closed on the frame beside it.
fn Mouth.needs_checking(self, frames: [u8], closed: u8) -> Bool {
  @counts[vowel] == 0 or @closures.any(place => {
    @counts[place] == 0 and frames.get(if place == opening { @start - 1 } else { @end }) != closed
  })
}

// A singer's drawing on every frame, and the counts at the top of their review sheet.
pub data Expected { frames: List<u8>, syllables: Int, simplified: Int, to_check: Int }

pub fn expected(sample: Sample, singer: Singer, settings: Settings) -> Expected {
  var frames = List.filled(settings.frames_until(sample.length()), resting(singer))
  var all = sample.lines()
    .filter(line => line.singers.include(singer))
    .flat_map(line => mouths_for(line.syllables, singer, settings))
  closed = drawing(singer, 'M')
  for edit mouth in all {
    mouth.deal_frames(settings.hold, frames.get(mouth.start - 1) == closed)
    shown = [opening, glide, vowel, ending].flat_map(
      place => List.filled(mouth.counts[place], mouth.drawn[place])
    )
    for offset, letter in shown { frames[mouth.start + offset] = letter }
  }

  Expected {
    frames,
    syllables: all.size,
    simplified: all.count(mouth => mouth.is_simplified()),
    to_check: all.count(mouth => mouth.needs_checking(frames, closed)),
  }
}

pub fn Expected.cue_file(self, speed: Speed) -> Text {
  var file = "frame,seconds,shape\n"
  for frame, letter in @frames {
    milliseconds = (2000 * frame * speed.seconds + speed.frames) / (2 * speed.frames)
    file += "{frame},{milliseconds / 1000}.{(milliseconds % 1000).zero_pad(3)},{Char(letter)}\n"
  }

  file
}

pub fn Expected.summary(self) -> Text {
  sizes =
    "{@frames.size.with_noun("frame", "frames")}, {@syllables.with_noun("syllable", "syllables")}"
  "{sizes}, {@simplified} simplified, {@to_check} to check"
}
