// A slow, plain version of the program, written from README.md and NOTES.md. It shares no code with
// the real one, and has to stay that way. A shape or a drawing is one letter, and a dash is none.
import ./samples { Sample, Singer, Timed, TimedLine, ticks }

pub const cast_text = """
  character a
  shapes . M N S K F A E I O U
  rest .
  character b
  shapes M A I O .
  rest .
  character c
  shapes o x w
  rest x
  show M = x
  show A I = o
  show O = w
  """

// What each of them draws for the shapes, given the example's substitutes.
const all_shapes = "-MNSKFAEIOU"

table drawings(singer: Singer) -> Str {
  :a => "-MNSKFAEIOU"
  :b => "-M-I--AIIOO"
  :c => "-x-o--oooww"
}

fn resting(singer: Singer) -> u8 {
  if singer is :c { 'x' } else { '.' }
}

fn drawing(singer: Singer, shape: u8) -> u8 {
  drawings(singer)[all_shapes.find(shape) else panic("it's a shape")]
}

// `shapes` has those of the new ending and the new opening.
pub table Rule | ending: Str | next: Str | outcome: Str | shapes: Str {
  m_moves      | "ㅁ"        | "ㅇ"      | "- ㅁ"       | "-M"
  lm_splits    | "ㄻ"        | "ㅇ"      | "ㄹ ㅁ"      | "NM"
  t_moves      | "ㅌ"        | "ㅇ"      | "- ㅌ"       | "-N"
  t_softens    | "ㅌ"        | "이"      | "- ㅊ"       | "-S"
  k_moves      | "ㄱ"        | "ㅇ"      | "- ㄱ"       | "-K"
  b_joins_h    | "ㅂ"        | "ㅎ"      | "- ㅍ"       | "-M"
  n_closes     | "ㄴ"        | "ㅁ"      | "ㅁ ㅁ"      | "MM"
  b_closes     | "ㅂ"        | "ㅇ"      | "ㅁ ㅇ"      | "M-"
}

pub table Speed | text: Str | frames: Int | seconds: Int | shown: Str {
  limited       | "8"       | 8           | 1            | "8"
  on_twos       | "12.5"    | 25          | 2            | "25/2"
  film          | "24"      | 24          | 1            | "24"
  video         | "30"      | 30          | 1            | "30"
  television    | "29.97"   | 30_000      | 1001         | "30000/1001"
}

pub type SmallHold = Int where 1 <= it <= 3
pub data Settings { left_out: List<Rule>, speed: Speed, hold: SmallHold }

fn Settings.rules(self) -> List<Rule> { Rule.all.filter(rule => not @left_out.has(rule)) }

pub fn Settings.rules_text(self) -> Text {
  @rules().map(rule => "{rule.ending} {rule.next} = {rule.outcome}\n").join("")
}

fn Settings.rule_between(self, first: Timed, next: Timed) -> Rule? {
  if first.end != next.start or next.is_inside_word { return none }
  if first.sound.ending is not none or next.sound.opening is not none { return none }
  rules = @rules().filter(rule => rule.ending == first.sound.lyric.ending)
  with_vowel = if next.sound.lyric is :ip { "이" } else { next.sound.lyric.text }
  rules.first_where(rule => rule.next == with_vowel)
    else rules.first_where(rule => rule.next == next.sound.lyric.opening)
}

// Counts the frames whose middles come no later than this time, which is in ticks.
fn Settings.frames_until(self, time: Int) -> Int {
  var count = 0
  period = i128(@speed.seconds) * 1_000_000 * ticks
  while (2 * count + 1) * period <= 2 * i128(time) * @speed.frames { count += 1 }
  count
}

// The places in a syllable.
const opening = 0
const glide = 1
const vowel = 2
const ending = 3

data Mouth {
  shapes: List<u8>,   // The table's shape for each place.
  drawn: List<u8>,    // The singer's drawing for it.
  counts: List<Int>,  // How many frames it gets.
  closures: List<Int>,
  start: Int,
  end: Int,
  lead: Int = 0,  // How many frames its opening has moved.
  has_stayed: Bool = false,
}

fn Mouth.spare(self) -> Int { @end - @start - 1 - @closures.size }

fn mouths_for(line: [Timed], singer: Singer, settings: Settings) -> List<Mouth> {
  var shapes = line.map(timed => timed.sound.shapes())
  for i in 1..line.size {
    rule = settings.rule_between(line[i - 1], line[i]) else continue
    shapes[i - 1][ending] = rule.shapes[0]
    shapes[i][opening] = rule.shapes[1]
  }

  var mouths = List<Mouth>()
  for i, timed in line {
    var drawn = shapes[i].map(shape => drawing(singer, shape))
    if drawn[glide] == drawn[vowel] { drawn[glide] = '-' }
    if drawn[opening] == drawn[if drawn[glide] == '-' { vowel } else { glide }] {
      drawn[opening] = '-'
    }

    if drawn[ending] == drawn[vowel] { drawn[ending] = '-' }
    mouths.push(Mouth {
      shapes: shapes[i],
      drawn,
      counts: [0, 0, 0, 0],
      closures: [opening, ending].filter(place => shapes[i][place] == 'M'),
      start: settings.frames_until(timed.start),
      end: settings.frames_until(timed.end),
    })
  }

  for i in 0..mouths.size {
    if i > 0 and can_borrow(mouths[i], mouths[i - 1]) and mouths[i - 1].end == mouths[i].start {
      mouths[i - 1].end -= 1
      mouths[i].start -= 1
    }

    if i + 1 < mouths.size
        and can_borrow(mouths[i], mouths[i + 1])
        and mouths[i].end == mouths[i + 1].start {
      mouths[i].end += 1
      mouths[i + 1].start += 1
    }
  }

  mouths
}

fn can_borrow(mouth: Mouth, neighbor: Mouth) -> Bool { mouth.spare() < 0 and neighbor.spare() > 0 }

fn Mouth.deal_frames(edit self, hold: Int, lips_are_closed: Bool) {
  var left = @end - @start
  if @spare() < 0 {
    first_closure = @closures.first_items(1)
    wanted: List<Int> = if lips_are_closed { [vowel, ending] } else { first_closure + [vowel] }
    for place in wanted.first_items(left) { @counts[place] = 1 }
    return
  }

  // A frame each to the closures and the vowel, round after round.
  while @counts[vowel] < hold and left > @closures.size {
    for place in @closures + [vowel] { @counts[place] += 1 }
    left -= @closures.size + 1
  }

  for place in [glide, opening, ending] {
    is_minor = @drawn[place] != '-' and not @closures.has(place)
    if is_minor and @counts[vowel] == hold and left >= hold {
      @counts[place] = hold
      left -= hold
    }
  }

  @counts[vowel] += left
}

fn Mouth.shown(self) -> List<u8> {
  [opening, glide, vowel, ending].flat_map(place => List.filled(@counts[place], @drawn[place]))
}

// Cuts the opening's length out of the vowel before, and pastes as much into the syllable's own.
fn Mouth.anticipate(edit self, edit before: Mouth, edit frames: List<u8>) {
  length = @counts[opening]
  if before.end != @start or before.counts[vowel] - length < 1 { return }
  for _ in 0..length {
    _ = frames.remove(before.start + before.counts[opening] + before.counts[glide])
    before.counts[vowel] -= 1
    before.end -= 1
    @start -= 1
    frames.insert(@start + length + @counts[glide], @drawn[vowel])
    @counts[vowel] += 1
  }

  @lead = length
}

// A remark on each drawing that got no frames. A closure isn't lost if the lips are closed on the
// frame beside it.
fn Mouth.cuts(self, frames: [u8], closed: u8) -> List<Text> {
  [opening, glide, vowel, ending].filter_map(place => {
    if @drawn[place] == '-' or @counts[place] > 0 { return none }
    if place == vowel { return "CHECK: no frame for the vowel" }
    if not @closures.has(place) { return "dropped {Char(@shapes[place])}" }
    if frames.get(if place == opening { @start - 1 } else { @end }) == closed {
      "closure shared with the frame beside it"
    } else {
      "CHECK: no frame for a closure"
    }
  })
}

fn Mouth.row(self, timed: Timed, own_start: Int, cuts: [Text]) -> Text {
  runs = @shown().chunks_by(letter => letter).map(run => "{Char(run[0])}:{run.size}")
  var remarks = copy cuts
  if @start + @lead == own_start - 1 { remarks.insert(0, "starts a frame early") }
  if @start + @lead == own_start + 1 { remarks.insert(0, "starts a frame late") }
  if timed.is_listed { remarks.insert(0, "listed") }
  if @has_stayed { remarks.push("opening on the beat") }
  letters = "{timed.written} {timed.sound.opening_text()} {timed.sound.ending_text()}"
  "{range_text(@start, @end)} {letters} {runs.join(" ")} {remarks.join("; ")}"
}

fn range_text(start: Int, end: Int) -> Text {
  if end == start { "none" } else if end == start + 1 { "{start}" } else { "{start}-{end - 1}" }
}

fn as_seconds(milliseconds: Int) -> Text {
  "{milliseconds / 1000}.{(milliseconds % 1000).zero_pad(3)}"
}

fn heading(line: TimedLine, settings: Settings) -> Text {
  times = [line.start(), line.end()].map(time => as_seconds((time + 500) / 1000)).join("-")
  first = settings.frames_until(line.start() * ticks)
  frames = range_text(first, settings.frames_until(line.end() * ticks))
  lyric = line.syllables.filter(timed => not timed.is_inside_word).map(timed => timed.written)
  singers = line.singers.text.replace(" ", " and ")
  "{times} s, frames {frames}, sung by {singers}: {lyric.join(" ")}"
}

fn substitutions(mouths: [Mouth], singer: Singer) -> List<Text> {
  all_shapes.bytes.sorted().filter_map(shape => {
    drawn = drawing(singer, shape)
    if drawn == shape or not mouths.any(mouth => mouth.shapes.has(shape)) { return none }
    "{Char(shape)} is {if drawn == '-' { "left out" } else { "shown as {Char(drawn)}" }}."
  })
}

// A singer's drawing on every frame, their summary, and their review sheet without its Hangul.
pub data Expected { frames: List<u8>, summary: Text, sheet: List<Text> }

pub fn expected(sample: Sample, singer: Singer, settings: Settings, anticipates: Bool) -> Expected {
  var frames = List.filled(settings.frames_until(sample.length() * ticks), resting(singer))
  lines = sample.listed().sorted_by(line => line.start())
  var mouths = lines.map(line => {
    if line.singers.include(singer) { mouths_for(line.syllables, singer, settings) } else { [] }
  })

  closed = drawing(singer, 'M')
  for edit line in mouths {
    for edit mouth in line {
      mouth.deal_frames(settings.hold, frames.get(mouth.start - 1) == closed)
      for offset, letter in mouth.shown() { frames[mouth.start + offset] = letter }
    }
  }

  var all = mouths.flat_map(line => line)
  if anticipates {
    for i in 1..all.size { all[i].anticipate(edit all[i - 1], edit frames) }
    for edit mouth in all { mouth.has_stayed = mouth.lead < mouth.counts[opening] }
  }

  summary = summary_of(frames.size, all.map(mouth => mouth.cuts(frames, closed)))
  rate = "Frames a second: {settings.speed.shown}. Hold: {settings.hold}."
  var sheet = ["Review sheet for {singer.name}", summary, rate] + substitutions(all, singer)
  var sung = 0
  for at, line in lines {
    sheet.push(heading(line, settings))
    if line.singers.include(singer) { sheet.push("frames written sung letters shapes remarks") }
    for i in 0..mouths[at].size {
      mouth = all[sung]
      sung += 1
      own_start = settings.frames_until(line.syllables[i].start)
      sheet.push(mouth.row(line.syllables[i], own_start, mouth.cuts(frames, closed)))
    }
  }

  Expected { frames, summary, sheet: without_hangul(sheet.join("\n")) }
}

// `cuts` has each syllable's remarks.
fn summary_of(frames: Int, cuts: [List<Text>]) -> Text {
  sizes = "{frames.with_noun("frame", "frames")}, {cuts.size.with_noun("syllable", "syllables")}"
  simplified = cuts.count(remarks => not remarks.is_empty())
  to_check = cuts.count(remarks => remarks.any(remark => remark.starts_with("CHECK")))
  "{sizes}, {simplified} simplified, {to_check} to check"
}

// A sheet's lines, with neither their Hangul nor their layout. review.tests checks those.
pub fn without_hangul(sheet: Str) -> List<Text> {
  sheet.lines()
    .filter(line => not line.is_blank())
    .map(line => line.words().filter(word => word.bytes.is_ascii()).join(" "))
}

pub fn Expected.cue_file(self, speed: Speed) -> Text {
  var file = "frame,seconds,shape\n"
  for frame, letter in @frames {
    milliseconds = (2000 * frame * speed.seconds + speed.frames) / (2 * speed.frames)
    file += "{frame},{as_seconds(milliseconds)},{Char(letter)}\n"
  }

  file
}
