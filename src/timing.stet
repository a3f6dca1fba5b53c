// Times in a song, and the frames that they fall on.
//
// Two kinds of time are exact, so that rounding to a frame is the only rounding that's ever seen:
// - A `Time` is one that's written in the song, such as a note's start or a line's end. It's read
//   to six places, so it's a whole number of microseconds.
// - An `Instant` is a syllable's start or end. Three syllables on a note start between two
//   microseconds, and rounding that first could put one on the wrong frame.
//
// Rates are exact too, and a frame is always worked out from the start of the song, never from the
// note before. So there's no error to build up.

pub const second = 1_000_000
const max_seconds = 24 * 60 * 60
const max_frames_per_second = 1000

// Microseconds since the start of the song.
pub type Time = Int where 0 <= it <= max_seconds * second

// A time that's only for printing. It may have been rounded down, as a frame's start is, so no
// frame is ever worked out from one.
pub type Microseconds = Size

// Whole microseconds, and a fraction of one more. The fraction is in its lowest terms, so `==`
// tells whether two instants are the same.
pub type Instant { whole: Time, numerator: Size, denominator: Size }
  where numerator < denominator, numerator.gcd(denominator) == 1

pub fn Instant.of(time: Time) -> Instant {
  claim result.is_at(time, 1)

  Instant { whole: time, numerator: 0, denominator: 1 }
}

// Returns the instant that's `part / parts` of the way from one time to another.
pub fn Instant.between(from: Time, to: Time, part: Size, parts: Size) -> Instant {
  require from <= to, part <= parts, parts > 0
  claim result.is_at(from * parts + (to - from) * part, parts)

  elapsed = i128(to - from) * part
  left_over = Size(elapsed % parts)
  common = left_over.gcd(parts)
  Instant {
    whole: Time(from + elapsed / parts),
    numerator: left_over / common,
    denominator: parts / common,
  }
}

// Whether this is exactly `microseconds / divisor` microseconds into the song.
pub spec fn Instant.is_at(self, microseconds: Int, divisor: Int) -> Bool {
  opaque

  @scaled() * divisor == microseconds * @denominator
}

// The time in microseconds, multiplied by the denominator.
spec fn Instant.scaled(self) -> Int { @whole * @denominator + @numerator }

pub fn Instant.is_at_or_before(self, other: Instant) -> Bool {
  claim result == (@scaled() * other.denominator <= other.scaled() * @denominator)

  if @whole != other.whole { return @whole < other.whole }
  i128(@numerator) * other.denominator <= i128(other.numerator) * @denominator
}

// Frame 0 starts with the song.
pub type Frame = Int where 0 <= it <= max_seconds * max_frames_per_second

// This is enough for any rate that's written to six places.
type RateTerm = Int where 1 <= it <= max_frames_per_second * 1_000_000

// So many frames in so many seconds, such as 30,000 in 1,001.
pub data Rate { frames: RateTerm, seconds: RateTerm }
  where seconds <= frames <= seconds * max_frames_per_second

// Reads a number such as 12.5 as millionths. Any places after the sixth are ignored.
fn read_millionths(text: Str) -> Int? {
  (whole, point) = text.cut('.')
  places = point else "0"
  if places.is_empty() or not places.bytes.all(byte => byte.is_digit()) { return none }
  fraction = try places.first_bytes(6).pad_end(6, '0').parse_digits(10)
  millionths = try Int.of(try whole.parse_digits(10))?.checked_mul(1_000_000)
  millionths.checked_add(try Int.of(fraction))
}

// Reads seconds, as in 62.5, or minutes and seconds, as in 1:02.5.
pub fn read_time(text: Str) -> Time? {
  (minutes, some(seconds)) = text.cut(':') else return Time.of(try read_millionths(text))
  within_minute = try read_millionths(seconds)
  if within_minute >= 60 * second { return none }
  Time.of(i128(try minutes.parse_digits(10)) * 60 * second + within_minute)
}

pub fn nearest_millisecond(microseconds: Microseconds) -> Size {
  claim -500 < result * 1000 - microseconds <= 500

  (microseconds + 500) / 1000
}

// Returns the time in seconds, to the nearest thousandth.
pub fn seconds_text(microseconds: Microseconds) -> Text {
  milliseconds = nearest_millisecond(microseconds)
  "{milliseconds / 1000}.{(milliseconds % 1000).zero_pad(3)}"
}

// Television's rates go by rounded names. Taken at its word, 29.97 would drift from the picture.
// This gives their frames in 1,001 seconds.
table television_frames(millionths: Int) -> Int? {
  23_976_000 or 23_980_000 => 24_000
  29_970_000               => 30_000
  47_952_000 or 47_950_000 => 48_000
  59_940_000               => 60_000
  119_880_000              => 120_000
  else                     => none
}

// Reads a rate such as 24, 12.5 or 30000/1001.
pub fn read_rate(text: Str) -> Rate? {
  if text.cut('/') is (frames, some(seconds)) {
    return rate_of(try frames.to_int(), try seconds.to_int())
  }

  millionths = try read_millionths(text)
  if television_frames(millionths) is some(frames) { return rate_of(frames, 1001) }
  rate_of(millionths, 1_000_000)
}

fn rate_of(all_frames: Int, all_seconds: Int) -> Rate? {
  if all_frames < 1 or all_seconds < 1 { return none }
  common = all_frames.gcd(all_seconds)
  frames = try RateTerm.of(all_frames / common)
  seconds = try RateTerm.of(all_seconds / common)
  if seconds <= frames <= seconds * max_frames_per_second { Rate { frames, seconds } } else { none }
}

pub Rate is Shown {
  fn text(self) -> Text {
    if @seconds == 1 { "{@frames}" } else { "{@frames}/{@seconds}" }
  }
}

pub Rate is FromText {
  misfit = "must be from 1 to 1,000 frames a second, such as 24, 29.97 or 30000/1001"

  fn read(text: Str) -> Rate? { read_rate(text) }
}

// Returns the frame whose start is nearest to `instant`. Halfway goes to the later one.
pub fn Rate.frame_at_instant(self, instant: Instant) -> Frame {
  claim is_nearest(result, instant, self)

  time = i128(instant.whole) * instant.denominator + instant.numerator
  period = i128(@seconds) * second * instant.denominator
  Frame((2 * time * @frames + period) / (2 * period))
}

pub fn Rate.frame_at_time(self, time: Time) -> Frame {
  claim is_nearest(result, Instant.of(time), self)

  @frame_at_instant(Instant.of(time))
}

// Whether the frame starts no more than half a frame after the instant, and less than half a frame
// before it.
pub spec fn is_nearest(frame: Int, instant: Instant, rate: Rate) -> Bool {
  opaque

  period = rate.seconds * second * instant.denominator
  (2 * frame - 1) * period <= 2 * instant.scaled() * rate.frames < (2 * frame + 1) * period
}

// Returns when a frame starts, rounded down.
pub fn Rate.start_of(self, frame: Frame) -> Microseconds {
  claim is_start_of(frame, result, self)

  Microseconds(i128(frame) * @seconds * second / @frames)
}

// Whether the frame starts within this microsecond.
pub spec fn is_start_of(frame: Int, microseconds: Int, rate: Rate) -> Bool {
  microseconds * rate.frames <= frame * rate.seconds * 1_000_000 < (microseconds + 1) * rate.frames
}

pub proof fn frames_keep_their_order(rate: Rate, earlier: Instant, later: Instant) {
  require earlier.is_at_or_before(later)
  claim rate.frame_at_instant(earlier) <= rate.frame_at_instant(later)
}
