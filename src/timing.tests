const film = Rate { frames: 24, seconds: 1 }
const television = Rate { frames: 30_000, seconds: 1001 }

expect read_time("0") == 0
expect read_time("62.5") == 62_500_000
expect read_time("1:02.5") == 62_500_000
expect read_time("0.33333333333333331") == 333_333
expect read_time("1440:00") == 86_400_000_000

test "what isn't a time is refused" {
  expect read_time(each("", "-1", "+1", "1.", ".5", "1.2.3", "1.5s", "1e3", "1,5")) is none
  expect read_time(each("1:60", "1:", ":5", "1:2:3", "0.1234567x")) is none
  expect read_time(each("86400.000001", "9223372036854775807", "9223372036854775807:00")) is none
}

expect read_rate("24") == film
expect read_rate("48/2") == film
expect read_rate("29.97") == television
expect read_rate("12.5") == Rate { frames: 25, seconds: 2 }

test "television's rates are exact, with or without trailing zeros" {
  (name, frames) = each(
    ("23.976", 24_000),
    ("23.98", 24_000),
    ("29.97", 30_000),
    ("47.952", 48_000),
    ("47.95", 48_000),
    ("59.94", 60_000),
    ("119.88", 120_000),
  )
  expect read_rate(name + each("", "0", "000")) == Rate { frames, seconds: 1001 }
}

expect read_rate("2997/100") == Rate { frames: 2997, seconds: 100 }

test "a rate that's written out to many places is accepted" {
  expect read_rate(each("29.97003", "23.976024", "59.94006", "33.333333")) is not none
}

type Millionths = Int where 1_000_000 <= it <= 1_000_000_000

test "every rate from 1 to 1,000 is read as it's written, or as television's" (
  written: Millionths,
) {
  rate = read_rate("{written / 1_000_000}.{(written % 1_000_000).zero_pad(6)}")
    else panic("it's in range")
  error = (rate.frames * 1_000_000 - written * rate.seconds).abs()
  expect error == 0 or (rate.seconds == 1001 and error < 5000 * rate.seconds)
  expect (rate.start_of(rate.frame_at_time(86_400 * second)) - 86_400 * second).abs()
    <= second / 2 + 1
}

test "what isn't a rate is refused" {
  expect read_rate(each("", "0", "0.5", "-24", "1001", "24/0", "0/0", "24/", "fast")) is none
}

expect film.frame_at_time(20_833) == 0
expect film.frame_at_time(20_834) == 1
expect Rate { frames: 25, seconds: 1 }.frame_at_time(20_000) == 1
expect television.frame_at_time(10_010 * second) == 300_000

expect seconds_text(film.start_of(1)) == "0.042"
expect seconds_text(television.start_of(300_000)) == "10010.000"
expect seconds_text(film.start_of(24 * 86_400 - 1)) == "86399.958"
