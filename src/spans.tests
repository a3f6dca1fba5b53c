import server/scenarios
import ./command { cues, sing, summary, with_tool }
import ./song_file

// Places a line at one frame a second, so that its times read as frames.
fn placed(notes: Str, needs: [Size]) -> Text {
  line = song_file.read("line a\n{notes}").lines[0]
  spans = place(line, needs, Rate { frames: 1, seconds: 1 })
  spans.map(span => "{span.start}-{span.end}").join(" ")
}

test "a syllable with enough frames keeps the nearest ones" {
  expect placed("0.4 2.5 마\n2.5 4.6 마\n7 9 마", [2, 2, 2]) == "0-3 3-5 7-9"
}

test "a short syllable borrows from the one before it, and then from the one after" {
  expect placed("0 5 아\n5 6 마\n6 9 아", [1, 2, 1]) == "0-4 4-6 6-9"
  expect placed("0 1 아\n1 2 마\n2 9 아", [1, 2, 1]) == "0-1 1-3 3-9"
}

test "a syllable that falls between two frames borrows no more than one from each side" {
  expect placed("0 5 아\n5 5.2 밤\n5.2 9 아", [1, 3, 1]) == "0-4 4-6 6-9"
}

test "a syllable with one frame borrows one from each side, for its two closures" with scenarios {
  with_tool(() => {
    expect sing("line mina\n0 1 아\n1 1.04 밤\n1.04 2 오\n")
      == summary("mina: 48 frames, 3 syllables, 0 simplified, 0 to check")
    expect cues() == "A:23 M:1 A:1 M:1 O:22"
  })
}

test "a neighbor with one frame to spare lends it only once" {
  expect placed("0 1 마\n1 3 아\n3 4 마", [2, 1, 2]) == "0-2 2-3 3-4"
}

test "nothing is borrowed from a pause, or from a syllable that needs its frames" {
  expect placed("0 4 아\n5 6 마\n6 8 마", [1, 2, 2]) == "0-4 5-6 6-8"
}

type Crowd = Int where 2 <= it <= 40
type Early = Int where 0 <= it <= 3_600_000_000
type Nudge = Int where -1 <= it <= 1

fn as_seconds(time: Int) -> Text { "{time / 1_000_000}.{(time % 1_000_000).zero_pad(6)}" }

// The note is as long as it takes for one syllable to start within a microsecond of the middle of a
// frame, where the least error changes the answer.
test "each exactly equal share of a note starts and ends on the nearest frames" (
  rate: Rate,
  start: Early,
  count: Crowd,
  chosen: u8,
  frames_later: u8,
  nudge: Nudge,
) {
  (frames, microseconds) = (i128(rate.frames), i128(rate.seconds) * 1_000_000)
  half_frames = 2 * (start * frames / microseconds + 1 + frames_later) + 1
  index = 1 + chosen % (count - 1)
  to_middle = half_frames * microseconds - 2 * frames * start
  length = Int(to_middle * count / (2 * frames * index)) + nudge

  note = "{as_seconds(start)} {as_seconds(start + length)} {"아".repeat(count)}"
  for i, syllable in song_file.read("line a\n{note}").lines[0].syllables {
    Span { start: first, end } = nearest(syllable, rate)
    for (shares, frame) in [(i, first), (i + 1, end)] {
      // A frame lasts `microseconds * count` of these units.
      error = frame * microseconds * count - (start * count + length * shares) * frames
      expect -microseconds * count < 2 * error <= microseconds * count
    }
  }
}
