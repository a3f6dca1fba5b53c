// Decides which gaps between a line's notes are pauses. The others are sung through.
import ./extents { Extents }
import ./timing { Time }

// `extents` has every line of the song, whoever sings it.
pub data Pauses { legato: Time, extents: Extents }

pub fn Pauses.include(self, from: Time, to: Time) -> Bool {
  to - from > @legato or @extents.any_between(from, to)
}
