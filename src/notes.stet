// A line's notes, and how long each is sung for.
import ./song { Syllable }
import ./timing { Time }

// Its last syllable lasts `until` the end of any holds, and of a gap that's sung through.
pub data Note { start: Time, end: Time, until: Time, line_number: Size } where start < end <= until

pub spec fn Note.has(self, syllable: Syllable) -> Bool { syllable.lies_within(@start, @until) }
