# Notes

## Open questions
SPEC.md is a brief, so these were decided without the owner.

- **Which file formats do the agency's tools need?** None is named. The inputs are plain text, the
  cue file is CSV with frames counted from 0, and the review sheet is plain text.
- **May a syllable leave its note's frames to save a closure or a vowel?** By one frame at each end,
  and only by taking it from a syllable of the same line that it runs into.
- **Which wins a single frame, the closure or the vowel?** The closure, unless the lips were closed
  on the frame before. Otherwise a fast 마마마마 would never open the mouth.
- **What about English words in the lyrics?** They're refused, and have to be respelled in Hangul.
- **How long can a song be?** Times go up to 24 hours and frame rates from 1 to 1,000, so that the
  arithmetic is exact.

## Rules that always hold
1. Every frame of the song has exactly one shape, and my character owns it.
2. Timing never drifts: the last syllable is as close to its note as the first.
3. A syllable never loses a lip closure or its main vowel to make room for another shape.
4. My singer's mouth rests whenever they aren't singing, whoever else is.
5. An ending is carried only as my rules say, and never across a pause or into another line.
6. A mistake in my files is reported, and leaves the cue files that I had as they were.
