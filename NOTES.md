# Notes

## Open questions
SPEC.md is a brief, so these were decided without the owner.

- **Which file formats do the agency's tools need?** None is named. The inputs are plain text, the
  cue file is CSV with frames counted from 0, and the review sheet is plain text.
- **May a syllable leave its note's frames to save a closure or a vowel?** By one frame at each end,
  and only by taking it from a syllable beside it in the same line. So after `0 1 관`, the note
  `1 1.01 밤` gets one frame and loses its vowel, while 관 keeps all four of its shapes. The review
  sheet marks it. Borrowing more would save the vowel, but move the syllable further from its note.
- **Which wins a single frame, the closure or the vowel?** The closure, unless the lips were closed
  on the frame before. Otherwise a fast 마마마마 would never open the mouth. The frame after
  isn't looked at, so a one-frame 엄 in 엄마 loses its vowel, though 마 closes the lips anyway. The
  review sheet marks that too. The vowel could win there.
- **What does a `-` after a pause mean?** It's refused, since the mouth has to rest in the pause. It
  could instead rest there and then take up the vowel again.
- **What about English words in the lyrics?** They're refused, and have to be respelled in Hangul.
- **Do all the singers' files have to change at once?** They don't. A kill or a disk error while
  they're being put in place can leave some old and some new, until the command is run again. A new
  folder for each run would rule that out.
- **How long can a song be?** Times go up to 24 hours and frame rates from 1 to 1,000, so that the
  arithmetic is exact.

## Rules that always hold
1. Every frame of the song has exactly one shape, and my character owns it.
2. Timing never drifts: the last syllable is as close to its note as the first.
3. A syllable never loses a lip closure or its main vowel to make room for one of its other
   consonants or its glide.
4. My singer's mouth rests whenever they aren't singing, whoever else is.
5. An ending is carried only as my rules say, and never across a pause or into another line.
6. A mistake in my files is reported, and leaves the cue files that I had as they were.

## Other rules
- Any of Unicode's line breaks ends a line of a file, including a CR by itself.
- A time or a rate is read to six places, and any more are ignored. A time that's halfway between
  two frames goes to the later one, and the song's length is rounded in the same way.
- 23.976, 23.98, 29.97, 47.952, 47.95, 59.94 and 119.88 mean television's exact rates, in 1,001ths,
  with or without trailing zeros.
- Text is read with its letters joined (Unicode's NFC), so a name that was saved as separate letters
  is written out joined, in file names and in cue files.
- Lines may be listed in any order, and different singers' lines may overlap. One singer's may not.
- Punctuation, symbols and spaces in a lyric are ignored, so endings are carried between words too.
- Each pair of syllables gets at most one rule, which is chosen by the letters as they're written.
- A character's `show` comes first, then a drawing of the same name, then each substitute in turn. A
  substitute's own substitutes aren't tried.
- If a character has nothing for a closure or a main vowel that they sing, that's a mistake. Any
  other shape is left out, and the review sheet says so.
- A glide or a consonant that would look just like the next shape toward the vowel takes no frames,
  unless it's a closure.
- The mouth table only needs the letters that are sung, but it has to name a closure.
- A character's name has only letters, digits, - and _, fits in 244 bytes, isn't `all`, and differs
  from the others by more than case. A character with no lines still gets both files.
- Only the first mistake is reported.
- Each file is replaced whole or not at all. They're all written before any is put in place, up to
  200 files or 64 MiB at a time, so a disk that fills up leaves the earlier ones as they were.
- Other files in the folder are left alone, including those of a character who has left the cast.
- A run whose output would replace one of its input files saves nothing, and exits with 2.
- Two runs that write to the same folder take turns.
