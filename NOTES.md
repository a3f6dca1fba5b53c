# Notes

## Open questions
There are none.

## Rules that always hold
1. Every frame of the song has exactly one shape, and my character owns it.
2. Timing never drifts. Before any borrowing or moving, each syllable starts and ends on the frames
   nearest to its exact times, however late in the song it is.
3. A syllable never loses a lip closure or its main vowel to make room for one of its other
   consonants or its glide.
4. My singer's mouth rests whenever they aren't singing, whoever else is. Whatever the legato, it
   rests through someone else's line that lies wholly between one of their notes and the next.
5. An ending is carried only as my rules say, and never across a pause or into another line.
6. A mistake in my files is reported, and leaves the cue files that I had as they were.
7. Each listed word is sung just as I spelled it, apart from what my rules carry at its edges. No
   word is ever guessed or skipped.
8. Where an opening has moved, its glide or vowel starts on the frame where the syllable starts
   without `--anticipate`.

## Other rules
- Times go up to 24 hours and frame rates from 1 to 1,000, so that the arithmetic is exact.
- The whole cast's syllables and frames have to fit in memory at once. A cue file for 24 hours at
  1,000 frames a second takes about 2 GB of disk.
- A file that isn't UTF-8 counts as one that can't be read.
- Any of Unicode's line breaks ends a line of a file, including a CR by itself.
- A time or a rate is read to six places, and any more are ignored. A note's shares aren't cut to
  six places. A time that's halfway between two frames goes to the later one, and the song's length
  is rounded in the same way.
- 23.976, 23.98, 29.97, 47.952, 47.95, 59.94 and 119.88 mean television's exact rates, in 1,001ths,
  with or without trailing zeros.
- Text is read with its letters joined (Unicode's NFC), so a name that was saved as separate letters
  is written out joined, in file names and in cue files.
- Lines may be listed in any order, and different singers' lines may overlap. One singer's may not.
- A tie counts as a note, both for where a gap is and for where the line inside it ends.
- Punctuation, symbols and spaces in a lyric aren't sung, so endings are carried between words too.
  A symbol that stands for a word, such as &, is skipped without a remark. So is an invisible
  character, but a letter such as é is refused.
- Only the keyboard's `-` splits a word, and only an English one. Punctuation may come before the
  rest of the word on the next note, but a Korean syllable may not.
- Apostrophes that touch the letters at a split all belong to the word, so `I'-` and then `'m` is
  `I''m`, and `ba-` and then `‘by’` is `ba'by`. Like `dancin-`, `dancin'-` is a mistake if no English
  follows it.
- A Korean word matches across a tie, but not across an English word.
- A run of Latin letters, such as `th`, is one consonant. The rules file can't name one.
- Each pair of syllables gets at most one rule, which is chosen by the letters as they're written,
  or as the word list spells them.
- A character's `show` comes first, then a drawing of the same name, then each substitute in turn. A
  substitute's own substitutes aren't tried.
- If a character has nothing for a closure or a main vowel that they sing, that's a mistake. Any
  other shape is left out, and the review sheet says so.
- A glide or a consonant that would look just like the next shape toward the vowel takes no frames,
  unless it's a closure.
- A syllable with a single frame shows its closure, unless the lips were closed on the frame before.
  The frame after isn't looked at, so a one-frame 엄 in 엄마 loses its vowel, and the sheet marks it.
- An opening moves into the singer's own line before, if no frame lies between them.
- Frames aren't shared out again once openings have moved, so a dropped shape stays dropped.
- The mouth table only needs the letters that are sung, but it has to name a closure.
- A lip letter without a closure is reported after the table's other mistakes, but before a letter
  that the table lacks. If there are several, the message names the first in the file.
- A character's name has only letters, digits, - and _, fits in 244 bytes, isn't `all`, and differs
  from the others by more than case. A character with no lines still gets both files.
- Only the first mistake is reported. English words are looked up once the song's notes have all been
  read, and each unlisted one is named as it's first written.
- On the review sheet, "listed" comes before a syllable's other remarks. It doesn't show a letter
  that a Latin one replaced, so `f포` is shown as `f오`.
- Each file is replaced whole or not at all. They're saved in batches of up to 200 files or 64 MiB,
  and a batch is all written before any of it is put in place, so a disk that fills up leaves that
  batch's earlier files as they were. A failure in a later batch, or a kill or a disk error while
  files are being put in place, can leave some old and some new. Nothing in the folder says so.
- Other files in the folder are left alone, including those of a character who has left the cast.
- A run whose output would replace one of its input files saves nothing, and exits with 2.
- A folder in an output file's place, or a link that leads out of the output folder, exits with 3.
- Two runs that write to the same folder take turns.
