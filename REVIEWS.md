# Reviews

## 2027-01-09, second review, of 1934a0b
No new bug. The first review's bug, below, is still there, and it also affects English words and
shows at 60 fps. Unless it says otherwise, each input here uses example/mouths.txt and
example/cast.txt, and starts with `line mina`. The cues are mina's.

### For the owner to decide
Each of these follows from README.md or NOTES.md, or is a usual way for a command to behave, so none
counts as a bug. But each could hurt.

1. **A second `--words` or `--rules` silently replaces the first.** With example/rules.txt and
   `--words example/words.txt`, `0 1 맛없어` is `M:2 A:6 N:2 EO:4 M:2 S:2 EO:6`. Add `--words` with a
   list that has only `baby`, and the `N` becomes `S`, with no message. An English word from the
   first list would be reported, but a Korean one isn't.
2. **Legato keeps a mouth open through someone else's line**, where SPEC.md has it rest. Give mina
   `0 1 아` and `3 4 오`, and then write `line joon`, `1 3 바보` and `legato 2`. Mina's cues are
   `A:72 O:24`. The setting is for the whole song, even when it's written under one line. At the
   default, this lasts 0.1 s at most.
3. **A mistyped shape can lose lip closures with nothing to check.** Write `opening ㅁ ㅂ ㅃ ㅍ = m` in
   the table, leaving `closure M` and the endings. `0 1 파` is then `A:24`, and the summary says
   "0 simplified, 0 to check". The only sign is "m is left out." at the top of the sheet.
4. **A backward apostrophe at a split can make another word.** Editors often curl a leading ' into ‘.
   With both `we'll` and `well` listed, `0 1 we-` and `1 2 ‘ll` are sung as `well`, with no message.
   If only `we'll` is listed, the message asks for `well`.
5. **A short syllable can't borrow from the singer's own line before**, though an opening can move
   into it. `0 1 아`, `1 1.04 바` and `2 3 아` give 바 `M:1 A:1`. With another `line mina` before 바, it
   gets only `M:1`. The sheet marks it.
6. **A save that's cut short can leave files from two runs.** One of 240 runs that were sent a signal
   left some old and some new, and nothing in the folder says so. So did a write that failed on the
   last of 154 characters: 100 had new cues and 54 old. That run exited with 3.

### What was tried
The first review's model had only Korean songs and compared only cue files, and it didn't try a kill.

- 5,000 random songs against a separate model with exact fractions, comparing the cue files, every
  row of the review sheets, and the summaries. Each had its own table, two possible closures,
  substitutes, three characters with `show`, carry rules, and a word list with Korean words and Latin
  letters. They had split words, apostrophes, holds, gaps at the legato's edge, and overlapping lines
  out of order, at six rates and three holds, half of them with `--anticipate`. 32 differed, all by
  the first review's bug: none did once the model cut a note's shares to whole microseconds.
- Lookalike apostrophes and hyphens, invisible characters inside words, splits that run into Korean
  or into another line, lyrics that look like notes or keywords, and typos in the table and the cast.
- Each of the table, the cast, the rules and the list doubled, or replaced by the program's output.
- SIGKILL, SIGINT, SIGTERM and SIGHUP at random moments, 60 times each. No file was ever partial, and
  the next run cleared away the hidden temporary files.
- A limit on file size or on open files, a full or closed standard output, and existing files with
  other modes or a hard link. Paths with links, `..`, Hangul or invalid bytes, and options in other
  orders and forms.
- 24 hours at 1,000 fps (11 s, for a 1.8 GB cue file), 100 singers who each sing 50,000 syllables
  (13 s and 2.3 GB of memory), 100,000 English words on one note, 80,000 holds, and 5,000 drawings.

## 2027-01-09, of 9e2d267
One bug, which is small. Every input below uses example/mouths.txt and example/cast.txt, and starts
with `line mina`. The cues are mina's.

### Bug: three syllables on one note can get unequal frames, and one can lose its vowel
Input: the note `0.25 0.45 바보야`, with `--fps 30`.

- **Right:** `rest:8 M:1 A:1 M:1 O:1 A:2`, with nothing to check. README.md says that the syllables
  share the note equally, so they start at frames 7.5, 9.5 and 11.5, and the last ends at 13.5.
  NOTES.md says that a time halfway between two frames goes to the later one. So each has two
  frames, as it does when the same note is written as `0.2 0.4`.
- **Seen:** `rest:8 M:2 O:1 A:3`. The syllables get one, two and three frames, and 바 has "CHECK: no
  frame for the vowel". `--anticipate` doesn't help.

More of the same:

| Note | `--fps` | Right | Seen |
|-|-|-|-|
| `0.25 0.35 아이오` | 30 | `rest:8 A:1 I:1 O:1` | `rest:8 I:1 O:2`, so 아 isn't shown at all |
| `0.0625 0.3125 바보야` | 24 | `rest:2 M:1 A:1 M:1 O:1 A:2` | `rest:2 M:2 O:1 A:3` |
| `0 0.25 아이오` | 30 | `A:3 I:2 O:3` | `A:2 I:3 O:3`, with no remark |

### For the owner to decide
README.md or NOTES.md names each of these, so none counts as a bug, but each could hurt.

1. **`--anticipate` can lose a lip closure.** Take `0 1 아`, `1 1.04 마`, `1.04 1.08 마` and
   `1.08 1.12 마`. Without the option they end `M:1 A:1 M:1 A:1`, and the last 마 shares a closure.
   With it they end `M:1 A:1 M:1 A:2`, and the last 마 is marked `CHECK` for its closure.
2. **`--anticipate` can leave a vowel shorter than the consonants beside it.** `0 0.21 안` and
   `0.21 1 가` go from `A:3 N:2 K:2 A:17` to `A:1 N:2 K:2 A:19`. The sheet has no remark on it, though
   SPEC.md keeps main vowels ahead of other shapes.
3. **With `--anticipate`, the first vowel after every rest is still late.** `0.5 1 밤` and `1.5 2 바`
   both keep their openings on the beat. The sheet says so.
4. **A `#` in a lyric drops the rest of its note without a word.** `0 1 너는 #1 팬` is sung as 너는.
   A symbol that stands for a word is skipped too, as in `0 1 너 & 나`.
5. **A one-frame 엄 in 엄마 loses its vowel**, though 마 closes the lips on the next frame.
   `0.5 0.54 엄` and `0.54 0.62 마` give `M:2 A:1`, where `EO:1 M:1 A:1` would fit. The sheet marks it.

### What was tried
- 1,500 random Korean songs against a separate model with exact fractions, at six rates and three
  holds, half of them with `--anticipate`. The cue files differed in 46, all at 30 fps, and all by
  the bug above.
- Openings at the edges of lines and rests, notes shorter than a frame, the largest hold, emoji,
  odd apostrophes and times, and shape names with commas and quotes.
- Files that were cut short, doubled, piped in, in UTF-16 or CP949, or in separate letters with CRLF,
  and the program's own output as a song.
- An output folder reached through a link, a link or a folder in a cue file's place (refused, with
  nothing changed), output over an input, and six runs at once. A kill while saving wasn't tried.
- 200,000 lines, 200,000 syllables on one note, 300 singers, about 40,000 listed words with one
  first block, 80,000 unlisted words, and 24 hours at 60 fps. None took more than 3 seconds.
