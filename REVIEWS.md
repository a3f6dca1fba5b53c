# Reviews

## 2027-01-09, of 9e2d267
One bug, which is small. Every input below uses example/mouths.txt and example/cast.txt, and starts
with `line mina`. The cues are mina's.

### Bug: three syllables on one note can get unequal frames, and one can lose its vowel
Input: the note `0.25 0.45 바보야`, with `--fps 30`.

- **Right:** `rest:8 M:1 A:1 M:1 O:1 A:2`, with nothing to check. README.md says that the syllables
  share the note equally, so they start at frames 7.5, 9.5 and 11.5, and the last ends at 13.5.
  NOTES.md says that a time halfway between two frames goes to the later one. So each has two
  frames, as it does when the same note is written as `0.2 0.4`.
- **Seen:** `rest:8 M:2 O:1 A:3`. The syllables get one, two and three frames, and 바 has "CHECK: no
  frame for the vowel". `--anticipate` doesn't help.

More of the same:

| Note | `--fps` | Right | Seen |
|-|-|-|-|
| `0.25 0.35 아이오` | 30 | `rest:8 A:1 I:1 O:1` | `rest:8 I:1 O:2`, so 아 isn't shown at all |
| `0.0625 0.3125 바보야` | 24 | `rest:2 M:1 A:1 M:1 O:1 A:2` | `rest:2 M:2 O:1 A:3` |
| `0 0.25 아이오` | 30 | `A:3 I:2 O:3` | `A:2 I:3 O:3`, with no remark |

### For the owner to decide
README.md or NOTES.md names each of these, so none counts as a bug, but each could hurt.

1. **`--anticipate` can lose a lip closure.** Take `0 1 아`, `1 1.04 마`, `1.04 1.08 마` and
   `1.08 1.12 마`. Without the option they end `M:1 A:1 M:1 A:1`, and the last 마 shares a closure.
   With it they end `M:1 A:1 M:1 A:2`, and the last 마 is marked `CHECK` for its closure.
2. **`--anticipate` can leave a vowel shorter than the consonants beside it.** `0 0.21 안` and
   `0.21 1 가` go from `A:3 N:2 K:2 A:17` to `A:1 N:2 K:2 A:19`. The sheet has no remark on it, though
   SPEC.md keeps main vowels ahead of other shapes.
3. **With `--anticipate`, the first vowel after every rest is still late.** `0.5 1 밤` and `1.5 2 바`
   both keep their openings on the beat. The sheet says so.
4. **A `#` in a lyric drops the rest of its note without a word.** `0 1 너는 #1 팬` is sung as 너는.
   A symbol that stands for a word is skipped too, as in `0 1 너 & 나`.
5. **A one-frame 엄 in 엄마 loses its vowel**, though 마 closes the lips on the next frame.
   `0.5 0.54 엄` and `0.54 0.62 마` give `M:2 A:1`, where `EO:1 M:1 A:1` would fit. The sheet marks it.

### What was tried
- 1,500 random Korean songs against a separate model with exact fractions, at six rates and three
  holds, half of them with `--anticipate`. The cue files differed in 46, all at 30 fps, and all by
  the bug above.
- Openings at the edges of lines and rests, notes shorter than a frame, the largest hold, emoji,
  odd apostrophes and times, and shape names with commas and quotes.
- Files that were cut short, doubled, piped in, in UTF-16 or CP949, or in separate letters with CRLF,
  and the program's own output as a song.
- An output folder reached through a link, a link or a folder in a cue file's place (refused, with
  nothing changed), output over an input, and six runs at once. A kill while saving wasn't tried.
- 200,000 lines, 200,000 syllables on one note, 300 singers, about 40,000 listed words with one
  first block, 80,000 unlisted words, and 24 hours at 60 fps. None took more than 3 seconds.
