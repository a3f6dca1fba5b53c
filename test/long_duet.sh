#!/bin/sh
# Runs the built program on a three-hour line, with one of 27,000 other lines in each of its gaps.
set -eu
example="$(dirname "$0")/../example"

# At 30 frames a second, each of Mina's syllables starts halfway through a frame. Joon's lines are
# listed backward.
awk 'BEGIN {
  print "legato 1\nline mina"
  for (bar = 0; bar < 27000; bar++) printf "%.2f %.2f 마마마\n", bar * 0.4 + 0.05, bar * 0.4 + 0.25
  for (bar = 26999; bar >= 0; bar--) {
    printf "line joon\n%.2f %.2f 오\n", bar * 0.4 + 0.25, bar * 0.4 + 0.45
  }
}' > song.txt

"$PROGRAM" song.txt --mouths "$example/mouths.txt" --cast "$example/cast.txt" --fps 30 --out cues

# Each of her syllables has two frames, and she rests through each of his lines, to the very last.
awk -F, '
  NR == 1 { next }
  { beat = ($1 + 10) % 12 }
  $3 != (beat >= 6 ? "rest" : beat % 2 ? "A" : "M") { print "row " NR " is " $0; exit 1 }
  END { if (NR - 1 != 324002) { print NR " rows"; exit 1 } }
' cues/mina.cues.csv
