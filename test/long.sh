#!/bin/sh
# Runs the built program on a three-hour concert at 29.97 frames a second, and checks for drift.
set -eu
example="$(dirname "$0")/../example"

# Each note lasts 0.27 s, which isn't a whole number of frames. The singers swap every ten notes.
awk 'BEGIN {
  for (note = 0; note < 40000; note++) {
    if (note % 10 == 0) print (note % 20 == 0 ? "line mina" : "line joon")
    printf "%.2f %.2f 마\n", note * 0.27, (note + 1) * 0.27
  }
}' > song.txt

"$PROGRAM" song.txt --mouths "$example/mouths.txt" --cast "$example/cast.txt" --fps 29.97 --out cues

# Mina's lips close within half a frame of each of her 20,000 notes, to the very last.
awk -F, '
  NR > 1 && $3 == "M" && previous != "M" {
    note = int(sung / 10) * 20 + sung % 10
    error = $1 - note * 0.27 * 30000 / 1001
    if (error > 0.501 || error < -0.501) { print "note " note " is at frame " $1; exit 1 }
    sung++
  }
  { previous = $3 }
  END { if (sung != 20000 || NR - 1 != 323676) { print sung " notes, " NR " rows"; exit 1 } }
' cues/mina.cues.csv

# Every row's time is within half a millisecond of its frame.
awk -F, 'NR > 1 {
  error = $2 - (NR - 2) * 1001 / 30000
  if ($1 != NR - 2 || error > 0.000501 || error < -0.000501) { print "row " NR " is " $0; exit 1 }
}' cues/mina.cues.csv

test "$(cut -d, -f3 cues/bori.cues.csv | sort -u | tr '\n' ' ')" = "shape shut "
