#!/bin/sh
# Runs the built program on a three-hour concert, with and without --anticipate.
set -eu
example="$(dirname "$0")/../example"

# Each line has five notes. Mina sings two lines in a row, and then Joon sings one.
awk 'BEGIN {
  for (note = 0; note < 39990; note++) {
    if (note % 5 == 0) print (note % 15 == 10 ? "line joon" : "line mina")
    printf "%.2f %.2f 마\n", note * 0.27, (note + 1) * 0.27
  }
}' > song.txt

run() { "$PROGRAM" song.txt --mouths "$example/mouths.txt" --cast "$example/cast.txt" --fps 29.97 "$@"; }
run --out plain
run --out early --anticipate

# Mina rests on the same frames. Her vowel opens where her lips used to close, except after a rest.
paste -d, plain/mina.cues.csv early/mina.cues.csv | awk -F, '
  BEGIN { plain = "rest" }
  NR == 1 { next }
  $1 != $4 || ($3 == "rest") != ($6 == "rest") { wrong++ }
  $3 == "M" && plain == "rest" && $6 == "M" { stayed++ }
  $3 == "M" && plain == "A" && $6 == "A" && early == "M" { moved++ }
  { plain = $3; early = $6 }
  END {
    if (wrong || stayed != 2666 || moved != 9 * 2666) {
      print wrong + 0 " wrong, " stayed " stayed, " moved " moved"
      exit 1
    }
  }
'

test "$(grep -c 'opening on the beat$' early/mina.review.txt)" -eq 2666
