#!/bin/sh
# Runs the built program on a three-hour line, with a list of 40,000 words.
set -eu
example="$(dirname "$0")/../example"

# Each English word is split over two notes, and followed by a listed Korean word on two more.
awk 'BEGIN {
  print "line mina"
  for (word = 0; word < 40000; word++) {
    at = word * 0.28
    printf "%.2f %.2f W-\n%.2f %.2f %d\n", at, at + 0.07, at + 0.07, at + 0.14, word
    printf "%.2f %.2f 맛없\n%.2f %.2f 어\n", at + 0.14, at + 0.21, at + 0.21, at + 0.28
  }
}' > song.txt
awk 'BEGIN { for (word = 0; word < 40000; word++) print "w" word " = f오 베이" }' > words.txt
cat "$example/words.txt" >> words.txt

run() { "$PROGRAM" song.txt --mouths "$example/mouths.txt" --cast "$example/cast.txt" -o cues "$@"; }

# Without the list, one message names every word.
status=0
run 2> error.txt || status=$?
test "$status" -eq 1
test "$(wc -l < error.txt)" -eq 1
test "$(tr ',' '\n' < error.txt | grep -c '(line ')" -eq 40000
grep -q '`W39999` (line 159998)$' error.txt

run --words words.txt --rules "$example/rules.txt"
test "$(grep -c listed cues/mina.review.txt)" -eq 240000
test "$(grep -c '없  *덥 ' cues/mina.review.txt)" -eq 40000
