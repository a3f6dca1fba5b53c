#!/bin/sh
# Runs the built program, $PROGRAM, on the example. It starts in an empty folder.
set -eu
example="$(dirname "$0")/../example"
umask 022

"$PROGRAM" "$example/song.txt" --mouths "$example/mouths.txt" --cast "$example/cast.txt" \
  --rules "$example/rules.txt" --words "$example/words.txt" --out cues > printed.txt

# It prints just what README.md shows.
sed -n 's/^    \(.* to check\)$/\1/p' "$example/../README.md" | diff - printed.txt

# Sixteen seconds at 24 frames a second, and a header.
for singer in mina joon bori; do
  test "$(wc -l < "cues/$singer.cues.csv")" -eq 385
  grep -qx "Review sheet for $singer" "cues/$singer.review.txt"
done

# The rest of the studio can read the files.
test "$(ls -l cues/mina.* | cut -c1-10 | sort -u)" = "-rw-r--r--"

# Mina closes her lips for 밤 while the others rest.
grep -qx '12,0.500,M' cues/mina.cues.csv
grep -qx '12,0.500,idle' cues/joon.cues.csv
grep -qx '12,0.500,shut' cues/bori.cues.csv

# She sings the English line, with an F for the f of "forever".
grep -q "sung by mina: Baby I'm in love forever$" cues/mina.review.txt
grep -qx '336,14.000,F' cues/mina.cues.csv

# The longest name that's accepted fits in a real file's name.
longest="$(printf '%0244d' 0)"
{ cat "$example/cast.txt"; printf 'character %s\nshapes M A I O\nrest M\n' "$longest"; } > cast.txt
"$PROGRAM" "$example/song.txt" --mouths "$example/mouths.txt" --cast cast.txt \
  --words "$example/words.txt" --out cues
test -s "cues/$longest.review.txt"
