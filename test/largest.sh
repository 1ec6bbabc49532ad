#!/bin/sh
# Runs a motif of 10,000 beads in 26 colors, the longest rope that the options allow, and a
# large set.
set -eu

awk 'BEGIN {
  for (i = 0; i < 26; i++) printf "%c = #%06x\n", 97 + i, i * 600000
  for (row = 0; row < 100; row++) {
    line = row % 2 ? " " : ""
    for (i = 0; i < 100; i++) line = line sprintf("%c ", 97 + int(rand() * 26))
    print line
  }
}' > large.txt
"$PROGRAM" large.txt -a 100 -w 16cm --changes 0 -o sheet.svg > out
grep -q '0 of 10,000 painted beads changed' out

# The most pairs that there can be: each color but the background becomes the one before it.
pairs=$(awk 'BEGIN { for (i = 1; i < 26; i++) printf "%s%c=%c", (i > 1 ? "," : ""), 97 + i, 96 + i }')
"$PROGRAM" large.txt -a 100 -w 16cm --changes 0 --repaint "$pairs" -o sheet.svg > out
test "$(grep -c 'repainted from' out)" = 25
repainted=$(awk '/repainted from/ { total += $1 } END { print total }' out)
test "$repainted" -eq "$(tail -n 100 large.txt | tr -cd 'b-z' | wc -c)"

printf 'w = white\nr = red\nw w r\n' > small.txt
"$PROGRAM" small.txt -a 100 -w 100cm --ease 100cm --tolerance 100cm --bead 1mm \
  --round-height 0.5mm --sequence 3 --repeats 207000 -o sheet.svg > out
grep -q '621,000 in all' out
test "$(tail -n 1 sheet.svg)" = '</svg>'
rm sheet.svg

# Eight wrists and 5,000 beads, which no one sequence suits until it's given a remedy.
head -n 76 large.txt > set.txt
wrists=14cm,15cm,16cm,17cm,18cm,19cm,20cm,21cm
code=0
"$PROGRAM" set.txt -a 100 -w $wrists 2> err || code=$?
test "$code" = 1
changes=$(sed -n 's/.*no one sequence suits every wrist.* --changes //p' err)
"$PROGRAM" set.txt -a 100 -w $wrists --changes "$changes" -o sheet.svg > out
grep -q "$changes of 5,000 painted beads changed" out
grep -q 'Beads for the set' sheet.svg
rm sheet.svg
