#!/bin/sh
# Runs a motif of 10,000 beads in 26 colors, and then the longest rope that the options allow.
set -eu

awk 'BEGIN {
  for (i = 0; i < 26; i++) printf "%c = #%06x\n", 97 + i, i * 600000
  for (row = 0; row < 100; row++) {
    line = row % 2 ? " " : ""
    for (i = 0; i < 100; i++) line = line sprintf("%c ", 97 + int(rand() * 26))
    print line
  }
}' > large.txt
"$PROGRAM" large.txt -a 100 -w 16cm --changes 0 -o sheet.svg > out
grep -q '0 of 10,000 painted beads changed' out

printf 'w = white\nr = red\nw w r\n' > small.txt
"$PROGRAM" small.txt -a 100 -w 100cm --ease 100cm --tolerance 100cm --bead 1mm \
  --round-height 0.5mm --sequence 3 --repeats 207000 -o sheet.svg > out
grep -q '621,000 in all' out
test "$(tail -n 1 sheet.svg)" = '</svg>'
rm sheet.svg
