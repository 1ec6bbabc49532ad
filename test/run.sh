#!/bin/sh
# Tests the output and exit codes of the built program, $PROGRAM. It runs in an empty folder.
set -eu
examples=$(dirname "$0")/../examples

# Runs a command, saves what it prints in the files out and err, and checks its exit code.
expect_exit() {
  expected_code=$1
  shift
  code=0
  "$@" > out 2> err || code=$?
  if [ "$code" != "$expected_code" ]; then
    echo "$*: expected exit code $expected_code, but got $code: $(cat err)"
    exit 1
  fi
}

expect_text() {
  grep -qF -- "$2" "$1" || { echo "expected '$2' in $1, but got: $(cat "$1")"; exit 1; }
}

# The printed checklist and the flat view have the same beads, in the same order.
expect_exit 0 "$PROGRAM" "$examples/forget-me-nots.txt" --around 6 --wrist 16cm --out sheet.svg
expect_text out '14 repeats of 51 beads'
awk '
  /^String this/ { repeats = $3 }
  /^  \[ \]/ { for (i = 0; i < $3; i++) once = once $4 "\n" }
  END { for (i = 0; i < repeats; i++) printf "%s", once }
' out > strung
sed -n "/<g id='flat'>/,/^<\/g>/s/.*#bead\([0-9]*\).*/\1/p" sheet.svg |
  sed 's/0/midnight/; s/1/sky/; s/2/leaf/; s/3/yellow/' > pictured
test "$(wc -l < pictured)" -eq 714
diff strung pictured

expect_exit 0 "$PROGRAM" "$examples/hearts.txt" -a 10 -w 6.5in --bead 2.4mm -o sheet.svg
expect_text out '0 of 58 painted beads changed'

expect_exit 1 "$PROGRAM" "$examples/hearts.txt" -a 10 -w 16cm --tolerance 0mm
expect_text err 'allow more --tolerance'

expect_exit 2 "$PROGRAM" missing -a 6 -w 16cm
expect_text err 'no such file or folder'

expect_exit 0 "$PROGRAM" --help
expect_text out usage
expect_text out '--repaint PAIRS'
