#!/bin/sh
# Runs the first example in README.md, and checks that it prints what's shown there.
set -eu
readme=$(dirname "$0")/../README.md

# The lines of the block that's marked as this kind.
block() { sed -n "/^\`\`\`$1\$/,/^\`\`\`\$/p" "$readme" | sed '1d; $d'; }

# The program is already built, so it's put where `stet build` would leave it.
mkdir tmp
ln -s "$PROGRAM" tmp/main
block sh | grep -vx 'stet build' | sh -e > printed
block text | diff - printed
test "$(tail -n 1 tmp/daisy.svg)" = '</svg>'
