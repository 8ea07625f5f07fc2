#!/bin/sh
# Plays the built program, $PROGRAM. It runs in an empty folder.
set -eu

expect_text() {
  grep -qF -- "$2" "$1" || { echo "expected '$2' in $1, but got: $(tail -n 20 "$1")"; exit 1; }
}

# A whole term, played twice on one seed, comes out the same.
yes '' | head -n 110 > moves
"$PROGRAM" --seed 7 < moves > first
"$PROGRAM" --seed 7 < moves > second
cmp first second
expect_text first 'Your term is over'

# A line that isn't text is only a mistake.
printf '\377\000\033[2J\n' | "$PROGRAM" > out
expect_text out "I didn't follow that"

"$PROGRAM" --help > out
expect_text out usage
