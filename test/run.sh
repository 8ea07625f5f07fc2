#!/bin/sh
# Plays the built program, $PROGRAM. It runs in an empty folder.
set -eu

expect_text() {
  grep -qF -- "$2" "$1" || { echo "expected '$2' in $1, but got: $(tail -n 20 "$1")"; exit 1; }
}

# A whole term, played twice on one seed, comes out the same.
yes '' | head -n 110 > moves
"$PROGRAM" --seed 7 < moves > first
"$PROGRAM" --seed 7 < moves > second
cmp first second
expect_text first 'Your term is over'

# A line that isn't text is only a mistake.
printf '\377\000\033[2J\n' | "$PROGRAM" > out
expect_text out "I didn't follow that"

"$PROGRAM" --help > out
expect_text out usage

# A term of three centuries, with every kind of order and question in each year.
year='next 30
chalk left
lend ada olga
persuade vera zora hal
next 9
why
next 9
collisions
who ada
why 1
people
next'
yes "$year" | head -n 3600 | "$PROGRAM" --seed 9223372036854775807 --years 300 > long
expect_text long 'report for year 300'
expect_text long 'The end of your term'
if grep -q '.\{81\}' long; then echo 'a line is wider than 80 columns'; exit 1; fi

# At its end, go back two centuries, compare the tries, and return to the last report.
{ yes "$year" | head -n 3600; printf 'back 7200\nnext 40\ncompare 1\ntry 1\ntries\n'; } |
  "$PROGRAM" --seed 9223372036854775807 --years 300 > long
expect_text long 'You go back to week 1 of March, year 101.'
expect_text long 'Tries 2 and 1 have both played 3,632 weeks.'
expect_text long '  Week 3 of October, year 101: nothing'
expect_text long '* Try 1: the report for year 300;'
test "$(grep -c '^You had' long)" = 2
test "$(grep '^You had' long | uniq | wc -l)" -eq 1
if grep -q '.\{81\}' long; then echo 'a line is wider than 80 columns'; exit 1; fi

# Tries are unlimited.
yes 'next 2
back 2' | head -n 4000 > moves
echo tries >> moves
"$PROGRAM" --seed 11 < moves > out
expect_text out '  Try 2000: week 3 of March, year 1; 0 orders, 39 collisions'
expect_text out '* Try 2001: week 1 of March, year 1; 0 orders, 0 collisions'

# Go back two centuries and follow the first try, a year at a time, to the same last report.
{ yes "$year" | head -n 3600; echo 'back 7200'; yes 'follow 1' | head -n 201; echo tries; } |
  "$PROGRAM" --seed 9223372036854775807 --years 300 > long
expect_text long "Try 1's orders for week 3 of October, year 300:"
test "$(grep -c '^Try 1 has no more weeks to follow' long)" = 1
test "$(grep -c '^You had' long)" = 2
test "$(grep '^You had' long | uniq | wc -l)" -eq 1
test "$(sed -n 's/^. Try [12]: //p' long | uniq -d | wc -l)" -eq 1
if grep -q '.\{81\}' long; then echo 'a line is wider than 80 columns'; exit 1; fi
