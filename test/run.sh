#!/bin/sh
# Takes the sample bridge through the built program, $PROGRAM, in an empty folder.
set -e
example=$(dirname "$0")/../example

"$PROGRAM" bridge --date 2020-05-04 < "$example/notes.txt" > out

printf 'span 2\nrollup\nforecast\n' | "$PROGRAM" bridge --owner "$example/owner.txt" > out
grep -qF '410 m2: good 250, fair 120, poor 35, severe 5 (from 2020-05-04)' out
grep -qF 'Whole bridge: health index 91.8' out
grep -qF 'Span 2: 12 concrete-deck falls below the repair trigger of 70.0 in 2027' out

printf 'years 10\nplan 3000\n' | "$PROGRAM" bridge --date 2020-05-04 --owner "$example/owner.txt" > out
grep -qF 'Total cost: 1445' out
grep -qF 'Span 2: 12 concrete-deck is still waiting in 2030, due in 2027, cost ' out

code=0
printf 'span 3\nelast 8 6 1 0 0\n' | "$PROGRAM" bridge > out 2> err || code=$?
[ "$code" = 1 ]
echo 'rollup: line 2: the states sum to 7, which is 1 short of the total 8' | diff - err
