#!/bin/sh
# Takes a 200-span viaduct, with the largest quantities, through the longest forecast.
set -e

cat > owner.txt <<'END'
importance 12 1000
table 12 107 300 310 330
990 7 2 1
0 990 9 1
0 0 995 5
0 0 0 1000
END

span=1
while [ $span -le 200 ]; do
  echo "span $span"
  for code in 12 107 300 310 330; do echo "$code 1000000000 999999997 1 1 1"; done
  span=$((span + 1))
done > notes

"$PROGRAM" viaduct --date 2020-01-01 < notes > entered
[ "$(grep -c 'good 999999997' entered)" = 1000 ]

# The same viaduct can be entered in percentages.
sed 's/999999997 1 1 1/99.97% 0.01% 0.01% 0.01%/' notes |
  "$PROGRAM" judged --date 2020-01-01 > entered
[ "$(grep -c 'good 999700000, fair 100000, poor 100000, severe 100000$' entered)" = 1000 ]

printf 'rollup\nhistory\nyears 1000\nforecast\nspan 200\nforecast 12\n' |
  "$PROGRAM" viaduct --owner owner.txt > out
grep -q '^Whole bridge: health index 100.0$' out
[ "$(grep -c 'falls below the repair trigger' out)" = 201 ]

# Five elements in the rollup, and in each of the 101 years that the forecast shows.
[ "$(grep -c ' 200000000000.00 ' out)" = 510 ]
awk '/^[0-9]+ +[0-9.]+$/ { if (rows++ && $2 > last) rose = 1; last = $2 }
  END { exit rose || rows != 201 }' out

# The same notes, from the earliest date that there is, keep their totals as they're aged.
mkdir ancient
sed 's/2020-01-01/0000-01-01/' viaduct/2020-01-01.json > ancient/2020-01-01.json
printf 'years 1000\nforecast\nspan 200\nforecast 12\n' | "$PROGRAM" ancient --owner owner.txt > out
grep -q '^Notes aged from an earlier year: 1000 of 1000$' out
[ "$(grep -c 'fell below the repair trigger of 60.0 in 106$' out)" = 201 ]
[ "$(grep -c ' 200000000000.00 ' out)" = 505 ]
[ "$(grep -c ' m2  *1000000000.00 ' out)" = 3021 ]

# The longest plan there can be repairs every note in every year. Each repair costs the most that
# one can, so the total is too large for 64 bits.
cat > ruinous.txt <<'END'
table 12 107 300 310 330
0 0 0 1000
0 0 0 1000
0 0 0 1000
0 0 0 1000
END
for code in 12 107 300 310 330; do echo "cost $code 1000000 1000000 1000000"; done >> ruinous.txt

printf 'years 1000\nplan\n' | "$PROGRAM" ancient --date 2020-01-01 --owner ruinous.txt > out
[ "$(grep -c ' 0.0  1000000000000000$' out)" = 1001000 ]
grep -q '^Total cost: 1001000000000000000000$' out

# The largest budget takes exactly 1000 years to save up for one of them.
printf 'years 1000\nplan 1000000000000\n' |
  "$PROGRAM" ancient --date 2020-01-01 --owner ruinous.txt > out
grep -q '^3019  1     107 steel-girder    1     0.0  1000000000000000$' out
grep -q '^Total cost: 1000000000000000$' out
[ "$(grep -c ' is still waiting in 3020, due in 1, cost 1000000000000000$' out)" = 999 ]
grep -q '^Span 1: 107 steel-girder is still waiting in 3020, due in 3020, ' out
