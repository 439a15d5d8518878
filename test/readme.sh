#!/bin/sh
# Runs each command that README.md shows after a $, and expects just the lines that it shows.
set -e
project=$(cd "$(dirname "$0")/.." && pwd)

mkdir tmp
cp "$PROGRAM" tmp/main
cp -R "$project/example" example

# A command's output runs to the next line of prose. Blank lines are left out on both sides.
awk '/^    \$ / { inside = 1 } /^[^ ]/ { inside = 0 } inside && NF { print substr($0, 5) }' \
  "$project/README.md" > shown
sed -n 's/^\$ //p' shown > commands
[ "$(grep -c . commands)" = 4 ]

while IFS= read -r command; do
  printf '$ %s\n' "$command"
  sh -c "$command" < /dev/null
done < commands > printed
grep . printed | diff shown -
