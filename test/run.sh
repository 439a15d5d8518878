#!/bin/sh
# Runs the built program, $PROGRAM, in an empty folder.
set -e

printf 'span 1\n12 300 240 60 0 0\n' | "$PROGRAM" bridge --date 2020-05-04 > out
echo 'span 1' | "$PROGRAM" bridge > out
grep -qF 'good 240, fair 60, poor 0, severe 0 (from 2020-05-04)' out
