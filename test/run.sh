#!/bin/sh
# Runs the built program, $PROGRAM, in an empty folder.
set -e

echo 'find elastom' | "$PROGRAM" > out
echo '310  elastomeric-bearing  each' | diff - out
