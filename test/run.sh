#!/bin/sh
# Runs the built program, $PROGRAM, in an empty folder.
set -e

"$PROGRAM" --seed 1 > out
test "$(wc -l < out)" = 13
