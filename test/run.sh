#!/bin/sh
# Plays the built program, $PROGRAM, in an empty folder.
set -e

# A week in which the player always passes. The same seed gives the same week.
for _ in $(seq 30); do printf 'ride\npass\n'; done > week
"$PROGRAM" --seed 1 < week > first
"$PROGRAM" --seed 1 < week > second
cmp first second
grep -q 'lead the choir on Sunday' first
test "$(tail -n 1 first)" = 'Good night.'

# Nonsense is refused, and the game goes on until it's told to stop.
printf '\377\033[2J\nquit\nrules\n' | "$PROGRAM" > out
grep -q "didn't catch that" out
test "$(tail -n 1 out)" = 'Good night.'

code=0
"$PROGRAM" --seed many 2> err || code=$?
test "$code" = 2

# Meanings matter: a book with none loses a full rehearsal.
printf 'clear\nrehearse\n' | "$PROGRAM" > out
grep -q 'Your book is behind' out
