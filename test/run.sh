#!/bin/sh
# Plays the built program, $PROGRAM, in an empty folder.
set -e

# A week in which the player always passes. The same seed gives the same week.
for _ in $(seq 30); do printf 'ride\npass\n'; done > week
"$PROGRAM" --seed 1 < week > first
"$PROGRAM" --seed 1 < week > second
cmp first second
grep -q 'lead the choir on Sunday' first
test "$(tail -n 1 first)" = 'Good night.'

# Nonsense is refused, and the game goes on until it's told to stop.
printf '\377\033[2J\nquit\nrules\n' | "$PROGRAM" > out
grep -q "didn't catch that" out
test "$(tail -n 1 out)" = 'Good night.'

code=0
"$PROGRAM" --seed many 2> err || code=$?
test "$code" = 2

# Meanings matter: a book with none loses a full rehearsal.
printf 'clear\nrehearse\n' | "$PROGRAM" > out
grep -q 'Your book is behind' out

# A meaning that has been answered is in the book's file, even if the game is then killed.
mkfifo typed
"$PROGRAM" --book my.book < typed > out &
exec 3> typed
echo '1D = 2+ echoes' >&3
for _ in $(seq 600); do grep -q Written out && break; sleep 0.1; done
kill -KILL $!
wait $! 2> err || true
exec 3>&-
test "$(tail -n 1 my.book)" = '1D = 2+ echoes'

# A book that's named by a symbolic link is saved in the file behind it, and the link stays.
echo '1D = 2+ echoes' > real.book
ln -s real.book link.book
printf 'limit 4D\nquit\n' | "$PROGRAM" --book link.book > out
grep -qx 'Your book is kept in link\.book\.' out
test -L link.book
printf 'limit 4D\n1D = 2+ echoes\n' | cmp - real.book

# A book that came through a pipe can't be kept there, and the game doesn't wait to read it again.
mkfifo piped.book
for line in quit 'limit 4D'; do
  echo '1D = 2+ echoes' > piped.book &
  echo "$line" | timeout 60 "$PROGRAM" --book piped.book > out
  grep -q '^  1D = 2+ echoes' out
done

# A book with a line for every hum after every lower one is read and saved whole.
lower=
for hum in $(for level in $(seq 8); do echo "${level}A ${level}B ${level}C ${level}D"; done); do
  for partners in $lower; do echo "after $partners $hum = 4+ this/echoes"; done
  lower="$lower $hum"
done > large.book
{ cat large.book; echo 'open 1A = 0 echoes'; } > expected
echo 'open 1A = 0 echoes' | "$PROGRAM" --book large.book > out
cmp large.book expected
