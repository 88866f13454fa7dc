#!/bin/sh
# Full rehearsals, which are too slow for the gate. After `stet build`, run slow/rehearse.sh.
set -e
program=${PROGRAM:-tmp/main}

# The first book's whole report. It asks nothing, so there are no rows for questions.
test "$(echo rehearse | "$program" | tail -n 6)" = "\
Stand-ins rode 4,000 times, and each book got the same cards.
            songs led    songs made   points
  Yours     2,293        1,831        20,893
  Theirs    1,707        1,330        23,157
Your book is behind by 0.57 points a ride, give or take 0.28.
Good night."

# A book that asks a question has this report, with a row for the question.
test "$(printf 'open 1* = 4+ this ask 0-2 this; 3 this; 4 this\nrehearse\n' \
  | "$program" | sed -n '/^  Yours/,/^Your book/p')" = "\
  Yours     2,143        1,660        20,475
  Theirs    1,857        1,434        24,591
  Questions asked        answered     lapsed
            1,157        975          182          open 1* = 4+ this ask 0-2 this; 3 this; 4 this
Your book is behind by 1.03 points a ride, give or take 0.28."

# A question is asked and answered, and each asking is either answered or lapses.
printf 'clear\nopen 1A = nothing ask 0 echoes; 1 echo\nafter 8C 8D = nothing ask 0 echoes\nrehearse\n' \
  | "$program" | tr -d , | awk '
    $4 == "open" && $2 > 0 && $1 == $2 + $3 { rows++ }
    $4 == "after" && $2 == 0 && $1 == $3 { rows++ }
    END { exit rows != 2 }'

# A limit binds the stand-ins, and the highest one changes nothing.
report=$(printf 'limit 4D\nrehearse\n' | "$program")
echo "$report" | grep -q 'Yours  *1,833  *1,580 '
echo "$report" | grep -q 'behind by 1\.87 points'
printf 'limit 8D\nrehearse\n' | "$program" | grep -q 'behind by 0\.57 points'

# A high question costs under two points a ride, since the asker allows for its answer.
printf '4* = 4+ this/echoes ask 0 echoes; 1 echo\nrehearse\n' \
  | "$program" | grep -q 'behind by [01]\.[0-9]* points'

# No stand-in asks a question whose steps are above the limit.
printf 'limit 1A\nopen 1A = nothing ask 0 echoes; 1 echo\nrehearse\n' \
  | "$program" | grep -q '^  *0  *0  *0  *open 1A = '
