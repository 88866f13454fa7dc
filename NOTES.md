# Notes

## Open questions
None.

## Rules that must always hold
1. My computer partner never hums something that its hand contradicts under my definitions. Nor do the rivals under theirs. A step is defined by its question, and that includes what it denies.
2. Every hum is higher than the one before.
3. The verses credited are the most that the pair's combined cards can make, with no card sung twice. A pair wins the song exactly when it makes the verses that it claimed.
4. Computer players never see my cards, or each other's. They go by their own hand, the hums and the two published books.
5. A hum means what its book said when the cards were dealt.
6. A computer player answers every question that hasn't lapsed, with the one step that's right for its hand, even above the limit.
7. The limit binds only the choices of Gwen, and of the stand-ins who use my book in a rehearsal. They never choose a hum above it, or a question that would call for a step above it if the rival passed. It never stops me or the rivals from making a call, and nobody infers anything from it.
8. However the game is stopped, even during a save, the `--book` file holds a whole book, with every change that the game has answered without reporting a failed save.
9. The game leaves a file exactly as it was if it couldn't read it, or if it was changed elsewhere before the save began.
10. Any book that the game saves or prints reads back with the same meaning for every hum, questions included, and the same limit.
11. No meaning that I wrote leaves my book unless I `forget` it or am shown it.

## Other rules
### Rides
- `rehearse` is refused in the cage.
- Only `ride` deals the cards. A blank line repeats the prompt.
- You open on the first ride, and the opener then moves round by one seat each ride. If all four pass, nobody scores, and the ride still counts.
- The book is kept when a new week begins. The end of input is the same as `quit`.
- Every rehearsal uses the same deals, each played from both sides, whatever the seed. A question is counted from both sides too, under the line that gave the hum its meaning.

### Meanings and questions
- An echo counts only as `echoes` in a promise, never toward a tune or a part.
- A line that no ride could call for, such as `after 2A 1D` or `raise 1*`, is refused.
- An answer may be any promise, even `nothing` or one that an earlier answer leaves no hand for. It still takes up a step.
- A lapse is announced when the partner's turn comes, even if there was never room. If both reasons apply, the rival's hum is the one given.
- A step counts as the partner's last hum for `reply`, `raise` and `after`.
- `bluff pass` is just a pass. A question that's ducked is over, so no later hum is a step.

### The computers' judgment
- A pass promises nothing, and computer players infer nothing from it, or from a hum's height.
- The odds from `think` are right to within a few points, however a question is worded.
- After a rare answer, a computer's guess is rougher than `think`'s if there are too many shapes of hand to count in a turn.
- Computer players believe as much of a bluff as they can, even an impossible one, and even at the cost of an honest hum. If no deal that they find fits every promise, they go by those that come closest.
- A computer player never outbids its own partner with a hum that it expects to lose points, counting on any better song that the hum may lead to, even one above the limit. The exception is the partner's answer, which it may outbid with a hum that it expects to lose fewer.
- A computer player that weighs a hum that asks supposes that the rival will pass. In each deal that it imagines, it goes by its partner's step, both for the song that would stand and for any better one. The rival in between weighs the asking hum as if it could stand.
- To a computer player that asks, an answer is news as far as it can't foresee the step from its own hand and the hums, so it may ask with a hum that promises nothing. A question with no room for its steps brings no news.

### The book's file
- A change that leaves the book the same, such as `starter` on the first book, is still saved. A refused one isn't, and that includes a `forget` that finds no line or no limit.
- A save rewrites the whole file in the game's own spelling, without its blank lines. The game makes no folder for it.
- The report of lines that take out earlier ones is in the game's own spelling too, and includes a line that only repeats an earlier one.
- The file has changed if its bytes have, whatever its date and even if it gives the same book. What one of this game's failed saves may have left there is no change made elsewhere.
- With no file at the start and no change, `quit` says only good night. It prints the book if the file can no longer be read. A pipe or a device can give a book, but can't keep one.
