# Notes

## Open questions
None.

## Rules that must always hold
1. My computer partner never hums something that its hand contradicts under my definitions. Nor do the rivals under theirs. A step is defined by its question, and that includes what it denies.
2. Every hum is higher than the one before.
3. The verses credited are the most that the pair's combined cards can make, and no card is sung twice.
4. We win the song exactly when we make the verses that we claimed.
5. Computer players never see my cards, or each other's. They go by their own hand, the hums and the two published books.
6. A hum means what its book said when the cards were dealt.
7. However the game is stopped, even during a save, the `--book` file holds a whole book, with every change that the game has answered without reporting a failed save.
8. Any book that the game saves or prints reads back with the same meaning for every hum, questions included, and the same limit.
9. A file that the game couldn't read is left exactly as it was.
10. A computer player answers every question that hasn't lapsed, with the one step that's right for its hand, even above the limit.
11. Gwen never chooses a hum above my limit, and nor does a stand-in who uses my book in a rehearsal. The step that rule 10 calls for is no choice.
12. The limit never stops me or the rivals from making a call, and nobody infers anything from it.
13. A save never overwrites a change that was made elsewhere before the save began.
14. No meaning that I wrote leaves my book unless I `forget` it or am shown it.
15. If the rival passes, no question that Gwen chooses calls for a step above my limit.

## Other rules
- The book can be changed or rehearsed only at the pit bottom, before the cards are seen.
- Only `ride` starts a ride. A blank line repeats the prompt.
- A change that leaves the book the same, such as `starter` on the first book, is still saved. A refused one isn't, and that includes a `forget` that finds no line or no limit.
- A save rewrites the whole file in the game's own spelling, without its blank lines.
- The file has changed if its bytes have, whatever its date and even if it gives the same book. What one of this game's failed saves may have left there is no change made elsewhere.
- `quit` prints the book if the file can no longer be read. A pipe or a device can give a book, but can't keep one.
- The game makes no folder for the file.
- A book's file may not hold the sentences that `quit` prints around a book, or `forget limit`.
- In a book's file, a `clear` before the first meaning is skipped, so a limit above it is kept.
- The limit only takes calls away. Gwen still counts on a better song above it, which you could hum.
- A pass promises nothing, and computer players infer nothing from it, or from a hum's height.
- A new line removes each earlier line that it wholly covers, and says which. For a file, that report is in the game's own spelling, and includes a line that only repeats an earlier one.
- A line that no ride could call for, such as `after 2A 1D` or `raise 1*`, is refused.
- An answer may be any promise, even `nothing` or one that an earlier answer leaves no hand for. It still takes up a step.
- A lapse is announced when the partner's turn comes, even if there was never room. If both reasons apply, the rival's hum is the one given.
- The player may break their own definitions, or duck a question, but only with `bluff`. A question that's ducked is over, so no later hum is a step.
- The odds from `think` are right to within a few points, however a question is worded.
- Computer players believe as much of a bluff as they can, even an impossible one, and even at the cost of an honest hum. If no deal that they find fits every promise, they go by those that come closest.
- A computer player never outbids its own partner with a hum that it expects to lose points, counting on any better song that the hum may lead to. The exception is the partner's answer, which it may outbid with a hum that it expects to lose fewer.
- A computer player that weighs a hum that asks, and has room for its steps, supposes that the rival will pass. In each deal that it imagines, it goes by its partner's step in place of that hum, both for the song that would stand and for any better one. The rival in between weighs the asking hum as if it could stand.
- To a computer player that asks, an answer is news as far as it can't foresee the step from its own hand and the hums. A question with no room for its steps brings none.
- You open on the first ride, and the opener then moves round by one seat each ride. If all four pass, nobody scores, and the ride still counts.
- After Saturday the scores start again, and the book is kept. The end of input is the same as `quit`.
- Every rehearsal uses the same deals, each played from both sides, whatever the seed. A question is counted from both sides too, under the line that gave the hum its meaning.
- An echo counts only as `echoes` in a promise, never toward a tune or a part.
