# Reviews

## 2027-01-08, after the limit was added
**No bug found.**

### What I tried
- **Promises, answers and the limit.** 600 rides under random books with questions, half of them with a limit, checked by a separate program against the hands shown at the surface. No hum contradicted a hand, and only Gwen's answers went above the limit.
- **`think`.** About 850 positions from those rides, and about 90 after a rare "none of those", against dealing again until the promises fit. No chance was out by more than 6 points, and no average by more than 0.3 cards.
- **Odd input.** 400 sittings of 150 random commands, with bluffs, impossible promises and questions up to 8D. None crashed, and each printed book read back the same, pasted or as a file. Also bad limits, accents, tabs, extreme seeds, and the game piped into itself.
- **The book's file.** CRLF, a byte-order mark, a line cut short, a link, a dangling link, a folder, a missing folder, and 100 kills during a run of saves. No kill lost a change that had been answered.
- **Rehearsals.** The ticket's figures hold, and the rivals' book ties exactly with itself. Most took 15 to 45 seconds on four cores. A question that lists 52 hand shapes, in a line of 2 KB on `open 1*`, took 93.

### For the owner to decide
README.md or NOTES.md allows each of these, so none is a bug. I saw each one, and each could hurt a player. The worst is first.
1. **Should `clear` and `starter` be undoable?** With `--book`, each replaces the file at once, and doesn't show the lines that it takes out. `clear`, which is also what people type to clear a screen, leaves a file of 0 bytes.
2. **Should a save notice that the file has changed?** Start two games on one file, type `1D = 2+ echoes` in the first and `limit 4D` in the second, and quit both. Both say "Your book is kept in" that file, but the 1D line is gone. A line added in an editor during a game is lost in the same way. If the file is deleted during a game, `quit` still says that the book is kept there.
3. **Should a question be able to carry the pair above the limit?** Type `limit 4D` and `4* = 4+ this/echoes ask 0 echoes; 1 echo`.
   - With `--seed 0`, type `ride`, `4D` and `pass`. Gwen answers 5C, and the song fails for 15 points. This is the open question in NOTES.md.
   - With `--seed 62`, type `ride` and `pass`. Gwen herself chooses to ask with 4C, and your only call without a bluff is 5A. So her own choice takes you over the limit that was meant to rein her in. README.md doesn't mention this.
4. **Should `clear` in a file remove a limit above it?** The lines `limit 3A`, `clear` and `1* = 4+ this` give a limit of 3A from a file, and none when typed. Nothing says so at the start.
5. **Should Ctrl-C print a changed book when there's no `--book`?** Today the changes are lost.
