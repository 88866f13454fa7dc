# Reviews

## 2027-01-08, after the limit was added
**No bug found.**

### What I tried
- **Promises, answers and the limit.** 600 rides under random books with questions, half of them with a limit, checked by a separate program against the hands shown at the surface. No hum contradicted a hand, and only Gwen's answers went above the limit.
- **`think`.** About 850 positions from those rides, and about 90 after a rare "none of those", against dealing again until the promises fit. No chance was out by more than 6 points, and no average by more than 0.3 cards.
- **Odd input.** 400 sittings of 150 random commands, with bluffs, impossible promises and questions up to 8D. None crashed, and each printed book read back the same, pasted or as a file. Also bad limits, accents, tabs, extreme seeds, and the game piped into itself.
- **The book's file.** CRLF, a byte-order mark, a line cut short, a link, a dangling link, a folder, a missing folder, and 100 kills during a run of saves. No kill lost a change that had been answered.
- **Rehearsals.** The ticket's figures hold, and the rivals' book ties exactly with itself. Most took 15 to 45 seconds on four cores. A question that lists 52 hand shapes, in a line of 2 KB on `open 1*`, took 93.

### For the owner to decide
README.md or NOTES.md allows each of these, so none is a bug. I saw each one, and each could hurt a player. The worst is first.
1. **Should `clear` and `starter` be undoable?** With `--book`, each replaces the file at once, and doesn't show the lines that it takes out. `clear`, which is also what people type to clear a screen, leaves a file of 0 bytes.
2. **Should a save notice that the file has changed?** Start two games on one file, type `1D = 2+ echoes` in the first and `limit 4D` in the second, and quit both. Both say "Your book is kept in" that file, but the 1D line is gone. A line added in an editor during a game is lost in the same way. If the file is deleted during a game, `quit` still says that the book is kept there.
3. **Should a question be able to carry the pair above the limit?** Type `limit 4D` and `4* = 4+ this/echoes ask 0 echoes; 1 echo`.
   - With `--seed 0`, type `ride`, `4D` and `pass`. Gwen answers 5C, and the song fails for 15 points. This is the open question in NOTES.md.
   - With `--seed 62`, type `ride` and `pass`. Gwen herself chooses to ask with 4C, and your only call without a bluff is 5A. So her own choice takes you over the limit that was meant to rein her in. README.md doesn't mention this.
4. **Should `clear` in a file remove a limit above it?** The lines `limit 3A`, `clear` and `1* = 4+ this` give a limit of 3A from a file, and none when typed. Nothing says so at the start.
5. **Should Ctrl-C print a changed book when there's no `--book`?** Today the changes are lost.

## 2027-01-08, a second look, where the first didn't
**One bug, which is rare.**

### The bug
**`think` can be out by over 20 points after "none of those", when the answers count different but overlapping cards.**
- **Input.** With `--seed 3889`, type `1A = nothing ask 0-3 Canary; 4-8 Canary/echoes`, `ride`, `1A` and `think`. Idris hums 3D, Gwen answers 4C (none of those), and Mair hums 5D.
- **The right answer** is below, from 20,000 deals that a separate program drew evenly from all that fit your hand and the hums. The game itself agrees if the second answer is written `0-8 Canary/echoes`. That's the same question, since a hand that gets past the first answer has four Canary already, and the hums are the same too.

  | | Right | The game | The game, with `0-8` |
  |-|-|-|-|
  | Chance of 3 Drift | 59% | **38%** | 59% |
  | Chance of 4 Anvil | 67% | **47%** | 66% |
  | Chance of 5 Bell | 26% | **14%** | 26% |
  | Gwen's Canary | 7.5 | **8.0** | 7.5 |
  | Gwen's echoes | 1.5 | **1.1** | 1.5 |

- **Another input.** With `--seed 18757`, type `1A = nothing ask 0-3 Anvil; 4-9 Anvil/echoes`, `ride`, `1A` and `think`. The game gives 95% for 4 Bell and 85% for 6 Anvil. The right chances are 69% and 68%, and with `0-9` it gives 69% for both.
- **Why it counts.** README.md says that the odds come from a sample, but a fair one of 8,000 deals would be out by about one point, and nothing warns the player. Gwen's hand calls for the first input's answer in about one deal in 700, and only some of those go wrong.

### What I tried
- **`think` after rare hands.** About 1,000 positions, picked from 30,000 seeds: promises with several rare ways, ways that your own cards rule out, exact counts across tunes and parts, and denials. Twelve had a chance out by more than 10 points, all of the kind above.
- **Verses and scores.** 2,800 rides in sittings of over two weeks, with bluffs. Both pairs' verses in every tune matched a search of all arrangements, and the standings and each week's verdict were right.
- **"The same as today".** Those sittings, which had no limit or question, print exactly what the build from before the limit prints. The first book's rehearsal is the same in both builds, and on one core. Typing `hand`, `hums`, `book` or nonsense in the cage changed no call.
- **Every limit.** All 32, on 150 seeds, with and without questions. Where a ride differed from the one with no limit, the first difference was always a hum of Gwen's that had been above the limit.
- **A huge book.** Writing a question for every occasion leaves 931 lines. It saves, loads the same in 0.05 seconds, and rehearses in 44.
- **Files and terminals.** A write refused for its size, a pipe, a 255-byte name, `..` after a linked folder, UTF-16, bare CRs, a file of zeros, the book's file as the input too, an 80 MB line, and Ctrl-D, and Ctrl-C in a rehearsal, on a terminal. Nothing was lost. A power cut and a file that the user may not write are still untried by hand.

### For the owner to decide
NOTES.md or README.md allows both of these, and I saw each. They add to the five above.
1. **Should Gwen allow for the limit when she asks?** She still counts on a better song above it, though the limit then stops her from outbidding your answer. With `--seed 125`, type `open 3* = 5+ this ask 0 echoes; 1 echo`, `limit 3D`, `ride`, `pass` and `4B`. She asks with 3C and leaves you in 4B, and the rivals score 15. With no limit she goes on to 4C, and you score 6. A low limit can also make her ask far more: in a rehearsal, `open 1A = nothing ask 0 echoes; 1 echo` is asked 115 times under `limit 8D`, and 2,009 under `limit 1A`, where every step is above the limit.
2. **Should the game say when a line in the file takes out an earlier one?** Put `1A = 1 echo` above `1* = 4+ this` in the file. The 1A line is dropped at the start without the "in place of" that typing would give, and the next save erases it from the file.
