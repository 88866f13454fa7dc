# Humming in the Cage

A partnership bidding game for the terminal. You and Gwen, a computer player, ride up the shaft with two rivals. Each pair hums for the right to lead the evening song, and at the surface the top bidders have to assemble the verses that they claimed. You write what your pair's hums promise. Gwen keeps to it, and every computer player reads both pairs' books to guess at the hidden hands.

    stet build
    tmp/main             # or, for the same deals each time: tmp/main --seed 3

In the game, type `rules`, `meanings` or `help`.

## The game
- There are four tunes (Anvil, Bell, Canary, Drift), each with four openings, four middles and four closes, and there are four echoes. Each miner holds 13 cards.
- A verse is an opening, a middle and a close of the song's tune. An echo stands for any card, and each verse may borrow one card from the next tune (Drift borrows from Anvil).
- The hum `4B` claims that your pair's cards make four verses of Bell. Hums rise from `1A`, `1B` … to `8D`, and the top one stands once the other three have passed.
- Making a claim of one to eight verses wins 1, 2, 3, 6, 15, 30, 60 or 100 points. Otherwise the other pair gets 15 for each missing verse. Six rides make a week.

## Writing meanings
Between rides, type lines such as these. Your first book is a little worse than the rivals', and it can be made better than theirs.

    4* = 4+ this/echoes
    open 1D = 2+ echoes
    after 1D 2A = 0 echoes or 6+ Anvil
    book
    rehearse
    ride

The first says that any hum of four verses promises at least four cards that are of that tune or are echoes. `rehearse` plays your book against the rivals' for 4,000 rides, and says which is ahead. In the cage, type a hum or `pass`, or `think` to see the odds.

Singular and plural are both accepted with any count. The game writes the singular for exactly one, as in `1 echo` or `1 Bell close`.

`clear` empties your book, and `starter` goes back to the first one. Both print the old book in lines that you can paste back in, unless it was empty or the first book.

A slash counts several sorts of card together, and is refused where it could be read two ways. Call a sort full if it names both a tune and a part, where `this` and `next` are tunes and `fragments` isn't. Within one count, a part with no tune can't come anywhere after a full sort, and a tune with no part can't come anywhere before one. So for `Bell openings/middles`, write `Bell openings/Bell middles` if you mean only Bell's, or `middles/Bell openings` if you mean every tune's. For `Bell/Canary openings`, write `Bell openings/Canary openings` or `Canary openings/Bell`.

## Asking questions
A meaning may end with `ask` and one to four answers, with semicolons between them:

    open 1* = 4+ this ask 0-2 this; 3 this; 4 this
    open 1A = nothing ask 0 echoes; 1 echo

The hum promises what's before `ask`. Each answer is a promise about the partner's hand, where `this` and `next` go by the asking hum's tune. There's always one more answer, unwritten and last: none of those.
- **The partner answers on its next turn, in steps.** The first step is the hum just above the top hum, whoever made that, the second is the next hum up, and so on. The right one is for the first answer that the hand keeps. So if you ask for echoes with 1A and Idris hums 2A, Gwen hums 2B with none, 2C with one and 2D with more, whatever that may cost.
- **A step promises its answer and denies the earlier ones.** That takes the place of what the book says of that hum, so a step never asks. Otherwise it's like any hum: it can stand and be sung, and it counts for `reply`, `raise` and `after`.
- **A question lapses** if the rival in between hums four verses or more, or if there's no room up to 8D for every step, including the unwritten one. The game says so, and the partner has an ordinary turn.
- **When Gwen asks,** the prompt gives your right step, and any other call takes a `bluff`. Another step is believed as that step's answer, a hum beyond the steps means what the book says, and `bluff pass` is just a pass. A bluffed hum that asks still asks.
- **Gwen counts an answer as news,** so she may ask with a hum that promises nothing. She weighs that hum by the steps that you might answer with, supposing that the rival passes. She doesn't take your answer as a wish to sing that tune, and may outbid it to lose fewer points.
- **`rehearse`** has a row for each line that asks, with the times that it was asked, was answered and lapsed.

## Reining Gwen in
Between rides, type `limit 4D`, and Gwen chooses no hum above 4D, though she may hum 4D itself. She weighs the calls that are left as usual.
- **She still answers your questions,** even if her step is above the limit.
- **She asks only if every step would be within the limit** when the rival passes, including the unwritten one. A rival's hum can still push your step above it. A question with no room up to 8D lapses, so then only her own hum counts.
- It doesn't bind you or the rivals, and nobody infers anything from it. In a rehearsal, it binds both stand-ins who use your book.
- A new limit replaces the old one. `forget limit` removes it, and so do `clear` and `starter`.
- It's part of your book. `book` lists it first, and it's saved and printed with the meanings.

## Keeping your book
Start with `tmp/main --book my.book`, and each change to your book is saved there before it's answered, so Ctrl-C loses nothing. Scores and rides aren't saved.
- Until the file exists, you have the first book. The file is made at your first change.
- It has a meaning or a limit on each line, and you can edit it between games. A limit may be on any line, and the last one wins. The lines are taken as if typed in order into an empty book, so an empty file is an empty book. Blank lines are skipped, and so is a `clear` before the first meaning.
- Before the first prompt, the game reports each line that takes out earlier meanings, and what it took out.
- If it can't be read, or has any other line, the game says why, leaves it alone and exits with 1.
- If a save fails, the game says so and goes on with your change, and the next change tries again.
- If another game or an editor has made or changed the file since this game last read or saved it, the save fails and the file is left alone. A deleted file is made again at the next change. Two writes at the same instant may still race, and one of them may then be lost.
- `quit` says where the book is kept. It prints the book instead if the last save failed, or if the file has since been changed or deleted. With no file at the start and no change, it says only good night.

Without `--book`, no file is touched. `quit` then prints your book if you changed it (Ctrl-C doesn't), in lines that you can paste back in or put in a file.

## What's proved, and what's tested
Proved, for every deal and every book:
- **Promises.** A computer player's hum is always true of its hand, and so is yours unless you bluff. A hum is judged by its pair's book, or if it's a step, by what it promises and denies. A computer only chooses calls that are allowed, and each hum on offer to you would be accepted.
- **Questions.** A question lapses just as described above. If it doesn't, a computer player answers with the step for the first answer that its hand keeps, and so do you unless you bluff. That step is true of the hand, and no other is. Each step promises its own answer and denies the earlier ones, by the asking hum's tune, and never asks. No hum is a step except on the partner's next turn.
- **Books.** A ride is played under the two books that the game holds. Yours changes only when you ask, and never during a ride, and the rivals' never changes. Unless it's a step, a hum promises and asks what the last line that covers it says, with `open`, `reply`, `raise` and `after` as the game explains them. A new line takes effect wherever it applies and changes no other meaning. It takes out just the lines that it wholly covers, and `forget` takes out just the line for that occasion.
- **The limit.** Gwen hums nothing above your limit, except to answer a question. If she asks one and the rival passes, your step is within the limit. The rivals' book has no limit. No limit changes which calls are accepted, from anyone, or what a hum says. Yours stays until you replace or remove it, and `limit` and `forget limit` change no meaning.
- **Your book's file.** With a file in use, the game tries to save each change to your book before it replies. Only a command to change the book writes the file, and only if the file was read and accepted at the start, or found missing. A save replaces the file only if it has just found it missing, or holding what this game remembers reading or writing. Spotting a bad line, starting with the book and the bytes that were read, and writing every line of it back are only tested.
- **Dealing.** Only `ride` deals the cards. A blank line changes nothing, and repeats the prompt.
- **The humming.** Every hum is higher than the one before, in the order 1A to 8D, and none is made twice. The turn goes round, and so does the opener. The humming ends after three passes, or four if nobody has hummed, and can't go on for ever. No computer calls in your place, and a refused call changes nothing.
- **The song.** It's made of proper verses, borrowing only from the next tune, from cards that the top bidders hold. No other arrangement of those cards makes more verses. A deal shares out the whole deck, and doesn't change during the ride.
- **Points.** The top bidders get the points exactly when they make at least the verses that they claimed, in the amounts above. Each ride is added once, to the total of the pair that scored. After six, the week goes to the pair with more points, and the totals start again.
- **Hidden cards.** Given the same random numbers, a computer's call is the same whatever the other three hold, and no hand affects the numbers that are left for later turns. The hand that you're shown at the start of a ride is yours. While the game waits for your call, nothing that it tells you depends on the other hands, not even the odds from `think`. That leaves out the lines that report the calls, which are only tested.

The proofs cover what the game works out, and not how it reads what you type or words what it prints. They don't rule out a crash, or a computer that passes whenever it has no question to answer.

Only tested:
- What's printed, including the hands and the rows of verses at the surface, the standings, questions, answers and lapses, and the books that `book` and `rivals` list. A referee (src/referee.tests) plays whole weeks, and checks the printed lines against its own copy of the rules.
- Reading commands, hums, meanings, limits and a book's file, including the rules for slashes and for writing questions, and that a saved or printed book reads back the same, with its questions and its limit.
- That a meaning leaves your book only if you `forget` it or are shown it, or if you clear the first book.
- That a limit sways none of the rivals' choices, nor any of Gwen's that would have been within it, steps and all, and that a rehearsal's stand-ins get it with your book.
- That `--book` puts the file to use, that a failed save is reported, and that the file holds a whole book with each saved change after a kill, a power cut or a disk fault.
- What each save and `quit` do and say, under any mix of two games, edits by hand and deletions.
- That the deck has four of each card, that each ride gets a different deal, and that every hum that fits your hand is offered.
- The computers' judgment and the odds from `think`, which come from a sample of imagined deals, and the figures of a rehearsal. The sample is compared with real deals, for promises and answers drawn at random, and with an exact count of hands for rare answers. Once Gwen has answered a question, `think` draws evenly from all the deals that fit. A computer does so after a rare answer, unless there are too many shapes of hand to count in a turn, when its guess is rougher. slow/rehearse.sh checks seven full rehearsals, and is run by hand.

Checked as the game runs: indexes and sums that the compiler hasn't proved safe, and that an imagined deal has 52 cards. A failure there stops the program.
