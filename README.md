# Humming in the Cage

This is a partnership bidding game for the terminal, in which you invent the bidding system. You and Gwen, a computer player, ride up a mine shaft with two rivals, Idris and Mair. Both pairs want to lead the evening song, but nobody may talk in the cage, so you bid by humming. You write a book that says what each hum promises about a hand, and Gwen keeps to it. The aim is a book that lets the two of you find your best song.

## The rules in brief
There are four tunes: Anvil, Bell, Canary and Drift. Each has four openings, four middles and four closes, and the deck also has four echoes. Each miner holds 13 cards.

A verse is an opening, a middle and a close of one tune. An echo stands for any card, and each verse may borrow one card from the next tune (Drift borrows from Anvil).

The hum `4B` claims that your pair's cards make four verses of Bell. Hums rise from `1A`, `1B` and so on to `8D`, and the top one stands once the other three miners have passed. Making a claim of one to eight verses wins 1, 2, 3, 6, 15, 30, 60 or 100 points. Otherwise the other pair gets 15 for each missing verse. Six rides make a week, and then the scores start again.

## A first ride
Build the game, and start it with this seed to get the same cards as below.

    stet build
    tmp/main --seed 4

What you type is shown after a `>`, which you leave out. First write a meaning. This one says that any hum of four verses promises at least four cards that are of the hummed tune or are echoes. Then deal the cards.

```text
> 4* = 4+ this/echoes
Written: 4* = 4+ this/echoes
> ride
Monday. The gate clangs, and the cage starts up.

  Your hand  openings  middles  closes  in all
  Anvil         1        1        .        2
  Bell          1        1        .        2
  Canary        3        1        .        4
  Drift         1        1        2        4
  Echoes                                   1

Your turn: hum, or pass.
    1C would promise 4+ Canary
    1D would promise 4+ Drift
    2C would promise 4+ Canary
    2D would promise 4+ Drift
    4C would promise 4+ Canary/echoes
    (type hums for 1 more)
    Promising nothing: 5A 5B 5C 5D 6A ...
```

Your book already has a few meanings, and `1C` tells Gwen of your four Canary cards. She replies with the meaning that you just wrote.

```text
> 1C
  You    1 Canary  promises 4+ Canary
  Idris  pass
  Gwen   4 Canary  promises 4+ Canary/echoes
  Mair   pass
Your turn: hum above 4C, or pass.
    4D would promise 4+ Drift/echoes
    Promising nothing: 5A 5B 5C 5D 6A ...
```

Pass, so that her hum can stand, and the two of you sing.

```text
> pass
  You    pass
  Idris  pass

Daylight. The cards come out (o is an opening, m a middle, c a close).
            Anvil        Bell         Canary       Drift        Echoes
  You       om           om           ooom         omcc         1
  Gwen      omcc         omc          occ          m            2
    verses  4            4            5            4
  Idris     ommc         mcc          mmc          oom          0
  Mair      oc           oomc         mc           omcc         1
    verses  3            3            3            4

You and Gwen claimed 4 Canary, and sing:
  1. When the timbers groan, and the flame holds gold, I will see the sky.
       (Drift opening, Canary middle, Canary close)
  2. When the small bird sings, and the road runs deep, we shall all have wings.
       (Canary opening, Drift middle, Canary close)
  3. When the lamp burns low, and the old men nod, mm-mm mm-mm mm.
       (Canary opening, Drift middle, echo)
  4. When the air turns sweet, mm-mm mm-mm mm, keep your hand in mine.
       (Canary opening, echo, Drift close)
  5. When the feathers stir, mm-mm mm-mm mm, we will say their names.
       (Canary opening, echo, Drift close)
The whole yard joins in! You and Gwen score 6.
This week: you and Gwen 6, Idris and Mair 0.
```

In the cage, `think` shows your odds, and `bluff 2B` makes a hum that your hand contradicts. At any time, you can type `help`, `rules`, `meanings` or `quit`.

## Making a better book
Your first book is a little worse than the rivals', and it can be made better than theirs. Both books are public, and the computer players use them to guess at the hidden hands. You can change yours only between rides, with lines such as these:

    open 1D = 2+ echoes
    after 1D 2A = 0 echoes or 6+ Anvil

The first applies if the partner hasn't hummed yet, and the second if the partner's last hum was 1D. Where lines overlap, the later one wins. A new line takes out any that it wholly covers, and shows them.

- `book` lists your book, and `rivals` lists theirs.
- `rehearse` plays your book against theirs for 4,000 rides, and says which is ahead.
- `forget open 1D` takes out that line. `clear` empties the book, and `starter` goes back to the first one. Those two print the old book for you to paste back in, unless it was empty or the first book.
- Starting with `tmp/main --book my.book` keeps your book in that file. Otherwise no file is touched, and `quit` prints your book if you changed it (Ctrl-C doesn't).

## What's proved, and what's only tested
The compiler proves these main rules, for every deal and every book:
- **Promises.** A computer player never hums something that its hand contradicts, and nor do you unless you bluff.
- **The humming.** Every hum is higher than the one before, and the humming can't go on for ever.
- **The song.** It has the most verses that the pair's cards can make, and the pair wins its points exactly when that's at least as many as it claimed.
- **Hidden cards.** Given the same random numbers, a computer makes the same call whatever the other three hold. The odds from `think` don't depend on the other hands either.
- **Your book.** It changes only when you ask, and never during a ride. A new line changes the meaning of a hum only where it applies.
- **Questions.** Unless a question lapses as described below, a computer player answers it with the one step that's right for its hand.
- **The limit.** Gwen hums above it only to answer a question. If she asks one and the rival passes, your step is within it.
- **The file.** With a file in use, the game tries to save each change before it replies. A save goes ahead only if the file has just been found missing, or holding what this game remembers reading or writing.

The proofs cover what the game works out. They don't rule out a crash, or a computer that passes whenever it has no question to answer. These things are only tested:
- The game reads your commands and your file correctly, and what it prints is true. A referee plays whole weeks, and checks the printed lines against its own copy of the rules.
- A saved or printed book reads back the same, and no meaning that you wrote is lost without your forgetting it or being shown it.
- `--book` puts the file to use, and it holds a whole book after a kill, a power cut or a disk fault. A failed save is reported.
- The computers' judgment, the odds from `think` and a rehearsal's figures come from samples. The sampled deals are compared with real ones and with exact counts.

`stet prove --list-claims` lists all that's proved, and `stet test --scripts` runs the tests. Full rehearsals are checked by hand, with slow/rehearse.sh.

## The finer rules
### Counts and slashes
A noun may be singular or plural after any count, and the game writes the singular for exactly one.

A slash counts several sorts of card together, and is refused where it could be read two ways. Call a sort full if it names both a tune and a part, where `this` and `next` are tunes and `fragments` isn't. Within one count, a part with no tune can't come anywhere after a full sort, and a tune with no part can't come anywhere before one. So for `Bell openings/middles`, write `Bell openings/Bell middles` if you mean only Bell's, or `middles/Bell openings` if you mean every tune's.

### Asking questions
A meaning may end with `ask` and one to four answers, with semicolons between them:

    open 1A = nothing ask 0 echoes; 1 echo

Each answer is a promise about the partner's hand, where `this` and `next` go by the asking hum's tune. There's always one more answer, unwritten and last: none of those.
- The partner answers on its next turn, in steps. The first step is the hum just above the top hum, the second is the next one up, and so on. The right step is for the first answer that the hand keeps. So if you ask with that 1A and Idris hums 2A, Gwen hums 2B with no echoes, 2C with one and 2D with more, whatever that may cost.
- A step promises its answer and denies the earlier ones, in place of what the book says, so it never asks. Otherwise it's like any hum, and can stand and be sung.
- A question lapses if the rival in between hums four verses or more, or if there's no room up to 8D for every step. The partner then has an ordinary turn.
- When Gwen asks, any call but your right step takes a `bluff`. Another step is believed as that step's answer, and a hum beyond the steps means what the book says. A bluffed hum that asks still asks.
- `rehearse` shows how often each question was asked, was answered and lapsed.

### Reining Gwen in
After `limit 4D`, Gwen chooses no hum above 4D, though she still answers your questions. She asks one only if every step would be within the limit when the rival passes. If a question has no room for its steps, only her own hum counts.

The limit doesn't bind you or the rivals. It's part of your book, so it's listed first, and is saved and rehearsed with the meanings. A new limit replaces it, and `forget limit`, `clear` and `starter` remove it.

### The book's file
With `--book`, each change is saved before the game replies, so Ctrl-C loses nothing. Scores and rides aren't saved. Until your first change makes the file, you have the first book.
- You can edit the file between games. It has a meaning or a limit on each line, taken as if typed in order into an empty book. Blank lines are skipped, and so is a `clear` before the first meaning. The game reports each line that takes out earlier meanings.
- If the file can't be read, or has any other line, the game says why, leaves it alone and exits with 1.
- If a save fails, the game says so and goes on with your change, and the next change tries again.
- If another game or an editor has made or changed the file since this game last read or saved it, the save fails and the file is left alone. A deleted file is made again. **Two writes at the same instant may still race, and one of them may then be lost.**
- `quit` says where the book is kept. It prints the book instead if the last save failed, or if the file has since been changed or deleted.
