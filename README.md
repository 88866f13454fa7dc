# Humming in the Cage

A partnership bidding game for the terminal. You and Gwen, a computer player, ride up the shaft with two rivals. Each pair hums for the right to lead the evening song, and at the surface the top bidders have to assemble the verses that they claimed. You write what your pair's hums promise. Gwen keeps to it, and every computer player reads both pairs' books to guess at the hidden hands.

    stet build
    tmp/main             # or, for the same deals each time: tmp/main --seed 3

In the game, type `rules`, `meanings` or `help`.

## The game
- There are four tunes (Anvil, Bell, Canary, Drift), each with four openings, four middles and four closes, and there are four echoes. Each miner holds 13 cards.
- A verse is an opening, a middle and a close of the song's tune. An echo stands for any card, and each verse may borrow one card from the next tune (Drift borrows from Anvil).
- The hum `4B` claims that your pair's cards make four verses of Bell. Hums rise from `1A`, `1B` … to `8D`, and the top one stands once the other three have passed.
- Making a claim of one to eight verses wins 1, 2, 3, 6, 15, 30, 60 or 100 points. Otherwise the other pair gets 15 for each missing verse. Six rides make a week.

## Writing meanings
Between rides, type lines such as these. Your first book is a little worse than the rivals', and it can be made better than theirs.

    4* = 4+ this/echoes
    open 1D = 2+ echoes
    after 1D 2A = 0 echoes or 6+ Anvil
    book
    rehearse
    ride

The first says that any hum of four verses promises at least four cards that are of that tune or are echoes. `rehearse` plays your book against the rivals' for 4,000 rides, and says which is ahead. In the cage, type a hum or `pass`, or `think` to see the odds.

Nothing is saved, but quitting prints your book if you changed it. Keep those lines in a file, and start with `cat my.book - | tmp/main`.

## What's proved, and what's tested
Proved, for every deal and every book:
- No computer player's hum contradicts its hand under its pair's book, and the computer only chooses calls that are allowed.
- Every hum is higher than the one before, and none is made twice.
- The song is made of proper verses, from cards that the top bidders hold, and no other arrangement of those cards makes more verses.
- The top bidders get the points exactly when they make at least the verses that they claimed.
- A ride's cards and books don't change once it has begun. A new line in a book takes effect wherever it applies, and changes no other meaning.

Only tested: reading what you type, which occasions a word such as `raise` covers, the order of the hums, when the humming ends, the amounts of points and the week's totals, and all that's printed. So is the computers' judgment, which comes from a sample of imagined deals. They are handed only their own cards, the hums and the books, and a test checks that moving the hidden cards doesn't change a call.
