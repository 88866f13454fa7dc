# Notes

## Open questions
- SPEC.md binds only the computer partner to the definitions. May the player break them? We say yes, but only on purpose, with `bluff`.
- SPEC.md doesn't ask for saved games, so the program touches no files. Should a book of meanings be kept between runs? For now it's printed in a form that can be typed back in.

## Rules that must always hold
1. My computer partner never hums something that its hand contradicts under my definitions. Nor do the rivals under theirs.
2. Every hum is higher than the one before.
3. The verses credited are the most that the pair's combined cards can make, and no card is sung twice.
4. We win the song exactly when we make the verses that we claimed.
5. Computer players never see my cards, or each other's. They go by their own hand, the hums and the two published books.
6. A hum means what its book said when the cards were dealt.
