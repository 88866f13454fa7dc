test "a deal shares out four of each card, 13 to a hand" (seed: Int) {
  var rng = random.new(seed)
  deal = Deal.shuffled(edit rng)
  expect Seat.all.all(seat => deal.hand(seat).size == 13)
  expect kinds.size == 13

  everything = deal.pooled(:you) + deal.pooled(:mair)
  for card in kinds { expect held(everything, card) == 4 }
}

expect Tune.all.map(tune => "{tune.letter} {tune.title} borrows from {tune.next().title}") == [
  "A Anvil borrows from Bell",
  "B Bell borrows from Canary",
  "C Canary borrows from Drift",
  "D Drift borrows from Anvil",
]
