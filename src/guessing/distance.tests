import random
import ../cards { Deal }

test "a hand is no distance from a promise exactly when it keeps it" (
  promised: Promise,
  any_hand: List<Card>,
  tune: Tune,
) {
  expect (from_promise(promised, any_hand, tune) == 0) == promised.is_kept_by(any_hand, tune)
}

test "a hand is no distance from a step exactly when it keeps it" (said: Step, seed: Int) {
  var rng = random.new(seed)
  deal = Deal.shuffled(edit rng)
  for seat in cards.Seat.all {
    distance = from_step(said, deal.hand(seat))
    expect if said.is_kept_by(deal.hand(seat)) { distance == 0 } else { distance > 0 }
  }
}
