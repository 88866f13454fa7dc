import random
import ./cards { Deal }

test "a hand is no distance from a step exactly when it keeps it" (said: Step, seed: Int) {
  var rng = random.new(seed)
  deal = Deal.shuffled(edit rng)
  for seat in cards.Seat.all {
    distance = said.distance(deal.hand(seat))
    expect if said.is_kept_by(deal.hand(seat)) { distance == 0 } else { distance > 0 }
  }
}
