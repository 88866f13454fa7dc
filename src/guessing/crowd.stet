// Finding deals that fit the hums, by narrowing down a crowd of random ones.
//
// Dealing at random until one fits would take too long once a few promises are out. So each round
// drops the deals that are furthest from the promises, and fills their places with variations on
// the rest. Steering each deal toward the promises instead would favor a way to keep them that's
// near, however unlikely it is.
import random
import ../cards { Deal, hand_size }
import ./hidden { Hidden }

const swaps_per_round = 20
const most_rounds_stuck = 10

// A crowd starts as random deals, which take no account of the hums.
internal type Crowd { guesses: List<Guess> }

internal fn Crowd.new(start: Deal, hands: [Hidden], count: Size, edit rng: random.Rng) -> Crowd {
  Crowd { guesses: List.filled_by(count, _ => Guess(start, hands, edit rng)) }
}

internal fn Crowd.size(self) -> Size { @guesses.size }

internal fn Crowd.count(self, counts: fn(Deal) -> Bool) -> Size {
  @guesses.count(guess => counts(guess.deal))
}

// Returns as many deals as the crowd began with. If none is found that keeps every promise, these
// are the ones that came closest.
internal fn Crowd.narrow_down(take self, hands: [Hidden], edit rng: random.Rng) -> List<Deal> {
  count = @size()
  var guesses = take @guesses, rounds_stuck = 0
  while rounds_stuck < most_rounds_stuck {
    furthest = furthest_of(guesses)
    if furthest == 0 { break }
    if guesses.any(guess => guess.distance() < furthest) {
      guesses.retain(guess => guess.distance() < furthest)
      refill(edit guesses, hands, count, edit rng)
      rounds_stuck = 0
    } else {
      // All are equally far, so each looks for a way to get closer.
      for edit guess in guesses {
        for _ in 0..swaps_per_round { guess.try_swap(hands, guess.distance(), edit rng) }
      }

      rounds_stuck += 1
    }
  }

  guesses.map(guess => guess.deal)
}

// Adds variations on these guesses, none of them further from the promises than the furthest is.
fn refill(edit guesses: List<Guess>, hands: [Hidden], count: Size, edit rng: random.Rng) {
  survivors = guesses.size
  furthest = furthest_of(guesses)
  for _ in survivors..count {
    var variation = guesses[rng.below(survivors)]
    for _ in 0..swaps_per_round { variation.try_swap(hands, furthest, edit rng) }
    guesses.push(variation)
  }
}

fn furthest_of(guesses: [Guess]) -> Int {
  guesses.map(guess => guess.distance()).max() else panic("at least one deal is imagined")
}

// An imagined deal, and how far each hidden hand in it is from its promises.
type Guess { deal: Deal, distances: List<Int> }

// Deals the hidden cards afresh.
fn Guess.new(take deal: Deal, hands: [Hidden], edit rng: random.Rng) -> Guess {
  var loose = hands.flat_map(hand => copy deal.hand(hand.seat))
  rng.shuffle(edit loose)
  for at, card in loose {
    deal.cards[hands[at / hand_size].seat.first_place() + at % hand_size] = card
  }

  distances = hands.map(hand => hand.distance_in(deal))
  Guess { deal, distances }
}

fn Guess.distance(self) -> Int { @distances.sum() }

// Swaps two cards between hidden hands, unless the deal's distance would then be too great.
fn Guess.try_swap(edit self, hands: [Hidden], most_distance: Int, edit rng: random.Rng) {
  first = rng.below(hands.size)
  second = (first + 1 + rng.below(hands.size - 1)) % hands.size
  from = hands[first].seat.first_place() + rng.below(hand_size)
  to = hands[second].seat.first_place() + rng.below(hand_size)
  @deal.cards.swap(from, to)

  untouched = @distance() - @distances[first] - @distances[second]
  first_distance = hands[first].distance_in(@deal)
  second_distance = hands[second].distance_in(@deal)
  if untouched + first_distance + second_distance > most_distance {
    @deal.cards.swap(from, to)
  } else {
    @distances[first] = first_distance
    @distances[second] = second_distance
  }
}
