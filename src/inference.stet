// Guessing at hidden hands, by imagining deals that fit everything that either pair has promised.
//
// Dealing at random until one fits would take too long once a few promises are out. So a crowd of
// random deals is narrowed down in rounds. Each round drops those that are furthest from the
// promises, and fills their places with variations on the rest. Steering each deal toward the
// promises instead would favor a way to keep them that's near, however unlikely it is.
//
// Distance is a poor guide to a step, though. A hand may seem one card from breaking a denied
// answer, when that card would have it keep another. If the step is rare, the crowd then ends up as
// the variations on a few lucky deals, or finds none. So there the deals are drawn from a census.
import random
import ./cards { Deal, Seat, hand_size }
import ./census
import ./hidden { Hidden }
import ./ride { View }

const swaps_per_round = 20
const most_rounds_stuck = 10

// A step is rare if fewer than one random deal in this many keeps it.
const deals_per_rare_step = 40

// A rehearsal has thousands of turns, so a computer makes do with the crowd if a census is longer.
const most_shapes_in_a_turn = 200_000

// This is enough for any book of the player's. Gwen's hand has under 1.8 million shapes. The
// rivals' book counts only tunes and echoes, which gives them under 2,000 stocks of under 2,000
// shapes.
const most_shapes_at_leisure = 6_000_000

// Deals as the one whose turn it is might picture them. If none is found that keeps every promise,
// as after a bluff, these are the ones that came closest.
pub fn imagine(view: View, count: Size, edit rng: random.Rng) -> List<Deal> {
  sample(any_deal_for(view), hidden_from(view), count, edit rng)
}

// The same, for someone with time to take a census after any step, rare or not.
pub fn imagine_at_leisure(view: View, count: Size, edit rng: random.Rng) -> List<Deal> {
  hands = hidden_from(view)
  if hands.any(hand => hand.has_answered())
      and census.draw(any_deal_for(view), hands, count, edit rng, most_shapes_at_leisure)
        is some(deals) {
    return deals
  }

  imagine(view, count, edit rng)
}

fn hidden_from(view: View) -> List<Hidden> {
  Seat.all.filter(seat => seat != view.auction.turn).map(seat => Hidden(view, seat))
}

// A deal in which the one whose turn it is has its own hand.
fn any_deal_for(view: View) -> Deal {
  var rest = copy cards.deck
  for card in view.hand {
    _ = rest.remove(rest.find(card) else panic("a hand is from the deck"))
  }

  at = view.auction.turn.first_place()
  Deal { cards: rest[..at] + view.hand + rest[at..] }
}

// Deals as someone who has heard the hums, but holds no cards, might picture them.
pub fn imagine_as_onlooker(view: View, count: Size, edit rng: random.Rng) -> List<Deal> {
  sample(Deal { cards: cards.deck }, Seat.all.map(seat => Hidden(view, seat)), count, edit rng)
}

fn sample(start: Deal, hands: [Hidden], count: Size, edit rng: random.Rng) -> List<Deal> {
  var guesses = List.filled_by(count, _ => Guess(start, hands, edit rng)), rounds_stuck = 0
  if hands.any(hand => has_rare_step(hand, guesses))
      and census.draw(start, hands, count, edit rng, most_shapes_in_a_turn) is some(deals) {
    return deals
  }

  while rounds_stuck < most_rounds_stuck {
    furthest = furthest_of(guesses)
    if furthest == 0 { break }
    if guesses.any(guess => guess.distance() < furthest) {
      guesses.retain(guess => guess.distance() < furthest)
      refill(edit guesses, hands, count, edit rng)
      rounds_stuck = 0
    } else {
      // All are equally far, so each looks for a way to get closer.
      for edit guess in guesses {
        for _ in 0..swaps_per_round { guess.try_swap(hands, guess.distance(), edit rng) }
      }

      rounds_stuck += 1
    }
  }

  guesses.map(guess => guess.deal)
}

fn has_rare_step(hand: Hidden, random_deals: [Guess]) -> Bool {
  hand.heard.any(heard => {
    :step(said) = heard else return false
    keeping = random_deals.count(guess => said.is_kept_by(guess.deal.hand(hand.seat)))
    keeping * deals_per_rare_step < random_deals.size
  })
}

// Adds variations on these guesses, none of them further from the promises than the furthest is.
fn refill(edit guesses: List<Guess>, hands: [Hidden], count: Size, edit rng: random.Rng) {
  survivors = guesses.size
  furthest = furthest_of(guesses)
  for _ in survivors..count {
    var variation = guesses[rng.below(survivors)]
    for _ in 0..swaps_per_round { variation.try_swap(hands, furthest, edit rng) }
    guesses.push(variation)
  }
}

fn furthest_of(guesses: [Guess]) -> Int {
  guesses.map(guess => guess.distance()).max() else panic("at least one deal is imagined")
}

// An imagined deal, and how far each hidden hand in it is from its promises.
type Guess { deal: Deal, distances: List<Int> }

// Deals the hidden cards afresh.
fn Guess.new(take deal: Deal, hands: [Hidden], edit rng: random.Rng) -> Guess {
  var loose = hands.flat_map(hand => copy deal.hand(hand.seat))
  rng.shuffle(edit loose)
  for at, card in loose {
    deal.cards[hands[at / hand_size].seat.first_place() + at % hand_size] = card
  }

  distances = hands.map(hand => hand.distance_in(deal))
  Guess { deal, distances }
}

fn Guess.distance(self) -> Int { @distances.sum() }

// Swaps two cards between hidden hands, unless the deal's distance would then be over the limit.
fn Guess.try_swap(edit self, hands: [Hidden], limit: Int, edit rng: random.Rng) {
  first = rng.below(hands.size)
  second = (first + 1 + rng.below(hands.size - 1)) % hands.size
  from = hands[first].seat.first_place() + rng.below(hand_size)
  to = hands[second].seat.first_place() + rng.below(hand_size)
  @deal.cards.swap(from, to)

  untouched = @distance() - @distances[first] - @distances[second]
  first_distance = hands[first].distance_in(@deal)
  second_distance = hands[second].distance_in(@deal)
  if untouched + first_distance + second_distance > limit {
    @deal.cards.swap(from, to)
  } else {
    @distances[first] = first_distance
    @distances[second] = second_distance
  }
}
