// Guessing at hidden hands, by imagining deals that fit everything that either pair has promised.
//
// Dealing at random until one fits would take too long once a few promises are out. So each search
// swaps hidden cards toward the promises, and then wanders among the deals that keep them.
import random
import ./cards { Card, Deal, Seat, Tune, hand_size }
import ./promise { Promise }
import ./ride { View }

const deals_per_search = 8
const swaps_to_fit = 1500
const swaps_to_settle = 60  // A deal that has only just come to fit would favor the barest hands.
const swaps_between_deals = 20

// Deals as the one whose turn it is might picture them. If none is found that keeps every promise,
// as after a bluff, these are the ones that came closest.
pub fn imagine(view: View, searches: Size, edit rng: random.Rng) -> List<Deal> {
  seat = view.auction.turn
  var hidden = copy cards.deck
  for card in view.hand {
    _ = hidden.remove(hidden.find(card) else panic("a hand is from the deck"))
  }

  at = Int(seat) * hand_size
  start = Deal { cards: hidden[..at] + view.hand + hidden[at..] }
  sample(Search(view, start, Seat.all.filter(other => other != seat)), searches, edit rng)
}

// Deals as someone who has heard the hums, but holds no cards, might picture them.
pub fn imagine_as_onlooker(view: View, searches: Size, edit rng: random.Rng) -> List<Deal> {
  sample(Search(view, Deal { cards: cards.deck }, Seat.all), searches, edit rng)
}

fn sample(take search: Search, searches: Size, edit rng: random.Rng) -> List<Deal> {
  var deals = List<Deal>(), closest = Int.max_value()
  for _ in 0..searches {
    search.restart(edit rng)
    for _ in 0..swaps_to_fit {
      if search.distance() == 0 { break }
      search.try_swap(edit rng)
    }

    for _ in 0..swaps_to_settle { search.try_swap(edit rng) }
    for _ in 0..deals_per_search {
      for _ in 0..swaps_between_deals { search.try_swap(edit rng) }
      if search.distance() < closest {
        closest = search.distance()
        deals.clear()
      }

      if search.distance() == closest { deals.push(search.deal) }
    }
  }

  deals
}

type Heard { promise: Promise, tune: Tune }

// A hidden hand: what it has promised, and how far the imagined cards are from that.
type Hidden { seat: Seat, heard: List<Heard>, distance: Int = 0 }

fn Hidden.distance_in(self, deal: Deal) -> Int {
  @heard.sum(heard => heard.promise.distance(deal.hand(@seat), heard.tune))
}

type Search { deal: Deal, hands: List<Hidden> }

fn Search.new(view: View, deal: Deal, hidden_seats: [Seat]) -> Search {
  hands = hidden_seats.map(seat => {
    bids = view.auction.bids.filter(bid => bid.seat == seat)
    heard = bids.map(bid => Heard { promise: view.books.meaning(bid), tune: bid.hum.tune })
    Hidden { seat, heard }
  })

  Search { deal, hands }
}

fn Search.distance(self) -> Int { @hands.sum(hand => hand.distance) }

// Deals the hidden cards afresh.
fn Search.restart(edit self, edit rng: random.Rng) {
  var loose = @hands.flat_map(hand => copy @deal.hand(hand.seat))
  rng.shuffle(edit loose)
  for at, card in loose {
    @deal.cards[Int(@hands[at / hand_size].seat) * hand_size + at % hand_size] = card
  }

  for edit hand in @hands { hand.distance = hand.distance_in(@deal) }
}

// Swaps two cards between hidden hands, unless that takes the deal further from the promises.
fn Search.try_swap(edit self, edit rng: random.Rng) {
  first = rng.below(@hands.size)
  second = (first + 1 + rng.below(@hands.size - 1)) % @hands.size
  from = Int(@hands[first].seat) * hand_size + rng.below(hand_size)
  to = Int(@hands[second].seat) * hand_size + rng.below(hand_size)
  @deal.cards.swap(from, to)

  first_distance = @hands[first].distance_in(@deal)
  second_distance = @hands[second].distance_in(@deal)
  if first_distance + second_distance > @hands[first].distance + @hands[second].distance {
    @deal.cards.swap(from, to)
  } else {
    @hands[first].distance = first_distance
    @hands[second].distance = second_distance
  }
}
