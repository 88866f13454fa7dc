// The deck: fragments of four tunes, and echoes that stand for any fragment.
import random

// Listed from the lowest pitch to the highest.
pub table Tune | title: Str | letter: Str {
  anvil        | "Anvil"    | "A"
  bell         | "Bell"     | "B"
  canary       | "Canary"   | "C"
  drift        | "Drift"    | "D"
}

// The tune that a song in this one may borrow from.
pub fn Tune.next(self) -> Tune {
  // It's one step up in pitch, and the highest borrows from the lowest.
  claim Int(result) == (Int(self) + 1) % 4

  match self {
    :anvil => :bell
    :bell => :canary
    :canary => :drift
    :drift => :anvil
  }
}

pub type Part = opening | middle | close
pub type Card = fragment(Tune, Part) | echo

pub const copies = 4
pub const hand_size = 13

// One of each different card.
pub const kinds: List<Card> = list_kinds()
pub const deck: List<Card> = kinds.flat_map(card => List.filled(copies, card))

fn list_kinds() -> List<Card> {
  Tune.all.flat_map(tune => Part.all.map(part => Card.fragment(tune, part))) + [Card.echo]
}

pub fn held(cards: [Card], card: Card) -> Size {
  claim result == cards.filter(each => each == card).size

  cards.count(each => each == card)
}

// Listed in the order of play. Partners stand opposite each other.
pub table Seat | title: Str | pair: Pair {
  you          | "You"      | :us
  idris        | "Idris"    | :rivals
  gwen         | "Gwen"     | :us
  mair         | "Mair"     | :rivals
}

pub table Pair | title: Str {
  us           | "You and Gwen"
  rivals       | "Idris and Mair"
}

pub fn Pair.other(self) -> Pair {
  if self == :us { :rivals } else { :us }
}

pub fn Seat.next(self) -> Seat {
  claim Int(result) == (Int(self) + 1) % 4 and result.pair != @pair

  match self {
    :you => :idris
    :idris => :gwen
    :gwen => :mair
    :mair => :you
  }
}

pub fn Seat.partner(self) -> Seat {
  claim result != self and result.pair == @pair

  @next().next()
}

// The whole deck, in four hands: the first 13 cards are the first seat's, and so on.
pub data Deal { cards: List<Card> } where cards.size == 4 * hand_size

pub fn Deal.shuffled(edit rng: random.Rng) -> Deal {
  claim is_permutation(result.cards, deck)

  var cards = copy deck
  rng.shuffle(edit cards)
  Deal { cards }
}

// Where this seat's hand starts in a deal's cards.
pub fn Seat.first_place(self) -> Size { Int(self) * hand_size }

pub fn Deal.hand(self, seat: Seat) -> [Card] {
  @cards[seat.first_place()..seat.first_place() + hand_size]
}

// The cards of this seat and its partner, together.
pub fn Deal.pooled(self, seat: Seat) -> List<Card> { @hand(seat) + @hand(seat.partner()) }

// No card is in two hands, and none is left out.
pub proof fn hands_share_out_the_deal(deal: Deal) {
  claim deal.hand(:you) + deal.hand(:idris) + deal.hand(:gwen) + deal.hand(:mair) == deal.cards
  claim every seat: Seat { deal.hand(seat).size == 13 }
}
