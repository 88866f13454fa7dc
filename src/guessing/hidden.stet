// A hand that can't be seen, and all that its hums have said of it.
import ../cards { Card, Deal, Seat, Tune }
import ../message { Message }
import ../promise { Promise }
import ../ride { View }
import ../step { Step }
import ./distance

internal data Hidden { seat: Seat, heard: List<Message> }

internal fn Hidden.new(view: View, seat: Seat) -> Hidden {
  bids = view.auction.bids.filter(bid => bid.seat == seat)
  Hidden { seat, heard: bids.map(bid => view.books.message(bid)) }
}

internal fn Hidden.has_answered(self) -> Bool { @heard.any(heard => heard is :step(_)) }

internal fn Hidden.could_be(self, hand: [Card]) -> Bool {
  @heard.all(heard => heard.is_kept_by(hand))
}

internal fn Hidden.distance_in(self, deal: Deal) -> Int {
  @heard.sum(heard => distance.from_message(heard, deal.hand(@seat)))
}

// If this is false, the hums are as true of the hand with one of these cards as with the other.
internal fn Hidden.tells_apart(self, one: Card, other: Card) -> Bool {
  @heard.any(heard => match heard {
    :by_the_book(meant, tune) => promise_tells_apart(meant.promise, one, other, tune)
    :step(said) => step_tells_apart(said, one, other)
  })
}

fn step_tells_apart(said: Step, one: Card, other: Card) -> Bool {
  (said.answer is some(promised) and promise_tells_apart(promised, one, other, said.tune))
    or said.denied.any(earlier => promise_tells_apart(earlier, one, other, said.tune))
}

// Whether any clause counts one of these cards and not the other.
fn promise_tells_apart(promised: Promise, one: Card, other: Card, hummed: Tune) -> Bool {
  promised.ways.any(
    way => way.any(clause => clause.counts(one, hummed) != clause.counts(other, hummed))
  )
}
