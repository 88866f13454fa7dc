// A hand that can't be seen, and all that its hums have said of it.
import ../cards { Card, Deal, Seat }
import ../message { Message }
import ../ride { View }

internal data Hidden { seat: Seat, heard: List<Message> }

internal fn Hidden.new(view: View, seat: Seat) -> Hidden {
  bids = view.auction.bids.filter(bid => bid.seat == seat)
  Hidden { seat, heard: bids.map(bid => view.books.message(bid)) }
}

internal fn Hidden.has_answered(self) -> Bool { @heard.any(heard => heard is :step(_)) }

internal fn Hidden.could_be(self, hand: [Card]) -> Bool {
  @heard.all(heard => heard.is_kept_by(hand))
}

internal fn Hidden.distance_in(self, deal: Deal) -> Int {
  @heard.sum(heard => heard.distance(deal.hand(@seat)))
}

internal fn Hidden.tells_apart(self, one: Card, other: Card) -> Bool {
  @heard.any(heard => heard.tells_apart(one, other))
}
