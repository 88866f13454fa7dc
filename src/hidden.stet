// A hand that can't be seen, and all that its hums have said of it.
import ./cards { Card, Deal, Seat }
import ./message { Message }
import ./ride { View }

pub data Hidden { seat: Seat, heard: List<Message> }

pub fn Hidden.new(view: View, seat: Seat) -> Hidden {
  bids = view.auction.bids.filter(bid => bid.seat == seat)
  Hidden { seat, heard: bids.map(bid => view.books.message(bid)) }
}

pub fn Hidden.has_answered(self) -> Bool { @heard.any(heard => heard is :step(_)) }
pub fn Hidden.could_be(self, hand: [Card]) -> Bool { @heard.all(heard => heard.is_kept_by(hand)) }

pub fn Hidden.distance_in(self, deal: Deal) -> Int {
  @heard.sum(heard => heard.distance(deal.hand(@seat)))
}

pub fn Hidden.tells_apart(self, one: Card, other: Card) -> Bool {
  @heard.any(heard => heard.tells_apart(one, other))
}
