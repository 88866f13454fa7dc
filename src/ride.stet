// One ride up the shaft: a deal, the humming, and the song at the surface.
import ./auction { Auction, Bid, Call, Hum }
import ./book { Book }
import ./cards { Card, Deal, Seat }
import ./meaning { Meaning }
import ./promise { is_true_of }
import ./score { Award }
import ./verses { Verse }

pub data Books { us: Book, rivals: Book }

// What a hum meant, by the book of the pair that made it.
pub fn Books.meaning(self, bid: Bid) -> Meaning {
  claim if bid.seat is :you | :gwen { result == @us.meaning(bid.hum, bid.answering) }
  claim if bid.seat is :idris | :mair { result == @rivals.meaning(bid.hum, bid.answering) }

  match bid.seat.pair {
    :us => @us.meaning(bid.hum, bid.answering)
    :rivals => @rivals.meaning(bid.hum, bid.answering)
  }
}

// All that whoever has the turn may know.
pub data View { hand: List<Card>, auction: Auction, books: Books }

pub fn View.bid(self, hum: Hum) -> Bid {
  Bid { seat: @auction.turn, hum, answering: @auction.partners_hum() }
}

pub fn View.meaning(self, hum: Hum) -> Meaning { @books.meaning(@bid(hum)) }
pub fn View.is_honest(self, hum: Hum) -> Bool { @meaning(hum).promise.is_kept_by(@hand, hum.tune) }

// The ride has its own copy of the books, so no later edit can change what a hum meant.
pub type Ride { pub readonly deal: Deal, pub readonly books: Books, pub readonly auction: Auction }
  // Nobody but the player ever hums something that their hand contradicts.
  claim every bid in @auction.bids {
    bid.seat == :you or is_true_of(@books.meaning(bid).promise, @deal.hand(bid.seat), bid.hum.tune)
  }
  claim every method { @deal == old @deal and @books == old @books }

// The hand doesn't keep the hum's promise.
pub data Contradiction { hum: Hum }

pub fn Ride.new(deal: Deal, books: Books, opener: Seat) -> Ride {
  claim result.deal == deal and result.books == books and result.auction == Auction(opener)

  Ride { deal, books, auction: Auction(opener) }
}

pub fn Ride.view(self) -> View {
  claim result.hand == @deal.hand(@auction.turn)
  claim result.auction == @auction and result.books == @books

  View { hand: copy @deal.hand(@auction.turn), auction: @auction, books: @books }
}

// Makes an honest call for whoever has the turn.
pub fn Ride.call(edit self, call: Call) {
  claim succeeds == (old self).view().allows(call)
  claim if fails { self == old self } else { auction.is_after(@auction, old @auction, call) }

  if @auction.refusal(call) is some(reason) { fail reason }
  if call is :hum(hum) and not @view().is_honest(hum) { fail Contradiction { hum } }
  @auction.call(call)
}

pub fn View.allows(self, call: Call) -> Bool {
  // A hum is barred only if it's too low or too late, or the hand contradicts it.
  claim result
    == (@auction.refusal(call) is none
      and (call is not :hum(hum) or {
        spec bid = Bid { seat: @auction.turn, hum, answering: @auction.partners_hum() }
        is_true_of(@books.meaning(bid).promise, @hand, hum.tune)
      }))

  @auction.refusal(call) is none and (call is not :hum(hum) or @is_honest(hum))
}

// Makes a call for the player, whatever their hand holds.
pub fn Ride.bluff(edit self, call: Call) {
  require @auction.turn == :you
  claim succeeds == ((old @auction).refusal(call) is none)
  claim if fails { self == old self } else { auction.is_after(@auction, old @auction, call) }

  @auction.call(call)
}

pub data Song { top: Bid, verses: List<Verse>, award: Award }

// What the top bidders sing. There's no song if nobody hummed.
pub fn Ride.song(self) -> Song? {
  claim (result is none) == @auction.bids.is_empty()
  claim if result is some(song) {
    spec pool = @deal.hand(song.top.seat) + @deal.hand(song.top.seat.partner())
    song.top == @auction.bids.last()
      and verses.can_sing(song.verses, pool, song.top.hum.tune)
      and song.verses.size == verses.most_verses(pool, song.top.hum.tune)
      and (song.award.pair == song.top.seat.pair) == (song.verses.size >= song.top.hum.verses)
      and song.award == score.award(song.top, song.verses.size)
  }

  top = try @auction.top()
  sung = verses.assemble(@deal.pooled(top.seat), top.hum.tune)
  Song { top, verses: sung, award: score.award(top, sung.size) }
}
