import ./book { Book, Line }
import ./cards { Seat }
import ./helpers { hum, make_calls, sorted_ride }
import ./ride { Books }
import ./stock_books

test "the partner hums by the player's definitions" {
  // Gwen has ten Canaries, and only 2A is left for such a hand below the seventh level.
  closed = [1, 2, 3, 4, 5, 6].map(level => "{level}* = 0 canary").join("\n")
  var rng = random.new(1)
  ride = sorted_ride(closed + "\n2A = 9+ canary", opener: :gwen)
  expect choose(ride.view(), edit rng) == :hum(hum("2A"))
}

test "the partner passes if its hand contradicts every hum" {
  closed = [1, 2, 3, 4, 5, 6, 7, 8].map(level => "{level}* = 0 canary").join("\n")
  var rng = random.new(1)
  expect choose(sorted_ride(closed, opener: :gwen).view(), edit rng) == :pass
}

test "the partner acts on what a hum promised, and not on the cards behind it" {
  var ride = sorted_ride("1A = 4 echoes, 2 canary, 7 drift"), rng = random.new(1)
  ride.bluff(:hum(hum("1A")))
  make_calls(edit ride, "-")
  expect choose(ride.view(), edit rng) == :hum(hum("8C"))
}

test "a computer's call doesn't depend on hands that it can't see" (seed: Int) {
  var rng = random.new(seed)
  deal = Deal.shuffled(edit rng)
  other = Deal { cards: deal.cards[..39].reversed() + deal.hand(:mair) }
  books = Books { us: Book(), rivals: book.parse("1* = 4+ this") }
  var first = Ride(deal, books, :mair), first_rng = random.new(seed)
  var second = Ride(other, books, :mair), second_rng = random.new(seed)
  expect take_turn(edit first, edit first_rng) == take_turn(edit second, edit second_rng)
}

// Two deals differ by one card that two seats have traded. For as long as the humming is the same
// in both, the other two seats can't tell them apart.
test "later in the humming, a call still doesn't depend on hands that it can't see" {
  set_time_limit(120s)
  (seed, trader) = (each(0..6), each(Seat.all))
  var rng = random.new(seed)
  deal = Deal.shuffled(edit rng)
  var traded = copy deal
  traded.cards.swap(13 * Int(trader), 13 * Int(trader.next()))
  books = Books { us: stock_books.starter(), rivals: stock_books.rivals() }
  var first = Ride(deal, books, :you), first_rng = copy rng
  var second = Ride(traded, books, :you), second_rng = copy rng
  while first.auction == second.auction and not first.auction.is_over() {
    seat = first.auction.turn
    calls = (take_turn(edit first, edit first_rng), take_turn(edit second, edit second_rng))
    if seat != trader and seat != trader.next() { expect calls.0 == calls.1 }
  }
}

test "under any book, the humming ends and every promise is kept" (
  lines: List<Line>,
  seed: Int,
  opener: Seat,
) {
  set_time_limit(120s)
  var rng = random.new(seed), ours = Book()
  for line in lines { _ = ours.define(line) }
  var ride = Ride(Deal.shuffled(edit rng), Books { us: ours, rivals: Book() }, opener)
  finish(edit ride, edit rng)
  for bid in ride.auction.bids.filter(bid => bid.seat.pair == :us) {
    expect ours.meaning(bid.hum, bid.answering).promise
        .distance(ride.deal.hand(bid.seat), bid.hum.tune)
      == 0
  }
}

test "the partner doesn't outbid you with a song that it expects to fail" {
  var ride = sorted_ride(""), rng = random.new(1)
  make_calls(edit ride, "7A -")
  expect choose(ride.view(), edit rng) == :pass
}

test "letting a hum stand is worth what the thinker's own pair would gain by it" {
  (calls, worth) = each(("2A", -2.0), ("2A -", 2.0), ("5A", 15.0), ("5A -", -15.0), ("-", 0.0))
  var ride = sorted_ride("")
  make_calls(edit ride, calls)
  expect worth_of_passing(ride.view(), [ride.deal]) == worth
}
