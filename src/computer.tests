import ./book { Book, Line }
import ./cards { Card, Part, Seat }
import ./helpers { book_of, echo_line, gag, hum, make_calls, sorted_ride }
import ./guessing/distance
import ./message { Message }
import ./ride { Books }
import ./stock_books

test "the partner hums by the player's definitions" {
  // Gwen has ten Canaries, and only 2A is left for such a hand below the seventh level.
  var rng = random.new(1)
  ride = sorted_ride(gag("0 canary", up_to: 6) + "\n2A = 9+ canary", opener: :gwen)
  expect choose(ride.view(), edit rng) == :hum(hum("2A"))
}

test "the partner passes if its hand contradicts every hum" {
  var rng = random.new(1)
  expect choose(sorted_ride(gag("0 canary"), opener: :gwen).view(), edit rng) == :pass
}

test "the partner acts on what a hum promised, and not on the cards behind it" {
  var ride = sorted_ride("1A = 4 echoes, 2 canary, 7 drift"), rng = random.new(1)
  ride.bluff(:hum(hum("1A")))
  make_calls(edit ride, "-")
  expect choose(ride.view(), edit rng) == :hum(hum("8C"))
}

test "a computer's call doesn't depend on hands that it can't see" (seed: Int) {
  var rng = random.new(seed)
  deal = Deal.shuffled(edit rng)
  other = Deal { cards: deal.cards[..39].reversed() + deal.hand(:mair) }
  books = Books { us: Book(), rivals: book_of("1* = 4+ this") }
  var first = Ride(deal, books, :mair), first_rng = random.new(seed)
  var second = Ride(other, books, :mair), second_rng = random.new(seed)
  expect take_turn(edit first, edit first_rng) == take_turn(edit second, edit second_rng)
}

// Two deals differ by one card that two seats have traded. For as long as the humming is the same
// in both, the other two seats can't tell them apart.
test "at no point in the humming does a computer's call depend on hands that it can't see" {
  set_time_limit(120s)
  (seed, trader) = (each(0..6), each(Seat.all))
  var rng = random.new(seed)
  deal = Deal.shuffled(edit rng)
  var traded = copy deal
  traded.cards.swap(trader.first_place(), trader.next().first_place())
  books = Books { us: stock_books.starter(), rivals: stock_books.rivals() }
  var first = Ride(deal, books, :you), first_rng = copy rng
  var second = Ride(traded, books, :you), second_rng = copy rng
  while first.auction == second.auction and not first.auction.is_over() {
    seat = first.auction.turn
    calls = (take_turn(edit first, edit first_rng), take_turn(edit second, edit second_rng))
    if seat != trader and seat != trader.next() { expect calls.0 == calls.1 }
  }
}

test "under any book, the humming ends and every promise is kept" (
  lines: List<Line>,
  seed: Int,
  opener: Seat,
) {
  set_time_limit(120s)
  var rng = random.new(seed), ours = Book()
  for line in lines { _ = ours.define(line) }
  var ride = Ride(Deal.shuffled(edit rng), Books { us: ours, rivals: Book() }, opener)
  finish(edit ride, edit rng)
  for bid in ride.auction.bids.filter(bid => bid.seat.pair == :us) {
    said: Message = if bid.step is some(step) {
      :step(step)
    } else {
      :by_the_book(ours.meaning(bid.hum, bid.partners_hum), bid.hum.tune)
    }

    expect distance.from_message(said, ride.deal.hand(bid.seat)) == 0
  }
}

test "the partner doesn't outbid you with a song that it expects to fail" {
  var ride = sorted_ride(""), rng = random.new(1)
  make_calls(edit ride, "7A -")
  expect choose(ride.view(), edit rng) == :pass
}

test "letting a hum stand is worth what the thinker's own pair would gain by it" {
  (calls, worth) = each(("2A", -2.0), ("2A -", 2.0), ("5A", 15.0), ("5A -", -15.0), ("-", 0.0))
  var ride = sorted_ride("")
  make_calls(edit ride, calls)
  expect worth_of_passing(ride.view(), [ride.deal]) == worth
}

test "an answer is news as far as the asker can't foresee it, if there's room for it" {
  (code, answers, bits) = each(
    ("1A", "0 echoes", 1.0),
    ("1C", "0 this; 1 echo", 1.0),
    ("1A", "0 this", 0.0),
    ("8B", "0 echoes", 1.0),
    ("8C", "0 echoes", 0.0),
  )

  ride = sorted_ride("{code} = nothing ask {answers}")
  expect news_in_answer(imagined_answers(ride.view(), hum(code), two_deals())) == bits
}

// The unshuffled deal, and the same with Gwen's hand and Mair's exchanged.
fn two_deals() -> List<Deal> {
  [
    Deal { cards: cards.deck },
    Deal { cards: cards.deck[..26] + cards.deck[39..] + cards.deck[26..39] },
  ]
}

test "the answers that an asker imagines are those that it would get if the rival passed" {
  asking = each(auction.ladder)
  meant = each("nothing", "nothing ask 0 echoes", "nothing ask 5+ this; 1 echo; 3 next")
  ride = sorted_ride("{asking.code()} = {meant}")
  imagined = imagined_answers(ride.view(), asking, two_deals())
  for at, deal in two_deals() {
    var played = Ride(deal, ride.books, :you)
    make_calls(edit played, "{asking.code()} -")
    expect imagined.map(steps => steps[at]) == played.view().right_step()
  }
}

test "a hum that asks is weighed by each deal's step, for the song that stands and a better one" {
  bid = sorted_ride("").view().bid(hum("4D"))
  answers: List<Hum> = [hum("5A"), hum("5C")]

  // 5A is made, and 6B would be better. 5C is two short, and has passed the 4D and 5B that are
  // made.
  outlooks: List<List<Size>> = [[5, 6, 3, 4], [3, 5, 3, 4]]
  expect worth_of_humming(bid, none, outlooks, 0.0) == 6.0
  expect worth_of_humming(bid, answers, outlooks, 0.0) == (15.0 - 30.0) / 2.0
  expect worth_of_humming(bid, answers, outlooks, 1.0) == -7.5 + 0.4 * 7.5
}

test "a computer asks with a hum that promises nothing, which it wouldn't make otherwise" {
  (line, is_hummed) = each((echo_line, true), ("open 1A = nothing", false))
  var rng = random.new(1)
  books = Books { us: book_of(line), rivals: Book() }
  deals = List.filled_by(10, _ => Deal.shuffled(edit rng))
  calls = deals.map(deal => choose(Ride(deal, books, :gwen).view(), edit rng))
  expect calls.has(:hum(hum("1A"))) == is_hummed
}

// Only your hand and Gwen's matter to your song, so the rivals' are left as they are.
fn deal_with(yours: [(Tune, Part, Size)]) -> Deal {
  hand = yours.flat_map(((tune, part, count)) => List.filled(count, Card.fragment(tune, part)))
  Deal { cards: hand + cards.deck[13..] }
}

test "the partner outbids your answer to lose fewer points, but not an ordinary hum" {
  (meant, call) = each(("nothing ask 0 echoes", Call.hum(hum("5C"))), ("nothing", Call.pass))
  var ride = sorted_ride("3D = {meant}\n4* = 0 Canary", opener: :gwen)
  make_calls(edit ride, "3D - 4A -")
  deals = [
    deal_with([
      (:anvil, :opening, 2),
      (:anvil, :middle, 4),
      (:anvil, :close, 4),
      (:drift, :middle, 2),
      (:drift, :close, 1),
    ]),
    deal_with([
      (:anvil, :opening, 2),
      (:anvil, :middle, 4),
      (:anvil, :close, 4),
      (:bell, :close, 3),
    ]),
    deal_with([
      (:anvil, :opening, 3),
      (:anvil, :middle, 4),
      (:anvil, :close, 4),
      (:bell, :close, 2),
    ]),
  ]

  expect worth_of_passing(ride.view(), deals) == -25.0
  expect best_call(ride.view(), deals, deals) == call
  make_calls(edit ride, "5C -")
  expect worth_of_passing(ride.view(), deals) == -5.0
}

// The highest that a hum takes its pair if the rival passes, when `echo_line` is the only question.
fn reach(view: View, made: Hum) -> Hum {
  if view.message(made).question() is none { made } else { hum("1D") }
}

test "a limit changes no call, except one that would have taken its own pair above it" {
  set_time_limit(120s)
  (seed, limit) = (each(0..6), hum(each("1A", "1C", "1D", "3B", "4D")))
  var rng = random.new(seed), ours = stock_books.starter()
  _ = ours.define(book.parse_line(echo_line))
  free = Books { us: ours, rivals: stock_books.rivals() }
  ours.limit = limit
  var ride = Ride(Deal.shuffled(edit rng), Books { ..free, us: ours }, Seat.all[seed % 4])
  while not ride.auction.is_over() {
    view = ride.view()
    var free_rng = copy rng
    unlimited = choose(View { ..view, books: free }, edit free_rng)
    call = choose(view, edit rng)
    is_bound = view.auction.turn.pair == :us and view.right_step() is none
    if is_bound and unlimited is :hum(wanted) and reach(view, wanted).is_above(limit) {
      expect call is not :hum(chosen) or not reach(view, chosen).is_above(limit)
    } else {
      expect call == unlimited
    }

    ride.call(call)
  }
}

test "a limit bars no question that has no room for its steps" {
  (code, is_barred) = each(("7D", false), ("8A", true), ("8B", false), ("8C", false))
  ride = sorted_ride("limit 8C\n{code} = nothing ask 0 echoes; 1 echo")
  expect asks_above_limit(ride.view(), hum(code)) == is_barred
}
