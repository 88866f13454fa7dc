import ../book
import ../cards { Card, Tune, held }
import ../helpers { book_of, hum, make_calls, sorted_ride }
import ../odds
import ../plain_rules { without }
import ../promise { Promise }
import ../ride { Books, Ride }

fn keeps(deal: Deal, seat: Seat, promised: Str) -> Bool {
  promise.parse(promised).is_kept_by(deal.hand(seat), :anvil)
}

test "imagined deals keep both pairs' promises, with the thinker's own hand and a whole deck" {
  var ride = sorted_ride("1* = 11+ this", "1* = 9+ this, 0 echoes"), rng = random.new(each(0..5))
  make_calls(edit ride, "1A 1B")
  deals = imagine(ride.view(), 80, edit rng)
  expect deals.size == 80
  for deal in deals {
    expect keeps(deal, :you, "11+ anvil") and keeps(deal, :idris, "9+ bell, 0 echoes")
    expect deal.hand(:gwen) == ride.deal.hand(:gwen)
    expect cards.kinds.all(card => held(deal.cards, card) == 4)
  }
}

test "the rivals' promises tell you about your partner's hand" {
  var ride = sorted_ride("", "1D = 4 echoes", opener: :mair), rng = random.new(1)
  make_calls(edit ride, "1D")
  expect imagine(ride.view(), 80, edit rng).all(deal => keeps(deal, :gwen, "0 echoes"))
}

test "imagined hands are about as likely as real ones" {
  var ride = sorted_ride("1A = 4+ this"), rng = random.new(1)
  make_calls(edit ride, "1A")
  imagined = imagine_as_onlooker(ride.view(), 2400, edit rng)
  real =
    List.filled_by(6000, _ => Deal.shuffled(edit rng)).filter(deal => keeps(deal, :you, "4+ anvil"))

  for (seat, promised) in [(Seat.you, "5+ anvil"), (:gwen, "3+ anvil"), (:you, "1+ echoes")] {
    imagined_percent = 100 * imagined.count(deal => keeps(deal, seat, promised)) / imagined.size
    real_percent = 100 * real.count(deal => keeps(deal, seat, promised)) / real.size
    expect (imagined_percent - real_percent).abs() <= 5
  }
}

test "after an impossible bluff, the deals come as close as they can" {
  var ride = sorted_ride("1A = 9+ echoes"), rng = random.new(1)
  ride.bluff(:hum(hum("1A")))
  deals = imagine(ride.view(), 40, edit rng)
  expect deals.size > 0 and deals.all(deal => keeps(deal, :you, "4 echoes"))
}

test "a pass says nothing about a hand, and nor does a hum's height" {
  var rng = random.new(1), same_rng = random.new(1)
  var ride = sorted_ride("1* = 4+ this", "1* = 4+ this")
  make_calls(edit ride, each("- -", "- 7B", "6A 8D"))
  expect imagine(ride.view(), 24, edit rng)
    == imagine(sorted_ride("", opener: :gwen).view(), 24, edit same_rng)
}

test "imagined deals keep a seat's earlier promises too, each as it was meant at the time" {
  var ride = sorted_ride("open 1* = 7+ this\nreply 1* = 0 echoes\nreply 2* = 1 bell")
  var rng = random.new(1)
  make_calls(edit ride, "1A - 1C - 2A")
  for deal in imagine(ride.view(), 80, edit rng) {
    expect keeps(deal, :you, "7+ anvil, 1 bell") and keeps(deal, :gwen, "0 echoes")
  }
}

test "a step is believed for what it denies too, even if that leaves only a rare hand" {
  (answers, bluffed, believed) = each(
    ("0 echoes; 1 echo", "1B", "0 echoes"),
    ("0 echoes; 1 echo", "1D", "2+ echoes"),
    ("0-3 this; 4-9 this", "1D", "10+ anvil"),
    ("2-9 this; 2+ this", "1C", "10+ anvil"),
    ("0-4 this or 5-8 this or 1+ echoes", "1C", "9+ anvil, 0 echoes"),
    ("0-3 this; 4-9 Anvil", "1D", "10+ anvil"),
    ("0-4 this/echoes; 5-10 echoes/this", "1D", "11+ anvil/echoes"),
    ("0-8 this, 0 echoes; 1+ echoes", "1D", "9+ anvil, 0 echoes"),
    ("0-5 this; 0-5 Drift", "1D", "6+ anvil, 6+ drift"),
    ("0-7 this; 0-2 echoes", "1D", "8+ anvil, 3+ echoes"),
    ("nothing; 3 echoes", "1C", "3 echoes"),
    ("0 echoes; 1 echo", "4A", "6+ anvil"),
  )

  var ride = sorted_ride("1A = nothing ask {answers}\n4A = 6+ this", opener: :gwen)
  var rng = random.new(1)
  make_calls(edit ride, "1A -")
  ride.bluff(:hum(hum(bluffed)))
  expect imagine(ride.view(), 80, edit rng).all(deal => keeps(deal, :you, believed))
}

// Against real deals, for promises and answers that are drawn at random.

// A promise of one to three ways, which this hand keeps.
fn draw_promise(hand: [Card], edit rng: random.Rng) -> Text {
  loop {
    promised = List.filled_by(1 + rng.below(3), _ => draw_way(edit rng)).join(" or ")
    if promise.parse(promised).is_kept_by(hand, :anvil) { return promised }
  }
}

fn draw_way(edit rng: random.Rng) -> Text {
  List.filled_by(1 + rng.below(2), _ => draw_clause(edit rng)).join(", ")
}

// What a clause may count, and about how many of those a hand has.
const countable = [("echoes", 1), ("anvil", 3), ("bell", 3), ("closes", 4), ("drift/echoes", 4)]

fn draw_clause(edit rng: random.Rng) -> Text {
  (group, usual) = countable[rng.below(countable.size)]
  count = rng.below(2 * usual + 2)
  if rng.chance(0.3) { return "{count} {group}" }
  if count < usual { "0-{count} {group}" } else { "{count}+ {group}" }
}

// The slow way to picture the hands that you can't see: deal them again until they fit.
fn redeal_until(take deal: Deal, edit rng: random.Rng, fits: fn(Deal) -> Bool) -> Deal {
  loop {
    rng.shuffle(edit deal.cards[13..])
    if fits(deal) { return deal }
  }
}

fn percent_keeping(deals: [Deal], seat: Seat, way: List<promise.Clause>) -> Int {
  promised = Promise { ways: [way] }
  100 * deals.count(deal => promised.is_kept_by(deal.hand(seat), :anvil)) / deals.size
}

// Imagines deals for the player, and returns them. Each has to fit, and each way to keep a seat's
// promise has to come up about as often as in real deals that fit. Callers fix their seeds, since
// any sample is unlucky once in a while.
fn check_against_real_deals(
  ride: Ride,
  pace: Pace,
  compared: [(Seat, Promise)],
  edit rng: random.Rng,
  fits: fn(Deal) -> Bool,
) -> List<Deal> {
  real = List.filled_by(1000, _ => redeal_until(ride.deal, edit rng, fits))
  imagined = match pace {
    :in_a_turn => imagine(ride.view(), 4000, edit rng)
    :at_leisure => imagine_at_leisure(ride.view(), 4000, edit rng)
  }

  expect imagined.all(dealt => fits(dealt))
  for (seat, promised) in compared {
    for way in promised.ways {
      expect (percent_keeping(imagined, seat, way) - percent_keeping(real, seat, way)).abs() <= 6
    }
  }

  imagined
}

test "whatever was promised, each way to keep it is imagined about as often as it's dealt" {
  set_time_limit(120s)
  var rng = random.new(each(0..40))
  deal = Deal.shuffled(edit rng)
  [idris, gwen, mair] = Seat.all[1..].map(seat => draw_promise(deal.hand(seat), edit rng))
    else panic("three hands are hidden")
  books = Books { us: book_of("2A = {gwen}"), rivals: book_of("1A = {idris}\n3A = {mair}") }
  var ride = Ride(deal, books, :idris)
  make_calls(edit ride, "1A 2A 3A")

  promises = [(Seat.idris, idris), (Seat.gwen, gwen), (Seat.mair, mair)].map(
    ((seat, promised)) => (seat, promise.parse(promised))
  )
  _ = check_against_real_deals(ride, :in_a_turn, promises, edit rng, dealt => {
    promises.all(((seat, promised)) => promised.is_kept_by(dealt.hand(seat), :anvil))
  })
}

fn gwens_answer(deal: Deal, answers: [Promise]) -> Size? {
  answers.find_where(answer => answer.is_kept_by(deal.hand(:gwen), :anvil))
}

test "after any answer, imagined hands are about as likely as real ones" {
  set_time_limit(120s)
  var rng = random.new(each(0..20))
  deal = Deal.shuffled(edit rng)
  answers = List.filled_by(1 + rng.below(4), _ => {
    List.filled_by(1 + rng.below(2), _ => draw_way(edit rng)).join(" or ")
  })

  books = Books { us: book_of("1A = nothing ask {answers.join("; ")}"), rivals: book.Book() }
  var ride = Ride(deal, books, :you)
  make_calls(edit ride, "1A -")
  ride.call(:hum(ride.view().right_step() else panic("Gwen was asked")))
  make_calls(edit ride, "-")

  promises = answers.map(answer => promise.parse(answer))
  clauses = promises.flat_map(promised => promised.ways.flat_map(way => way))
  compared = clauses.map(clause => (Seat.gwen, Promise { ways: [[clause]] }))
  _ = check_against_real_deals(ride, :in_a_turn, compared, edit rng, dealt => {
    gwens_answer(dealt, promises) == gwens_answer(deal, promises)
  })
}

test "after an answer and both rivals' promises, think's deals are as likely as real ones" {
  set_time_limit(120s)
  var rng = random.new(each(0..12))
  deal = Deal.shuffled(edit rng)
  (idris, mair) =
    (draw_promise(deal.hand(:idris), edit rng), draw_promise(deal.hand(:mair), edit rng))
  answers = List.filled_by(3, _ => draw_way(edit rng))
  books = Books {
    us: book_of("1A = nothing ask {answers.join("; ")}"),
    rivals: book_of("2A = {idris}\n4A = {mair}"),
  }

  var ride = Ride(deal, books, :you)
  make_calls(edit ride, "1A 2A")
  ride.call(:hum(ride.view().right_step() else panic("Gwen was asked")))
  make_calls(edit ride, "4A")

  said = ride.auction.bids.map(bid => (bid.seat, books.message(bid)))
  compared = [(Seat.idris, idris), (Seat.gwen, answers.join(" or ")), (Seat.mair, mair)].map(
    ((seat, promised)) => (seat, promise.parse("{promised} or 2+ canary openings"))
  )
  imagined = check_against_real_deals(ride, :at_leisure, compared, edit rng, dealt => {
    said.all(((seat, heard)) => heard.is_kept_by(dealt.hand(seat)))
  })

  for dealt in imagined {
    expect dealt.hand(:you) == deal.hand(:you) and without(deal.cards, dealt.cards) == []
  }
}

// Against an exact count of hands.

// The cards of each tune, and then the echoes.
fn piles(loose: [Card]) -> List<List<Card>> {
  Tune.all.map(tune => loose.filter(card => card is :fragment(its, _) and its == tune))
    + [loose.filter(card => card == :echo)]
}

// A hand for each way to take 13 of these cards by tunes and echoes, and how many are like it.
fn every_split(loose: [Card]) -> List<(List<Card>, F64)> {
  var splits: List<(List<Card>, F64)> = [([], 1.0)]
  for pile in piles(loose) {
    var longer = List<(List<Card>, F64)>()
    for (hand, alike) in splits {
      var ways = alike
      for taken in 0..=min(pile.size, 13 - hand.size) {
        longer.push((hand + pile[..taken], ways))
        ways *= F64(pile.size - taken) / F64(taken + 1)
      }
    }

    splits = longer
  }

  splits.filter(((hand, _)) => hand.size == 13)
}

// An answer that rules out a range of lengths in Anvil or Bell, more or less directly.
fn draw_length(edit rng: random.Rng) -> Text {
  (tune, other) = if rng.chance(0.7) { ("anvil", "bell") } else { ("bell", "anvil") }
  range = "{rng.below(5)}-{rng.between(4, 9)}"
  match rng.below(5) {
    0 => "0-{rng.between(1, 4)} {tune}"
    1 => "{range} {tune}/echoes"
    2 => "{range} {tune}/drift"
    3 => "{rng.between(3, 7)}-9 {other}/canary/drift"
    else => "0-{rng.between(3, 6)} {tune}, 0-{rng.between(3, 8)} {other}/echoes"
  }
}

test "however a rare answer is worded, think and the computers picture the hands that give it" {
  set_time_limit(120s)
  var rng = random.new(each(0..30))
  deck = Deal.shuffled(edit rng).cards
  splits = every_split(deck[13..])
  var answers = List<Text>(), fitting = List<(List<Card>, F64)>()
  while not (0.0 < fitting.sum(split => split.1) < splits.sum(split => split.1) / 500.0) {
    answers = List.filled_by(4, _ => draw_length(edit rng))
    denied = promise.parse(answers.join(" or "))
    fitting = splits.filter(((hand, _)) => not denied.is_kept_by(hand, :anvil))
  }

  rivals = without(deck[13..], fitting[0].0) else panic("Gwen's cards are hidden ones")
  deal = Deal { cards: deck[..13] + rivals[..13] + fitting[0].0 + rivals[13..] }
  books = Books { us: book_of("1A = nothing ask {answers.join("; ")}"), rivals: book.Book() }
  var ride = Ride(deal, books, :you)
  make_calls(edit ride, "1A - 2B -")

  imagined = imagine(ride.view(), 160, edit rng)
  for at, row in odds.think(ride.view()).lines()[3..8] {
    right = fitting.sum(((hand, alike)) => F64(piles(hand)[at].size) * alike)
      / fitting.sum(split => split.1)
    shown = row.words().list()[1].to_float() else panic("an average")
    expect (shown - right).abs() <= 0.15
    pictured = F64(imagined.sum(dealt => piles(dealt.hand(:gwen))[at].size)) / 160.0
    expect (pictured - right).abs() <= 0.8
  }
}
