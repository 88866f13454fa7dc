// How a computer player decides what to hum.
import random
import ./auction { Bid, Call, Hum, rung }
import ./cards { Deal, Tune }
import ./guessing/inference
import ./message { is_true_of }
import ./ride { Ride, View, is_after, questions_reach_the_partner }
import ./score
import ./verses

const imagined_deals = 160
const onlooker_deals = 80

// A hum that tells or asks something may lead to a better one. These set how much of the way
// to the best song it's expected to get the pair, by the bits of news that it carries.
const most_trust = 0.8
const bits_for_half_trust = 1.0

// Makes the call for whoever has the turn. `choose` is shown only that seat's view.
pub fn take_turn(edit ride: Ride, edit rng: random.Rng) -> Call {
  require not ride.auction.is_over()
  claim ride.deal == old ride.deal and ride.books == old ride.books
  claim is_after(ride.auction, (old ride).view(), result)
  claim if (old ride).view().right_step() is some(right) { result == :hum(right) }

  // Only an answer can be above the limit in the caller's own book.
  spec own = if old ride.auction.turn is :you | :gwen {
    old ride.books.us
  } else {
    old ride.books.rivals
  }

  claim is_within(result, own.limit) or (old ride).view().question_status() is :asked(_)

  // How many numbers a choice uses depends on the hand. If it drew them from the generator that all
  // the seats share, that hand would sway the others' later calls.
  var own_rng = random.new(rng.next())
  call = choose(ride.view(), edit own_rng)
  ride.call(call) catch _ { panic("the computer only chooses calls that are allowed") }
  call
}

spec fn is_within(call: Call, limit: Hum?) -> Bool {
  call is not :hum(hum) or limit is not some(highest) or rung(hum) <= rung(highest)
}

pub fn choose(view: View, edit rng: random.Rng) -> Call {
  require not view.auction.is_over()
  claim view.allows(result)
  claim if result is :hum(hum) { is_true_of(view.message(hum), view.hand) }
  claim is_within(result, own_limit(view)) or view.question_status() is :asked(_)
  claim result is not :hum(hum) or not asks_above_limit(view, hum)

  // An answer is no choice, so it's given even if it's above the limit.
  if view.right_step() is some(right) { return :hum(right) }

  deals = inference.imagine(view, imagined_deals, edit rng)
  onlookers = inference.imagine_as_onlooker(view, onlooker_deals, edit rng)
  best_call(view, deals, onlookers)
}

// The call that's worth most in these imagined deals, on a turn with no question to answer.
fn best_call(view: View, deals: [Deal], onlookers: [Deal]) -> Call {
  proved require view.allows(:pass)
  claim view.allows(result) and is_within(result, own_limit(view))
  claim result is not :hum(hum) or not asks_above_limit(view, hum)

  outlooks = deals.map(deal => Tune.all.map(tune => {
    verses.most_verses(deal.pooled(view.auction.turn), tune)
  }))

  // An answer is no wish to sing that tune.
  partner_wants_top =
    view.auction.top() is some(top) and top.seat == view.auction.turn.partner() and top.step is none
  limit = own_limit(view)
  var best = Call.pass, best_worth = worth_of_passing(view, deals)
  for hum in auction.ladder {
    invariant view.allows(best)  // It starts as a pass, and only an allowed hum replaces it.

    if limit is some(highest) and hum.is_above(highest) { break }
    if not view.allows(:hum(hum)) or asks_above_limit(view, hum) { continue }
    answers = imagined_answers(view, hum, deals)
    bits = news(view, hum, onlookers) + news_in_answer(answers)
    worth = worth_of_humming(view.bid(hum), answers, outlooks, bits)

    // The partner may know more than its hum could say. Without this, two partners would keep
    // rescuing each other into ever worse songs.
    if partner_wants_top and worth < 0.0 { continue }
    if worth > best_worth {
      best = :hum(hum)
      best_worth = worth
    }
  }

  best
}

// A limit goes with its book, which a rehearsal gives to each pair of seats in turn.
fn own_limit(view: View) -> Hum? { view.books.used_by(view.auction.turn.pair).limit }

// Whether the hum asks a question whose last step would be above the limit, if the rival passed.
// One with no room for its steps would lapse, and so calls for none.
fn asks_above_limit(view: View, hum: Hum) -> Bool {
  limit = own_limit(view) else return false
  question = view.message(hum).question() else return false
  hum.raised_by(question.step_count()) is some(last) and last.is_above(limit)
}

// The points to expect if the top hum stands.
fn worth_of_passing(view: View, deals: [Deal]) -> F64 {
  top = view.auction.top() else return 0.0
  mean(deals, deal => {
    made = verses.most_verses(deal.pooled(top.seat), top.hum.tune)
    score.award(top, made).gain_for(view.auction.turn.pair)
  })
}

// The step that the partner would hum in each deal, supposing that the rival passes. There are none
// unless the hum asks, and has room for its steps.
fn imagined_answers(view: View, hum: Hum, deals: [Deal]) -> List<Hum>? {
  question = try view.message(hum).question()
  if not ride.has_room(question, hum) { return none }
  deals.map(deal => {
    number = question.right_step(deal.hand(view.auction.turn.partner()), hum.tune)
    hum.raised_by(number) else panic("there's room for every step")
  })
}

// Each outlook has the verses that the pair would make in each tune, in one imagined deal. If the
// bid would be answered, the pair's claim in that deal is the answer.
fn worth_of_humming(take bid: Bid, answers: List<Hum>?, outlooks: [List<Size>], bits: F64) -> F64 {
  var gains = 0, best_gains = 0
  for at, outlook in outlooks {
    if answers is some(steps) { bid.hum = steps[at] }
    gains += gain(bid, outlook)
    best_gains += best_gain_from(bid, outlook)
  }

  if_it_stands = F64(gains) / F64(outlooks.size)
  with_hindsight = F64(best_gains) / F64(outlooks.size)
  trust = most_trust * bits / (bits + bits_for_half_trust)
  if_it_stands + trust * (with_hindsight - if_it_stands)
}

fn gain(bid: Bid, outlook: [Size]) -> Int {
  score.award(bid, outlook[Int(bid.hum.tune)]).gain_for(bid.seat.pair)
}

// The most that the pair could gain by this hum or a higher one, if they saw each other's cards.
fn best_gain_from(bid: Bid, outlook: [Size]) -> Int {
  var best = gain(bid, outlook)
  for tune in Tune.all {
    level = auction.Level.of(outlook[Int(tune)]) else continue
    hum = Hum { verses: level, tune }
    if hum.is_above(bid.hum) { best = max(best, score.stake(level)) }
  }

  best
}

// How many bits the hum's promise adds to what's already known of this hand.
fn news(view: View, hum: Hum, onlookers: [Deal]) -> F64 {
  said = view.message(hum)
  keeping = onlookers.count(deal => said.is_kept_by(deal.hand(view.auction.turn)))
  (F64(onlookers.size + 1) / F64(keeping + 1)).log2()
}

// How many bits the partner's answer is expected to add to what the asker knows.
fn news_in_answer(answers: List<Hum>?) -> F64 {
  steps = answers else return 0.0
  var bits = 0.0
  for hum in auction.ladder {
    chance = F64(steps.count(step => step == hum)) / F64(steps.size)
    if chance > 0.0 { bits -= chance * chance.log2() }
  }

  bits
}

fn mean<T>(items: [T], value: fn(T) -> Int) -> F64 {
  F64(items.sum(item => value(item))) / F64(items.size)
}

// Follows a computer's turn by the rival's pass. The partner never has to answer above the limit.
pub fn no_question_forces_a_step_above_the_limit(edit ride: Ride, edit rng: random.Rng) -> Bool {
  require not ride.auction.is_over()
  claim result

  asker = ride.view()
  limit = own_limit(asker) else return true
  call = take_turn(edit ride, edit rng)
  rival = ride.view()
  if not rival.allows(:pass) { return true }
  ride.call(:pass) catch _ { return false }
  proof questions_reach_the_partner(asker, call, rival, :pass, ride.view())
  ride.view().right_step() is not some(step) or not step.is_above(limit)
}

// Lets computers make every call that's left.
pub fn finish(edit ride: Ride, edit rng: random.Rng) {
  while not ride.auction.is_over() { _ = take_turn(edit ride, edit rng) }
}

// Takes a turn in two rides that differ only in their cards. The call depends on no hand but the
// caller's, and the random numbers that are left for later turns depend on no hand at all.
pub fn hidden_cards_change_no_call(
  edit first: Ride,
  edit second: Ride,
  rng: random.Rng,
) -> ProofOnly<Bool> {
  require first.auction == second.auction and first.books == second.books
  require not first.auction.is_over()
  claim result

  seat = first.auction.turn
  is_same_hand = first.deal.hand(seat) == second.deal.hand(seat)
  var first_rng = copy rng, second_rng = copy rng
  first_call = take_turn(edit first, edit first_rng)
  second_call = take_turn(edit second, edit second_rng)
  proof_only(identical(first_rng, second_rng) and (first_call == second_call or not is_same_hand))
}
