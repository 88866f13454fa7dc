// One ride up the shaft: a deal, the humming, and the song at the surface.
import ./auction { Auction, Bid, Call, Hum, rung }
import ./book { Book }
import ./cards { Card, Deal, Pair, Seat, Tune }
import ./meaning { Meaning }
import ./message { Message, is_true_of }
import ./promise { Promise }
import ./question { Question }
import ./score { Award }
import ./step { Step }
import ./verses { Verse }

// A rival's hum of this many verses or more makes a question lapse.
const verses_to_drown_out = 4

pub data Books { us: Book, rivals: Book }

pub fn Books.used_by(self, pair: Pair) -> read Book {
  if pair == :us { @us } else { @rivals }
}

// What the book of the pair that made a hum says of it.
fn Books.meaning(self, bid: Bid) -> Meaning {
  claim if bid.seat is :you | :gwen { result == @us.meaning(bid.hum, bid.partners_hum) }
  claim if bid.seat is :idris | :mair { result == @rivals.meaning(bid.hum, bid.partners_hum) }

  @used_by(bid.seat.pair).meaning(bid.hum, bid.partners_hum)
}

pub fn Books.message(self, bid: Bid) -> Message {
  // A step takes the place of what the book says, and never asks.
  claim if bid.step is some(step) {
    result == :step(step) and result.question() is none
  } else {
    result == :by_the_book(@meaning(bid), bid.hum.tune)
      and result.question() == @meaning(bid).question
  }

  if bid.step is some(step) { :step(step) } else { :by_the_book(@meaning(bid), bid.hum.tune) }
}

// All that whoever has the turn may know.
pub data View { hand: List<Card>, auction: Auction, books: Books }

// A question that the partner has just asked with a hum in `tune`. Its steps start above `top`.
pub data Asked { question: Question, tune: Tune, top: Hum }

pub type Lapse = drowned_out | no_room

// Whether a question is waiting for whoever has the turn. A lapse leaves an ordinary turn.
pub type QuestionStatus = unasked | asked(Asked) | lapsed(Lapse)

pub fn View.question_status(self) -> QuestionStatus {
  asking = @auction.partners_fresh_bid() else return :unasked
  question = @books.message(asking).question() else return :unasked
  top = @auction.top() else panic("the partner has hummed")
  if top.seat != asking.seat and top.hum.verses >= verses_to_drown_out {
    return :lapsed(:drowned_out)
  }

  if not has_room(question, top.hum) { return :lapsed(:no_room) }
  :asked(Asked { question, tune: asking.hum.tune, top: top.hum })
}

pub fn has_room(question: Question, top: Hum) -> Bool {
  top.raised_by(question.step_count()) is not none
}

// The hum that this hand has to answer with, if there's a question to answer.
pub fn View.right_step(self) -> Hum? {
  claim (result is not none) == (@question_status() is :asked(_))
  claim if result is some(hum) {
    @auction.refusal(:hum(hum)) is none
      and @step(:hum(hum)) is some(said)
      and step.is_true_of(said, @hand)
  }

  :asked(asked) = @question_status() else return none
  asked.top.raised_by(asked.question.right_step(@hand, asked.tune))
}

// What this call would say as an answer, if it's one of a question's steps.
fn View.step(self, call: Call) -> Step? {
  :hum(hum) = call else return none
  :asked(asked) = @question_status() else return none
  number = hum.steps_above(asked.top)
  if 1 <= number <= asked.question.step_count() {
    asked.question.step(number, asked.tune)
  } else {
    none
  }
}

pub fn View.bid(self, hum: Hum) -> Bid {
  Bid { seat: @auction.turn, hum, partners_hum: @auction.partners_hum(), step: @step(:hum(hum)) }
}

pub fn View.message(self, hum: Hum) -> Message { @books.message(@bid(hum)) }
pub fn View.is_honest(self, hum: Hum) -> Bool { @message(hum).is_kept_by(@hand) }

// The ride has its own copy of the books, so no later edit can change what a hum meant.
pub type Ride { pub readonly deal: Deal, pub readonly books: Books, pub readonly auction: Auction }
  // Nobody but the player ever hums something that their hand contradicts.
  claim every bid in @auction.bids {
    bid.seat == :you or is_true_of(@books.message(bid), @deal.hand(bid.seat))
  }
  claim every method { @deal == old @deal and @books == old @books }

// The hand doesn't keep the hum's promise.
pub data Contradiction { hum: Hum }

// The partner has asked, and the call isn't the step that's right for the hand.
pub data Unanswered { right_step: Hum }

pub fn Ride.new(deal: Deal, books: Books, opener: Seat) -> Ride {
  claim result.deal == deal and result.books == books and result.auction == Auction(opener)

  Ride { deal, books, auction: Auction(opener) }
}

pub fn Ride.view(self) -> View {
  claim result.hand == @deal.hand(@auction.turn)
  claim result.auction == @auction and result.books == @books

  View { hand: copy @deal.hand(@auction.turn), auction: @auction, books: @books }
}

// The call has been made by the one who had that view, and nothing else has happened.
pub spec fn is_after(now: Auction, before: View, call: Call) -> Bool {
  auction.is_after(now, before.auction, call, before.step(call))
}

// Makes an honest call for whoever has the turn.
pub fn Ride.call(edit self, call: Call) {
  claim succeeds == (old self).view().allows(call)
  claim if fails { self == old self } else { is_after(@auction, (old self).view(), call) }

  view = @view()
  if view.right_step() is some(right_step) and call != :hum(right_step) {
    fail Unanswered { right_step }
  }

  if @auction.refusal(call) is some(reason) { fail reason }
  if call is :hum(hum) and not view.is_honest(hum) { fail Contradiction { hum } }
  @auction.call(call, view.step(call))
}

pub fn View.allows(self, call: Call) -> Bool {
  // A call is barred only if it's too low or too late, ducks a question, or contradicts the hand.
  claim result
    == (@auction.refusal(call) is none
      and (@right_step() is not some(right) or call == :hum(right))
      and (call is not :hum(hum) or {
        spec bid = Bid {
          seat: @auction.turn,
          hum,
          partners_hum: @auction.partners_hum(),
          step: @step(call),
        }

        is_true_of(@books.message(bid), @hand)
      }))

  if @right_step() is some(right) { return call == :hum(right) }
  @auction.refusal(call) is none and (call is not :hum(hum) or @is_honest(hum))
}

// Whatever limits the books have, the same calls are allowed, and each hum says the same.
pub proof fn limits_bar_no_call(one: View, other: View, call: Call, bid: Bid) {
  require one.hand == other.hand, one.auction == other.auction
  require one.books.us.lines == other.books.us.lines
  require one.books.rivals.lines == other.books.rivals.lines

  claim one.allows(call) == other.allows(call)
  claim one.books.message(bid) == other.books.message(bid)
}

// Makes a call for the player, whatever their hand holds.
pub fn Ride.bluff(edit self, call: Call) {
  require @auction.turn == :you
  claim succeeds == ((old @auction).refusal(call) is none)
  claim if fails { self == old self } else { is_after(@auction, (old self).view(), call) }

  @auction.call(call, @view().step(call))
}

// The rules for questions, followed from one call, through the rival's, to the partner's turn.
pub proof fn questions_reach_the_partner(
  asker: View,
  call: Call,
  rival: View,
  between: Call,
  partner: View,
) {
  require is_after(rival.auction, asker, call), is_after(partner.auction, rival, between)
  require partner.books == asker.books, not asker.auction.is_over()

  claim if call is :hum(asking) and asker.message(asking).question() is some(question) {
    spec top = if between is :hum(rivals) { rivals } else { asking }
    if (between is :hum(_) and top.verses >= 4) or rung(top) + question.answers.size + 1 > 31 {
      partner.question_status() is :lapsed(_) and has_no_steps(partner)
    } else {
      has_steps(partner, question.answers, asking.tune, top)
        and partner.right_step() is some(right)
        and is_first_kept(rung(right) - rung(top) - 1, question.answers, partner.hand, asking.tune)
    }
  } else {
    partner.question_status() is :unasked and has_no_steps(partner)
  }
}

spec fn has_no_steps(view: View) -> Bool {
  view.right_step() is none and every hum: Hum { view.bid(hum).step is none }
}

// From just above the top hum, each step promises its answer and denies the earlier ones.
spec fn has_steps(view: View, answers: [Promise], tune: Tune, top: Hum) -> Bool {
  every hum: Hum {
    spec at = rung(hum) - rung(top) - 1
    if view.bid(hum).step is some(said) {
      0 <= at <= answers.size
        and said.answer == answers.get(at)
        and said.denied == answers[..at]
        and said.tune == tune
    } else {
      at < 0 or at > answers.size
    }
  }
}

// The position after the last answer stands for "none of those".
spec fn is_first_kept(at: Int, answers: [Promise], hand: [Card], tune: Tune) -> Bool {
  0 <= at <= answers.size
    and (at == answers.size or promise.is_true_of(answers[at], hand, tune))
    and every earlier in answers[..at] { not promise.is_true_of(earlier, hand, tune) }
}

pub data Song { top: Bid, verses: List<Verse>, award: Award }

// What the top bidders sing. There's no song if nobody hummed.
pub fn Ride.song(self) -> Song? {
  claim (result is none) == @auction.bids.is_empty()
  claim if result is some(song) {
    spec pool = @deal.hand(song.top.seat) + @deal.hand(song.top.seat.partner())
    song.top == @auction.bids.last()
      and verses.can_sing(song.verses, pool, song.top.hum.tune)
      and song.verses.size == verses.most_verses(pool, song.top.hum.tune)
      and (song.award.pair == song.top.seat.pair) == (song.verses.size >= song.top.hum.verses)
      and song.award == score.award(song.top, song.verses.size)
  }

  top = try @auction.top()
  sung = verses.assemble(@deal.pooled(top.seat), top.hum.tune)
  Song { top, verses: sung, award: score.award(top, sung.size) }
}
