// A sitting of the game: it takes the player's commands, and answers each with lines to print.
import random
import ./auction
import ./book { Book }
import ./book_edits
import ./book_text
import ./cards { Deal, Pair, Seat }
import ./command { Command }
import ./computer
import ./farewell
import ./guide
import ./odds
import ./rehearsal
import ./ride { Books, Ride, Song }
import ./screens
import ./stock_books

const days = ["Monday", "Tuesday", "Wednesday", "Thursday", "Friday", "Saturday"]

// Every rehearsal has the same deals, so that two drafts of a book can be compared.
const rehearsal_seed = -1

// A ride that's waiting for the player's call, and the random numbers for its computer players.
type Cage { ride: Ride, rng: random.Rng }

// Deals the sitting's ride with this number, counting from 0.
fn Cage.new(seed: Int, number: Size, books: Books) -> Cage {
  claim result.ride.books == books and is_permutation(result.ride.deal.cards, cards.deck)
  claim result.ride.auction.bids == [] and result.ride.auction.passes == 0

  // The player opens the first ride, and the opener then moves round.
  claim result.ride.auction.turn == [Seat.you, :idris, :gwen, :mair][number % 4]

  var rng = random.stream(seed, number)
  deal = Deal.shuffled(edit rng)
  Cage { ride: Ride(deal, books, Seat.all[number % Seat.all.size]), rng }
}

pub type Game {
  seed: Int,
  books: Books,
  rehearsal_deals: rehearsal.Deals = 2000,
  cage: Cage? = none,  // none at the pit bottom
  rides_done: Size = 0,
  our_points: Size = 0,  // this week
  their_points: Size = 0,
}
  // A ride is played under the books that `book` and `rivals` show.
  claim if @cage is some(cage) { cage.ride.books == @books }
  // Between commands, a ride is always waiting for the player.
  claim if @cage is some(cage) {
    cage.ride.auction.turn == :you and not cage.ride.auction.is_over()
  }
  claim every method { @books.rivals == old @books.rivals and @seed == old @seed }

pub fn Game.new(seed: Int, ours: Book = stock_books.starter()) -> Game {
  claim result.seed == seed and result.rides_done == result.our_points == result.their_points == 0
  claim result.books.us == ours and result.books.rivals == stock_books.rivals()

  Game { seed, books: Books { us: ours, rivals: stock_books.rivals() } }
}

// The player's book.
pub fn Game.book(self) -> Book { @books.us }

// Whether this is a change to the book that would be accepted, even one that leaves it the same.
pub fn Game.accepts_change(self, typed: Command) -> Bool {
  :change(change) = typed else return false
  @cage is none and match change {
    :forget(occasion) => @books.us.lines.any(line => line.occasion == occasion)
    :forget_limit => @books.us.limit is not none
    :define(_) | :limit(_) | :clear | :starter => true
  }
}

fn Game.day(self) -> Str { days[@rides_done % days.size] }

// What the game is waiting for.
pub fn Game.prompt(self) -> Text {
  cage = @cage else return "\n{@day()}, at the pit bottom. Change your book, or type ride."
  screens.your_turn(cage.ride.view())
}

pub fn Game.respond(edit self, typed: Command) -> Text {
  // A book changes only when the player asks, and never once the cards are dealt.
  claim @books == old @books or (typed is :change(_) and old @cage is none)
  claim @books == old @books or (old self).accepts_change(typed)

  // Cards are dealt just when the player asks for a ride at the pit bottom.
  claim (Cage.new called) == (typed is :ride and old @cage is none)

  // A blank line only repeats the prompt.
  claim if typed is :blank { identical(self, old self) and result == @prompt() }

  // A ride keeps its cards and its hums until it's over.
  claim if old @cage is some(before) and @cage is some(now) {
    now.ride.deal == before.ride.deal
      and now.ride.auction.bids.starts_with(before.ride.auction.bids)
  }

  claim before Game.settle(_, finished) {
    if old @cage is some(before) { finished.deal == before.ride.deal }
  }

  // Only a call or a bluff moves a ride on, and a call has to be an honest one.
  claim if old @cage is some(before) { moves_on(before.ride, typed) or identical(self, old self) }
  claim typed is :bluff(_) or Ride.bluff never called

  // A hum that's allowed is made, whether the ride then goes on or ends.
  claim if old @cage is some(before)
      and @cage is some(now)
      and moves_on(before.ride, typed)
      and typed is :call(:hum(hum)) | :bluff(:hum(hum)) {
    now.ride.auction.bids.starts_with(before.ride.auction.bids + [before.ride.view().bid(hum)])
  }

  claim before Game.settle(_, finished) {
    if old @cage is some(before) and typed is :call(:hum(hum)) | :bluff(:hum(hum)) {
      finished.auction.bids.starts_with(before.ride.auction.bids + [before.ride.view().bid(hum)])
    }
  }

  // Writing a line takes out only those that it covers, and forgetting one takes out only that.
  claim if old @cage is none and typed is :change(:define(line)) {
    @books.us.lines
      == (old @books).us.lines.filter(earlier => not line.occasion.includes(earlier.occasion))
        + [line]
  }

  claim if old @cage is none and typed is :change(:forget(occasion)) {
    @books.us.lines == (old @books).us.lines.filter(line => line.occasion != occasion)
  }

  // A limit stays until it's replaced or removed, and neither of those touches a meaning.
  claim if old @cage is none and typed is :change(change) {
    match change {
      :limit(hum) => @books.us.limit == hum and @books.us.lines == old @books.us.lines
      :forget_limit => @books.us.limit is none and @books.us.lines == old @books.us.lines
      :define(_) | :forget(_) => @books.us.limit == old @books.us.limit
      :clear => @books.us.limit is none
      :starter => @books.us == stock_books.starter()
    }
  }

  // Only settling a ride changes the score or the day, and no ride is counted twice or dropped.
  claim @rides_done == old @rides_done + Game.settle.calls.size and Game.settle.calls.size <= 1
  claim Game.settle called
    or (@our_points == old @our_points and @their_points == old @their_points)
  claim if old @cage is not none { (@cage is none) == (@rides_done > old @rides_done) }

  match typed {
    :help => guide.help
    :rules => guide.rules()
    :meanings => guide.meanings
    :book => book_text.listing("Your book", @books.us)
    :rivals => book_text.listing("Idris and Mair's book", @books.rivals)
    :quit => farewell.text(@books.us, :no_file)
    else => if @cage is none { @at_pit_bottom(typed) } else { @in_cage(typed) }
  }
}

// Whether this is a call or a bluff that the player may make. Only claims and proofs ask.
fn moves_on(current: Ride, typed: Command) -> Bool {
  match typed {
    :call(call) => current.view().allows(call)
    :bluff(call) => current.auction.refusal(call) is none
    else => false
  }
}

fn Game.at_pit_bottom(edit self, typed: Command) -> Text {
  proved require @cage is none

  match typed {
    :ride => @start_ride()
    :blank => @prompt()
    :rehearse => screens.report(rehearsal.rehearse(@books, @rehearsal_deals, rehearsal_seed))
    :change(change) => book_edits.apply(edit @books.us, change)
    else => screens.not_dealt_yet
  }
}

fn Game.in_cage(edit self, typed: Command) -> Text {
  var cage = @cage else panic("a ride is under way")
  match typed {
    :hand => screens.hand(cage.ride.deal.hand(:you))
    :hums => screens.fitting_hums(cage.ride.view(), auction.ladder.size)
    :think => odds.think(cage.ride.view())
    :call(call) => {
      cage.ride.call(call) catch e {
        return match e {
          auction.Refusal(refusal) => screens.explain(refusal)
          ride.Contradiction(broken) => screens.explain_contradiction(cage.ride.view(), broken.hum)
          ride.Unanswered(ducked) => screens.insist_on(ducked.right_step)
        }
      }

      @carry_on(screens.call(cage.ride, :you, call), cage)
    }
    :bluff(call) => {
      cage.ride.bluff(call) catch refusal { return screens.explain(refusal) }
      @carry_on(screens.call(cage.ride, :you, call), cage)
    }
    :change(_) => screens.too_late_to_write
    :rehearse => screens.too_late_to_rehearse
    else => @prompt()
  }
}

fn Game.start_ride(edit self) -> Text {
  claim before Cage.new(seed, number, _) { seed == old @seed and number == old @rides_done }

  // "Your hand" is the player's.
  claim before screens.hand(shown) {
    any Cage.new(_, _, _) returned dealt { shown == dealt.ride.deal.hand(:you) }
  }

  // The ride that's played is the one that was dealt.
  claim before Game.carry_on(_, _, played) {
    any Cage.new(_, _, _) returned dealt { played.ride == dealt.ride }
  }

  cage = Cage(@seed, @rides_done, @books)
  hand = screens.hand(cage.ride.deal.hand(:you))
  @carry_on("{@day()}. The gate clangs, and the cage starts up.\n\n{hand}\n", cage)
}

// Adds the computers' calls to the story, until it's the player's turn or the ride is over.
fn Game.carry_on(edit self, story: Str, take cage: Cage) -> Text {
  proved require cage.ride.books == @books

  // No computer ever calls in the player's place.
  claim before computer.take_turn(current, _) { current.auction.turn != :you }
  claim before Game.settle(_, finished) {
    finished.deal == (old cage).ride.deal
      and finished.auction.bids.starts_with((old cage).ride.auction.bids)
  }

  var lines: List<Text> = [story]
  while not cage.ride.auction.is_over() and cage.ride.auction.turn != :you {
    seat = cage.ride.auction.turn
    call = computer.take_turn(edit cage.ride, edit cage.rng)
    lines.push(screens.call(cage.ride, seat, call))
  }

  if cage.ride.auction.is_over() {
    lines.push(screens.surface(cage.ride))
    lines.push(@settle(cage.ride))
  } else {
    @cage = cage
  }

  lines.push(@prompt())
  lines.join("\n")
}

// Adds a finished ride to the week's score, and returns the standings.
fn Game.settle(edit self, finished: Ride) -> Text {
  proved require finished.auction.is_over()

  spec ours = old @our_points + won_by(finished.song(), :us)
  spec theirs = old @their_points + won_by(finished.song(), :rivals)
  claim @rides_done == old @rides_done + 1 and @cage is none
  claim if @rides_done % 6 == 0 {
    @our_points == 0 and @their_points == 0 and week_verdict called
  } else {
    @our_points == ours and @their_points == theirs and week_verdict never called
  }

  claim before week_verdict(lead) { lead == ours - theirs }

  if finished.song() is some(song) {
    match song.award.pair {
      :us => @our_points += song.award.points
      :rivals => @their_points += song.award.points
    }
  }

  @cage = none
  @rides_done += 1
  standings = "This week: you and Gwen {@our_points}, Idris and Mair {@their_points}."
  if @rides_done % days.size != 0 { return standings }

  verdict = week_verdict(@our_points - @their_points)
  @our_points = 0
  @their_points = 0
  "{standings}\n{verdict} A new week begins."
}

spec fn won_by(sung: Song?, pair: Pair) -> Int {
  if sung is some(song) and song.award.pair == pair { song.award.points } else { 0 }
}

fn week_verdict(lead: Int) -> Str {
  claim result.starts_with("You and Gwen") == (lead > 0)
  claim result.starts_with("Idris and Mair") == (lead < 0)

  if lead > 0 {
    "You and Gwen will lead the choir on Sunday!"
  } else if lead < 0 {
    "Idris and Mair will lead the choir on Sunday."
  } else {
    "It's a tie, so all four of you will lead the choir on Sunday."
  }
}

// Answers one command in two games that differ only in the cards that the player can't see. The
// answers are the same, `think` included, unless the command is a call that moves the ride on.
pub fn hidden_cards_change_no_answer(edit first: Game, edit second: Game, typed: Command) -> Bool {
  claim result

  (some(one), some(other)) = (copy first.cage, copy second.cage) else return true
  if first.books != second.books or one.ride.auction != other.ride.auction { return true }
  if one.ride.deal.hand(:you) != other.ride.deal.hand(:you) { return true }
  if moves_on(one.ride, typed) { return true }

  // The player's view is the same in both, and each answer is made from that.
  prove identical(one.ride.view(), other.ride.view())
  is_same = first.respond(typed) == second.respond(typed)
  prove if typed is :help { is_same }
  prove if typed is :rules { is_same }
  prove if typed is :blank { is_same }
  prove if typed is :bluff(_) { is_same }
  prove if typed is :call(_) { is_same }
  is_same
}
