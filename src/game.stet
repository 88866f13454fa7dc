// A sitting of the game: it takes the player's commands, and answers each with lines to print.
import random
import ./auction
import ./book { Book }
import ./cards { Deal, Seat }
import ./command { Change, Command }
import ./computer
import ./guide
import ./odds
import ./rehearsal
import ./ride { Books, Ride }
import ./screens
import ./stock_books

const days = ["Monday", "Tuesday", "Wednesday", "Thursday", "Friday", "Saturday"]
const hums_in_a_prompt = 5

// Every rehearsal has the same deals, so that two drafts of a book can be compared.
const rehearsal_seed = -1

// A ride that's waiting for the player's call, and the random numbers for its computer players.
type Cage { ride: Ride, rng: random.Rng }

pub type Game {
  seed: Int,
  books: Books,
  rehearsal_deals: rehearsal.Deals = 2000,
  cage: Cage? = none,  // none at the pit bottom
  rides_done: Size = 0,
  our_points: Size = 0,  // this week
  their_points: Size = 0,
}

pub fn Game.new(seed: Int) -> Game {
  Game { seed, books: Books { us: stock_books.starter(), rivals: stock_books.rivals() } }
}

fn Game.day(self) -> Str { days[@rides_done % days.size] }

// What the game is waiting for.
pub fn Game.prompt(self) -> Text {
  cage = @cage else return "\n{@day()}, at the pit bottom. Change your book, or type ride."
  above = if cage.ride.auction.top() is some(top) { " above {top.hum.code()}" } else { "" }
  "Your turn: hum{above}, or pass.\n{screens.fitting_hums(cage.ride.view(), hums_in_a_prompt)}"
}

pub fn Game.respond(edit self, typed: Command) -> Text {
  match typed {
    :help => guide.help
    :rules => guide.rules()
    :meanings => guide.meanings
    :book => listing("Your book", @books.us)
    :rivals => listing("Idris and Mair's book", @books.rivals)
    :quit => @farewell()
    else => if @cage is none { @at_pit_bottom(typed) } else { @in_cage(typed) }
  }
}

fn listing(title: Str, shown: Book) -> Text {
  if shown.lines.is_empty() { return "{title} is empty, so no hum promises anything." }
  "{title} (a later line wins over an earlier one):\n{shown.text()}"
}

fn Game.farewell(self) -> Text {
  if @books.us == stock_books.starter() { return "Good night." }
  lines = "  clear\n{@books.us.text()}".trim_end()
  "To use your book again, paste these lines in next time:\n{lines}\nGood night."
}

fn Game.at_pit_bottom(edit self, typed: Command) -> Text {
  match typed {
    :ride | :blank => @start_ride()
    :rehearse => screens.report(rehearsal.rehearse(@books, @rehearsal_deals, rehearsal_seed))
    :change(change) => change_book(edit @books.us, change)
    else => "The cards haven't been dealt yet. Type ride."
  }
}

fn change_book(edit ours: Book, change: Change) -> Text {
  match change {
    :define(line) => {
      replaced = ours.define(line)
      "Written: {line.text()}" + replaced.map(gone => "\n  in place of: {gone.text()}").join("")
    }
    :forget(occasion) => if ours.forget(occasion) {
      "Forgotten: {occasion.text()}"
    } else {
      "Your book has no line for {occasion.text()}. Type book to see it."
    }
    :clear => {
      ours = Book()
      "Your book is empty now."
    }
    :starter => {
      ours = stock_books.starter()
      listing("Back to the first book", ours)
    }
  }
}

fn Game.in_cage(edit self, typed: Command) -> Text {
  edit cage = @cage else panic("a ride is under way")
  match typed {
    :hand => screens.hand(cage.ride.deal.hand(:you))
    :hums => screens.fitting_hums(cage.ride.view(), auction.ladder.size)
    :think => odds.think(cage.ride.view())
    :call(call) => {
      cage.ride.call(call) catch e {
        return match e {
          auction.Refusal(refusal) => explain(refusal)
          ride.Contradiction(broken) => explain_contradiction(cage.ride, broken.hum)
        }
      }

      @carry_on(screens.call(cage.ride, :you, call))
    }
    :bluff(hum) => {
      cage.ride.bluff(hum) catch refusal { return explain(refusal) }
      @carry_on(screens.call(cage.ride, :you, :hum(hum)))
    }
    :change(_) =>
      "The books were published when the cage left. You can write again after this ride."
    :rehearse => "There's no room to rehearse in the cage. Try after this ride."
    else => @prompt()
  }
}

fn explain(refusal: auction.Refusal) -> Text {
  match refusal {
    :too_low(top) => "That's too low. A hum has to be above {top.title()}."
    :over => panic("a ride ends as soon as its humming does")
  }
}

fn explain_contradiction(current: Ride, hum: auction.Hum) -> Text {
  "{hum.code()} promises {current.view().meaning(hum).text(hum.tune)}, which you don't hold. "
    + "To hum it anyway, type bluff {hum.code()}."
}

fn Game.start_ride(edit self) -> Text {
  var rng = random.stream(@seed, @rides_done)
  deal = Deal.shuffled(edit rng)
  opener = Seat.all[@rides_done % Seat.all.size]
  @cage = Cage { ride: Ride(deal, @books, opener), rng }
  @carry_on(
    "{@day()}. The gate clangs, and the cage starts up.\n\n{screens.hand(deal.hand(:you))}\n"
  )
}

// Adds the computers' calls to the story, until it's the player's turn or the ride is over.
fn Game.carry_on(edit self, story: Str) -> Text {
  edit cage = @cage else panic("a ride is under way")
  var lines: List<Text> = [story]
  while not cage.ride.auction.is_over() and cage.ride.auction.turn != :you {
    seat = cage.ride.auction.turn
    call = computer.take_turn(edit cage.ride, edit cage.rng)
    lines.push(screens.call(cage.ride, seat, call))
  }

  if cage.ride.auction.is_over() {
    finished = copy cage.ride
    lines.push(screens.surface(finished))
    lines.push(@settle(finished))
  }

  lines.push(@prompt())
  lines.join("\n")
}

// Adds a finished ride to the week's score, and returns the standings.
fn Game.settle(edit self, finished: Ride) -> Text {
  if finished.song() is some(song) {
    match song.award.pair {
      :us => @our_points += song.award.points
      :rivals => @their_points += song.award.points
    }
  }

  @cage = none
  @rides_done += 1
  standings = "This week: you and Gwen {@our_points}, Idris and Mair {@their_points}."
  if @rides_done % days.size != 0 { return standings }

  verdict = week_verdict(@our_points - @their_points)
  @our_points = 0
  @their_points = 0
  "{standings}\n{verdict} A new week begins."
}

fn week_verdict(lead: Int) -> Str {
  if lead > 0 {
    "You and Gwen will lead the choir on Sunday!"
  } else if lead < 0 {
    "Idris and Mair will lead the choir on Sunday."
  } else {
    "It's a tie, so all four of you will lead the choir on Sunday."
  }
}
