import ./command { Change }
import ./helpers { book_of, echo_line, gag, make_calls, pass_a_ride, say, sorted_ride }
import ./verses

// A game in which these calls have been made, and it's the player's turn. The rivals' book is
// empty.
pub fn mid_ride(
  ours: Str,
  opener: Seat,
  calls: Str,
  deal: Deal = Deal { cards: cards.deck },
) -> Game {
  books = Books { us: book_of(ours), rivals: Book() }
  var current = Ride(deal, books, opener)
  make_calls(edit current, calls)
  Game { seed: 1, books, cage: Cage { ride: current, rng: random.new(1) } }
}

pub fn ride_in(game: Game) -> Ride { (game.cage else panic("riding")).ride }

// Which commands go where.

test "a command for the cage is refused at the pit bottom" {
  var game = Game(1)
  expect say(edit game, each("hand", "hums", "think", "2B", "pass", "bluff 2B"))
    == "The cards haven't been dealt yet. Type ride."
}

test "in the cage, rehearse is refused, and ride only repeats the prompt" {
  var game = Game(1)
  dealt = say(edit game, "ride")
  expect say(edit game, "rehearse")
    == "There's no room to rehearse in the cage. Try after this ride."
  prompt = say(edit game, "ride")
  expect prompt.starts_with("Your turn: hum, or pass.\n") and dealt.ends_with("\n{prompt}")
}

test "a blank line repeats the prompt, at the pit bottom and in the cage" {
  var game = Game(1)
  expect say(edit game, " ") == "\nMonday, at the pit bottom. Change your book, or type ride."
  _ = say(edit game, "ride")
  expect say(edit game, "").starts_with("Your turn: hum")
}

test "book and rivals each show their own pair's meanings" {
  var game = Game(1)
  expect say(edit game, "book").ends_with(":\n{book_text.indented(stock_books.starter())}")
  expect say(edit game, "rivals").ends_with(":\n{book_text.indented(stock_books.rivals())}")
}

test "after any commands, the game is at the pit bottom or waiting for the player" (
  seed: Int,
  commands: List<Command>,
) {
  set_time_limit(480s)
  var game = Game { ..Game(seed), rehearsal_deals: 2 }
  for typed in commands {
    expect not game.respond(typed).is_empty()
    if game.cage is some(cage) {
      expect cage.ride.auction.turn == :you and not cage.ride.auction.is_over()
    }
  }
}

// In the cage.

test "a hum that the hand contradicts takes a bluff" {
  var game = Game(1)
  _ = say(edit game, "ride")
  view = ride_in(game).view()
  false_hum = view.auction.open_hums().first_where(hum => not view.is_honest(hum))
    else panic("no hand has five of each tune")
  expect say(edit game, false_hum.code()).ends_with("type bluff {false_hum.code()}.")
  expect game.cage?.ride.auction == view.auction
  expect say(edit game, "bluff {false_hum.code()}").starts_with("  You    {false_hum.title()}")
}

test "a contradicted hum is refused with what it would have promised" {
  var game = mid_ride("5* = 2+ this", :mair, "4B")
  expect say(edit game, "5B")
    == "5B promises 2+ Bell, which you don't hold. To hum it anyway, type bluff 5B."
}

test "a hum that's too low is refused, bluff or not" {
  var game = Game(1)
  _ = pass_a_ride(edit game)
  _ = say(edit game, "ride")
  expect say(edit game, each("1A", "bluff 1A")).starts_with("That's too low.")
}

test "bluff pass is just a pass" {
  var bluffed = Game(1), passed = Game(1)
  expect say(edit bluffed, "bluff pass") == say(edit passed, "pass")
  expect say(edit bluffed, "ride") == say(edit passed, "ride")
  expect say(edit bluffed, "bluff pass") == say(edit passed, "pass")
  expect bluffed.cage?.ride == passed.cage?.ride
}

test "hand, hums and think go by the player's own cards" {
  var game = mid_ride("", :mair, "4B")
  expect say(edit game, "hand").contains("  Anvil         4        4        4       12\n")
  expect say(edit game, "hums")
    .ends_with("Promising nothing: 4C 4D 5A 5B 5C 5D 6A 6B 6C 6D 7A 7B 7C 7D 8A 8B 8C 8D")
  expect say(edit game, "think").contains("  Anvil    0.0       100%  100% ")
}

test "no answer in the cage gives away the hidden hands" {
  moved = Deal { cards: cards.deck[..13] + cards.deck[13..].reversed() }
  var first = mid_ride("5* = 2+ this", :mair, "4B")
  var second = mid_ride("5* = 2+ this", :mair, "4B", moved)
  line = each("think", "hand", "hums", "", "1A", "bluff 1A", "5B")
  expect say(edit first, line) == say(edit second, line)
}

// Rides and the week.

test "each ride has its own deal, and so does each seed" (seed: i32) {
  var deals = Set<List<cards.Card>>()
  for number in 0..13 {
    deals.add(Cage(seed, number, Game(1).books).ride.deal.cards)
    deals.add(Cage(Int(seed) + 1, number, Game(1).books).ride.deal.cards)
  }

  expect deals.size == 26
}

test "a failed song's points go to the rivals" {
  var game = Game(1)
  _ = say(edit game, "ride")
  ours = ride_in(game).deal.pooled(:you)
  points = 15 * (8 - verses.most_verses(ours, :drift))
  expect say(edit game, "8D").contains("This week: you and Gwen 0, Idris and Mair {points}.")
}

test "if all four pass, nobody scores and the ride still counts" {
  var game = Game { ..Game(1), our_points: 4, their_points: 9 }, silent = sorted_ride("")
  make_calls(edit silent, "- - - -")
  expect screens.surface(silent).ends_with("Nobody hummed. No song tonight.")
  expect game.settle(silent) == "This week: you and Gwen 4, Idris and Mair 9."
  expect game.day() == "Tuesday"
}

test "six rides make a week, and the next starts from nothing" {
  var game = Game(1)
  for _ in 0..5 { expect not pass_a_ride(edit game).contains("Sunday") }
  expect pass_a_ride(edit game).contains("on Sunday")
  expect game.day() == "Monday" and game.our_points == 0 and game.their_points == 0
}

test "Saturday's song counts toward the week, which can be won, lost or tied" {
  (theirs, winners) =
    each((5, "You and Gwen"), (6, "It's a tie, so all four of you"), (7, "Idris and Mair"))
  var game = Game { ..Game(1), rides_done: 5, our_points: 4, their_points: theirs }
  var saturday = sorted_ride("")
  make_calls(edit saturday, "2A - - -")
  expect game.settle(saturday).starts_with(
    "This week: you and Gwen 6, Idris and Mair {theirs}.\n{winners} will lead the choir"
  )
}

// Rehearsals.

test "a rehearsal is the same whatever the seed or the day, and follows the book" {
  var first = Game { ..Game(1), rehearsal_deals: 8 }
  var second = Game { ..Game(2), rehearsal_deals: 8, rides_done: 3 }
  expect say(edit first, "rehearse") == say(edit second, "rehearse")

  for line in gag().lines() { _ = say(edit second, line) }
  expect say(edit second, "rehearse").contains("\n  Yours     0            0  ")
}

test "a rehearsal has a row for each line that asks, and for no other" {
  var game = Game { ..Game(1), rehearsal_deals: 8 }
  expect say(edit game, "rehearse").lines().size == 5

  for line in ["clear", echo_line, "7A = 7+ this", "after 8C 8D = nothing ask 0 echoes"] {
    _ = say(edit game, line)
  }

  [heading, echoes, unused, _] = say(edit game, "rehearse").lines()[4..] else panic("two rows")
  expect heading == "  Questions asked        answered     lapsed"
  expect unused
    == "            0            0            0            after 8C 8D = nothing ask 0 echoes"
  expect echoes.ends_with(" open 1A = nothing ask 0 echoes; 1 echo")
  [asked, answered, lapsed, ..] =
    echoes.words().filter_map(word => word.to_int()) else panic("three counts")
  expect answered > 0 and answered + lapsed == asked
}
