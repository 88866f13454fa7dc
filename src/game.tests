import ./verses

fn say(edit game: Game, line: Str) -> Text { game.respond(command.parse(line)) }

fn pass_a_ride(edit game: Game) -> Text {
  var shown = say(edit game, "ride")
  while game.cage is not none { shown = say(edit game, "pass") }
  shown
}

test "a hum that the hand contradicts takes a bluff" {
  var game = Game(1)
  _ = say(edit game, "ride")
  view = (game.cage else panic("riding")).ride.view()
  false_hum = view.auction.open_hums().first_where(hum => not view.is_honest(hum))
    else panic("no hand has five of each tune")
  expect say(edit game, false_hum.code()).ends_with("type bluff {false_hum.code()}.")
  expect game.cage?.ride.auction == view.auction
  expect say(edit game, "bluff {false_hum.code()}").starts_with("  You    {false_hum.title()}")
}

test "a hum that's too low is refused, bluff or not" {
  var game = Game(1)
  _ = pass_a_ride(edit game)
  _ = say(edit game, "ride")
  expect say(edit game, each("1A", "bluff 1A")).starts_with("That's too low.")
}

test "a failed song's points go to the rivals" {
  var game = Game(1)
  _ = say(edit game, "ride")
  ours = (game.cage else panic("riding")).ride.deal.pooled(:you)
  points = 15 * (8 - verses.most_verses(ours, :drift))
  expect say(edit game, "8D").contains("This week: you and Gwen 0, Idris and Mair {points}.")
}

test "six rides make a week, and the next starts from nothing" {
  var game = Game(1)
  for _ in 0..5 { expect not pass_a_ride(edit game).contains("Sunday") }
  expect pass_a_ride(edit game).contains("on Sunday")
  expect game.day() == "Monday" and game.our_points == 0 and game.their_points == 0
}

expect week_verdict(1).starts_with("You") and week_verdict(-1).starts_with("Idris")

test "after any commands, the game is at the pit bottom or waiting for the player" (
  seed: Int,
  commands: List<Command>,
) {
  set_time_limit(120s)
  var game = Game(seed)
  for typed in commands {
    expect not game.respond(typed).is_empty()
    if game.cage is some(cage) {
      expect cage.ride.auction.turn == :you and not cage.ride.auction.is_over()
    }
  }
}
