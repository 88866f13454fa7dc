// Questions as the player meets them. ride.tests has the rules for steps, call by call.
import server/scenarios
import ./cards { Deal }
import ./game { Game, mid_ride, ride_in }
import ./helpers { calls_in, echo_line, first_ride_after, riding_with, say }
import ./main { first_book, next_start, on_machine, output_of, reply_to, start_game, with_file }

// Writing a question.

test "a question that's badly put is refused, and the book stays as it was" with scenarios {
  on_machine(() => {
    (meant, reason) = each(
      ("ask 0 echoes", "promises before it asks"),
      ("nothing ask", "none of them empty"),
      ("nothing ask 0 echoes;; 1 echo", "none of them empty"),
      ("nothing ask 0 Bell; 1 Bell; 2 Bell; 3 Bell; 4 Bell", "one to four answers"),
      ("nothing ask 0 echoes ask 1 echo", "only once"),
      ("nothing ask 2+ Bell openings/middles", "could be read two ways"),
    )

    (refusal, rest) = output_of("1A = {meant}\nbook\n").cut('\n')
    expect refusal.contains(reason)
    expect rest == output_of("book\n")
  })
}

test "a question is saved, replaced and forgotten with its line" with scenarios {
  on_machine(() => {
    playing = start_game()
    _ = reply_to(playing, "1A = 4+ this or 2+ echoes ask 0 echoes, 0-2 this; 3 this or 1 echo")
    playing.signal(:kill)
    expect next_start()
      == first_book() + ["1A = 4+ this or 2+ echoes ask 0 echoes, 0-2 this; 3 this or 1 echo"]

    if each(false, true) {
      _ = output_of("1A = 4+ this", with_file)
      expect next_start() == first_book() + ["1A = 4+ this"]
    } else {
      _ = output_of("forget 1A", with_file)
      expect next_start() == first_book()
    }

    expect not output_of("ride\nbluff 1A\n", with_file).contains("asks")
  })
}

// When the player asks.

test "a hum that asks is offered and shown with its question, even if it promises nothing" {
  var game = riding_with(echo_line, 1)
  offer = say(edit game, each("", "hums"))
  expect offer.contains("    1A would promise nothing (asks 0 echoes; 1 echo)\n")
  expect offer.contains("Promising nothing: 4A ")
  expect say(edit game, "1A")
    .starts_with("  You    1 Anvil   promises nothing (asks 0 echoes; 1 echo)\n")
}

test "a contradicted hum that asks is refused with its promise and its question" {
  var game = riding_with("1* = 4+ this ask 3 this; 4+ next", 1)
  expect say(edit game, "1D").starts_with("1D promises 4+ Drift (asks 3 Drift; 4+ Anvil), which")
}

test "Gwen answers with her step, whatever the book says of that hum" {
  var game = riding_with(echo_line, 1)
  shown = say(edit game, "1A").lines()
  expect shown[1].starts_with("  Idris  2 Anvil ")
  expect shown[2] == "  Gwen   2 Canary  answers (promises 1 echo, and denies 0 echoes)"
  expect say(edit game, "think").contains("  Echoes   1.0\n")
}

test "Gwen's last step says none of those" {
  var game = riding_with(echo_line, 4)
  expect say(edit game, "1A")
    .contains("  Idris  pass\n  Gwen   1 Drift   answers none of those (denies 0 echoes; 1 echo)\n")
}

test "Gwen answers whatever it costs, and her step can stand and be sung" {
  var game = riding_with("open 8* = nothing ask 0 echoes; 1 echo", 4)
  expect say(edit game, "8A").contains("  Idris  pass\n  Gwen   8 Drift   answers none of those")
  shown = say(edit game, "pass")
  expect shown.contains("You and Gwen claimed 8 Drift")
  expect shown.contains("4 verses short. Idris and Mair score 60.")
}

test "a rival's four verses make a question lapse, and Gwen's call means what the book says" {
  var asking = riding_with(echo_line, 6), telling = riding_with("open 1A = nothing", 6)
  shown = say(edit asking, "1A").lines()
  expect shown[1].starts_with("  Idris  4 Bell ")
  expect shown[2] == "  The question has lapsed, since a rival has hummed four verses or more."
  expect shown[3..] == say(edit telling, "1A").lines()[2..]
}

test "a question lapses if there's no room for its unwritten answer" {
  var game = riding_with("open 8* = nothing ask 0 echoes; 1 echo", 4)
  expect say(edit game, "8B").lines()[1..4] == [
    "  Idris  pass",
    "  The question has lapsed, since there's no room for every step.",
    "  Gwen   pass",
  ]
}

// When Gwen asks.

// Gwen has asked with 2A, and Mair has hummed 2C. The player has two echoes and no Anvils.
fn asked_by_gwen(other_line: Str = "4A = 6+ this") -> Game {
  ours = "2A = nothing ask 0 echoes; 1 echo\n3B = nothing ask 4+ Bell\n{other_line}"
  mid_ride(ours, :gwen, "2A 2C", Deal { cards: cards.deck[37..] + cards.deck[..37] })
}

test "when Gwen asks, the prompt has her question, and only the right step is on offer" {
  var game = asked_by_gwen()
  offer = "    3B would answer none of those (denies 0 echoes; 1 echo)"
  expect say(edit game, "hums") == offer
  expect say(edit game, "")
    == "Your turn: hum 3B to answer Gwen, who asks 0 echoes; 1 echo.\n{offer}"
}

test "when Gwen asks, any other call is refused with a pointer to bluff" {
  var game = asked_by_gwen()
  expect say(edit game, each("pass", "2D", "4A", "5A", "1A"))
    .starts_with("Gwen has asked, and your answer is 3B. To duck that, type bluff")
  expect ride_in(game) == ride_in(asked_by_gwen())
}

test "the player's right step is accepted, and asks nothing" {
  var game = asked_by_gwen()
  (answer, some(rest)) = say(edit game, each("3B", "bluff 3B")).cut('\n') else panic("it goes on")
  expect answer == "  You    3 Bell    answers none of those (denies 0 echoes; 1 echo)"
  expect not rest.contains("answers") and not rest.contains("lapsed")
}

test "a bluffed step is shown as its answer, and a hum beyond the steps as the book has it" {
  var game = asked_by_gwen()
  (bluffed, shown) = each(
    ("2D", "2 Drift   answers (promises 0 echoes)"),
    ("3C", "3 Canary  promises nothing"),
    ("4A", "4 Anvil   promises 6+ Anvil"),
    ("pass", "pass"),
  )

  expect say(edit game, "bluff {bluffed}").starts_with("  You    {shown}\n")
}

test "a bluff beyond the steps can ask a question of its own" {
  var game = asked_by_gwen("7A = 6+ this ask 0 echoes")
  expect say(edit game, "bluff 7A").contains("  Gwen   7 Bell    answers (promises 0 echoes)\n")
}

test "Gwen weighs a hum that asks by its steps, and not as if it could stand" {
  shown = first_ride_after("4D = nothing ask 0 echoes; 1 echo; 2 echoes", 7)
  expect calls_in(shown).starts_with("- 2A -")
}
