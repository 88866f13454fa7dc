// The limit as the player meets it. computer.tests has how it sways a single choice.
import server/scenarios { read_file }
import ./book { Book }
import ./book_text
import ./game { Game }
import ./helpers { calls_in, echo_line, first_ride_after, riding_with, say }
import ./main { first_book, next_start, on_machine, output_of, reply_to, start_game, with_file }
import ./stock_books

const high_question = "4* = 4+ this/echoes ask 0 echoes; 1 echo"

// Setting and removing the limit.

test "a new limit replaces the old one, and is listed before the meanings" {
  var game = Game(8)
  expect say(edit game, "limit 1A") == "Written: limit 1A"
  expect say(edit game, "LIMIT 4 bell") == "Written: limit 4B"
  expect say(edit game, "book")
    .ends_with(":\n  limit 4B\n{book_text.indented(stock_books.starter())}")
  expect not say(edit game, "rivals").contains("limit")
}

test "a limit is listed even if the book has no meanings" {
  var game = Game(1, Book())
  _ = say(edit game, "limit 4D")
  expect say(edit game, "book").ends_with(":\n  limit 4D")
}

test "forget limit removes the limit, or says that there's none" {
  var game = Game(1)
  _ = say(edit game, "limit 4D")
  expect say(edit game, "Forget LIMIT") == "Forgotten: limit 4D"
  expect say(edit game, "forget limit") == "Your book has no limit."
  expect game.book() == stock_books.starter()
}

test "a limit that isn't one hum is refused, and nothing is changed or saved" with scenarios {
  on_machine(() => {
    line = each("limit", "limit 4", "limit 4*", "limit 9A", "limit pass", "limit 4D 5A")
    (refusal, rest) = output_of("{line}\nbook\n", with_file).cut('\n')
    expect refusal.starts_with("A limit is one hum")
    expect rest == output_of("book\n", with_file)
    expect read_file("my.book") is none
  })
}

test "forgetting a limit that isn't there saves nothing" with scenarios {
  on_machine(() => {
    expect output_of("forget limit", with_file).starts_with("Your book has no limit.\n")
    expect read_file("my.book") is none
  })
}

test "a limit outlasts a kill, until it's removed" with scenarios {
  on_machine(() => {
    playing = start_game()
    expect reply_to(playing, "limit 4D") == "Written: limit 4D\n"
    playing.signal(:kill)
    expect next_start() == ["limit 4D"] + first_book()

    line = each("clear", "starter", "forget limit")
    _ = output_of(line, with_file)
    expect next_start() == if line == "clear" { [] } else { first_book() }
  })
}

// Whom the limit binds.

test "Gwen hums up to the limit, or passes, where she would have gone above it" {
  (seed, unlimited, limited, scorers) = each(
    (17, "- 2B 3A 4C - - 5A", "- 2B 3A 4C - - 4D - - -", "You and Gwen"),
    (12, "- 2C 3A 4C - - 5A", "- 2C 3A 4C - - -", "Idris and Mair"),
  )

  expect calls_in(first_ride_after("", seed)).starts_with(unlimited)
  shown = first_ride_after("limit 4D", seed)
  expect calls_in(shown) == limited
  expect shown.contains("{scorers} score 6.")
}

test "Gwen goes by the latest limit, until it's forgotten" {
  (changes, calls) = each(
    ("limit 1A\nLIMIT 4 bell", "- 3C 4B"),
    ("limit 4A", "- 3C -"),
    ("limit 4A\nforget limit", "- 3C 4D"),
  )

  expect calls_in(first_ride_after(changes, 8)).starts_with(calls)
}

test "the limit doesn't bind the player, or change the odds" {
  var limited = riding_with("limit 1A", 1), free = riding_with("", 1)
  for line in ["hums", "think"] { expect say(edit limited, line) == say(edit free, line) }
  expect say(edit limited, "5C").starts_with("  You    5 Canary ")
}

test "the limit doesn't bind the rivals" {
  expect calls_in(first_ride_after("limit 1A", 7)).starts_with("- 2A - 5A")
}

// The limit and questions.

test "Gwen answers a question even if her step is above the limit" {
  var game = riding_with("limit 1A\n{echo_line}", 1)
  expect calls_in(say(edit game, "1A")).starts_with("1A 2A 2C")
}

test "the player may still ask at the limit, and Gwen answers above it" {
  var game = riding_with("limit 4D\n{high_question}", 0)
  expect say(edit game, "4D").contains("  Gwen   5 Canary  answers")
}

test "Gwen asks with a hum whose every step is within the limit" {
  (limit, calls) = each(("4D", "- 3C 4A 5C"), ("5A", "- 3C 4B"), ("5B", "- 3C 4C"))
  expect calls_in(first_ride_after("limit {limit}\n{high_question}", 62)).starts_with(calls)
}

test "Gwen doesn't ask if even the unwritten step would be above the limit" {
  (limit, calls) = each(("3D", "- 3A -"), ("4A", "- 3A -"), ("4B", "- 3A 3C"))
  shown = first_ride_after("open 3* = 5+ this ask 0 echoes; 1 echo\nlimit {limit}", 125)
  expect calls_in(shown).starts_with(calls)
}
