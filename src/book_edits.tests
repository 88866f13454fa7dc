// Changes to the meanings in a book, as the player types them. limit.tests has those to the limit.
import server/scenarios { read_file, write_file }
import ./game { Game }
import ./helpers { after_typing, first_ride_after, say }
import ./main {
  as_file, first_book, kept_farewell, listed, next_start, on_machine, output_of, to_paste,
  with_file,
}

fn shows(printed: Str, meaning: book.Line) -> Bool {
  printed.lines().any(line => line.trim().trim_prefix("in place of: ") == meaning.text())
}

// Writing a meaning.

test "a meaning that's written at the pit bottom is published on the next ride" {
  var game = Game(1)
  expect say(edit game, "1* = 0+ ECHO") == "Written: 1* = 0+ echoes\n  in place of: 1* = 4+ this"
  _ = say(edit game, "ride")
  expect say(edit game, "1A").starts_with("  You    1 Anvil   promises 0+ echoes\n")
}

test "the book can't be changed once the cards are seen" {
  var game = Game(1)
  _ = say(edit game, "ride")
  expect say(
    edit game,
    each("1A = 1 this", "forget 1*", "limit 4D", "forget limit", "clear", "starter"),
  ).starts_with("The books were published")
  expect game.books.us == stock_books.starter()
}

test "a meaning is written back in the game's own spelling" {
  var game = Game(1)
  expect say(edit game, "1A = 1-1 echoes, 3-13 this, 13+ fragments, 2 fragments openings")
    == "Written: 1A = 1 echo, 3+ this, 13 fragments, 2 openings"
}

test "a count of exactly one is written, listed and saved in the singular" with scenarios {
  on_machine(() => {
    singular = "1A = 1 echo, 1 Bell close/echo or 1 fragment "
      + "ask 1 opening; 1+ echoes; 0-1 echoes; 2 fragments"
    mixed = "1A = 1 echoes, 1 Bell closes/echoes or 1 fragments "
      + "ask 1 openings; 1+ echo; 0-1 echo; 2 fragment"
    expect output_of(mixed, with_file) == "Written: {singular}\n{kept_farewell}"
    expect read_file("my.book") == as_file(first_book() + [singular])

    write_file("my.book", each(singular, mixed))
    expect next_start() == [singular]
  })
}

test "a count of exactly one is shown in the singular in the cage" {
  expect first_ride_after("limit 4D\n4* = 4+ this/echoes ask 0 echoes; 1 echo", 62)
    .contains("  Gwen   4 Anvil   promises 4+ Anvil/echoes (asks 0 echoes; 1 echo)\n")
}

test "a slash that can be read only one way is written" {
  var game = Game(1)
  promised = each("3+ Bell/middles", "3+ Bell openings/echoes", "1+ Bell openings, 3+ middles")
  expect say(edit game, "2B = {promised}") == "Written: 2B = {promised}"
}

test "a slash that could be read two ways is refused, and the book stays as it was" with scenarios {
  on_machine(() => {
    promised = each(
      "3+ Bell openings/middles",
      "3+ Bell/Canary openings",
      "3+ this closes/echoes/openings",
      "3+ Bell openings/fragments middles",
      "1 echo or 3+ this/next closes",
    )

    (refusal, rest) = output_of("2B = {promised}\nbook\n").cut('\n')
    expect refusal.contains("could be read two ways")
    expect rest == output_of("book\n")
  })
}

test "each side of a slash counts just what it names" {
  var game = Game(1)
  for line in [
    "2A = 2 Bell openings/Bell middles",
    "2B = 4 middles/Bell openings",
    "2C = 5 Canary openings/Bell",
    "2D = 3+ Bell openings/Bell middles",
    "ride",
  ] {
    _ = say(edit game, line)
  }

  offer = say(edit game, "hums")
  expect ["2A", "2B", "2C", "2D"].filter(code => offer.contains(code)) == ["2A", "2B", "2C"]
}

// Taking meanings out.

test "lines can be forgotten, cleared and restored" {
  var game = Game(1)
  expect say(edit game, "forget raise 2*") == "Forgotten: raise 2*"
  expect say(edit game, "forget raise 2*").starts_with("Your book has no line")
  expect not say(edit game, "book").contains("raise 2*")
  _ = say(edit game, "clear")
  expect say(edit game, "book").starts_with("Your book is empty")
  _ = say(edit game, "starter")
  expect say(edit game, "quit") == "Good night."
}

test "clear and starter end with the lines that bring the old book back" with scenarios {
  on_machine(() => {
    (line, options) = (each("clear", "starter"), each("", with_file))
    entries = ["limit 4D"] + first_book() + ["1D = 2+ echoes"]
    usual = output_of(line).trim_suffix("Good night.\n").cut_text("To use your book again").0
    expect output_of("1D = 2+ echoes\nlimit 4D\n{line}\n", options).contains(
      "Written: limit 4D\n{usual}To get your book back, paste these lines in:\n{to_paste(entries)}"
    )

    if options == "" { return }
    expect read_file("my.book") == if line == "clear" { "" } else { as_file(first_book()) }
    _ = output_of(to_paste(entries), with_file)
    expect read_file("my.book") == as_file(entries)
  })
}

test "clear and starter offer back a book that has only a limit" {
  var game = after_typing("clear\nlimit 4D")
  way_back = "\nTo get your book back, paste these lines in:\n  clear\n  limit 4D"
  if each(false, true) {
    expect say(edit game, "clear") == "Your book is empty now.{way_back}"
  } else {
    expect say(edit game, "starter").ends_with(way_back)
  }
}

test "clear and starter don't offer back the first book, or an empty one" with scenarios {
  on_machine(() => {
    expect not output_of("starter\nclear\nclear\nstarter\n").contains("To get your book back")
  })
}

test "whatever is typed, a meaning leaves the book only if it's forgotten or shown" (
  changes: List<Change>,
) {
  var playing = Game(3)
  for change in changes {
    before = playing.book()
    reply = playing.respond(:change(change))
    if listed(before) == first_book() and change is :clear | :starter { continue }
    for line in before.lines {
      expect playing.book().lines.has(line)
        or change == :forget(line.occasion)
        or shows(reply, line)
    }
  }
}
