import ./helpers { book_of }

const sample = """
  2* = 1 this
  open 2* = 2 this
  reply 2C = 3 this
  raise 2* = 4 this
  after 1* 2D = 5 this
  after 1A 2B = 6 this
  """

fn means(book: Book, code: Str, partners_code: Str = "") -> Text {
  book.meaning(helpers.hum(code), auction.parse_hum(partners_code)).text()
}

test "each cue picks out its own occasions, and the later line wins" {
  book = book_of(sample)
  expect means(book, "1A") == "nothing"
  expect means(book, "2B", "1C") == "1 this"
  expect means(book, "2C") == "2 this"
  expect means(book, "2C", "1A") == "3 this"
  expect means(book, "2C", "1C") == "4 this"
  expect means(book, "2D", each("1A", "1D")) == "5 this"
  expect means(book, "2D", "2A") == "1 this"
  expect means(book, "2B", "1A") == "6 this"
}

test "a wider line replaces the lines that it covers" {
  var book = book_of(sample)
  replaced = book.define(parse_line("reply 2* = 0 echoes"))
  expect replaced.map(line => line.occasion.text())
    == ["reply 2C", "raise 2*", "after 1* 2D", "after 1A 2B"]
  expect means(book, "2C") == "2 this"
}

test "forgetting a line uncovers the one beneath it" {
  var book = book_of(sample)
  expect book.forget(parse_occasion("OPEN 2*"))
  expect not book.forget(parse_occasion("open 2*"))
  expect means(book, "2C") == "1 this"
}

test "a line that can't be read is refused" {
  line = each("1A", "= 4 this", "9* = 4 this", "after 1A = 4 this", "shout 1A = 4 this", "1A =")
  expect parse_line(line) fails Unreadable { .. }
}

test "a raise line replaces a line for after a hum in the same tune" {
  var book = book_of("after 1B 2B = 6+ this")
  expect book.define(parse_line("raise 2* = 2+ this")) == [parse_line("after 1B 2B = 6+ this")]
  expect book.lines == [parse_line("raise 2* = 2+ this")] and book.limit is none
}

test "a raise to two always comes after a one, so a line for that replaces it" {
  var book = book_of("raise 2* = 3+ this")
  expect book.define(parse_line("after 1* 2* = 1 echo")) == [parse_line("raise 2* = 3+ this")]
}

test "an occasion is refused exactly when no ride could lead to it" {
  written = [1, 2, 8].flat_map(level => ["A", "B", "C", "D", "*"].map(tune => "{level}{tune}"))
  for first in written {
    for second in written {
      lowest = auction.ladder.find_where(hum => parse_hums(first).has(hum)) else panic("a hum")
      if auction.ladder[lowest + 1..].any(hum => parse_hums(second).has(hum)) {
        _ = parse_occasion("after {first} {second}")
      } else {
        expect parse_occasion("after {first} {second}") fails Unreadable { .. }
      }
    }
  }

  for text in ["raise 1*", "raise 1D", "reply 1A"] {
    expect parse_occasion(text) fails Unreadable { .. }
  }

  for text in ["1A", "open 1A", "raise 2A", "reply 1B", "reply 1*"] { _ = parse_occasion(text) }
}
