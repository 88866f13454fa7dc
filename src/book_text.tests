import ./auction { Hum }
import ./farewell
import ./game { Game }

test "a file's meanings are taken as if typed in order into an empty book" {
  expect indented(parse("1B = 5+ Bell\r\n \t\r\n2*\t= 5+ THIS\r\n1* = 4+ this").book)
    == "  2* = 5+ this\n  1* = 4+ this"
}

expect parse(each("", "\n\n", "clear", "\u{feff}\n CLEAR\nclear\n")).book == Book()

test "a line that's no meaning or limit is refused, with its number" {
  line = each("clear", "starter", "forget 1*", "ride", "quit", "2B", "# mine", "2* = lots")
  expect parse("1* = 4+ this\n\n{line}\n3* = lots") fails BadLine { number: 3, .. }
}

test "a line that's no meaning isn't answered as a mistyped command" {
  expect parse(each("ride", "Good night.")) fails BadLine {
    reason: "A book holds only meanings and a limit, as in: open 1* = 4+ this",
    ..,
  }
}

test "a book reads back as it was written" (lines: List<Line>, limit: Hum?) {
  var written = Book()
  written.limit = limit
  for line in lines { _ = written.define(line) }
  expect parse(indented(written)).book == written
}

test "a book that's saved, listed or printed on quitting reads back the same" (
  changes: List<command.Change>,
) {
  var playing = Game(1)
  for change in changes { _ = playing.respond(:change(change)) }
  expect parse(for_file(playing.book())).book == playing.book()
  for shown in [playing.respond(:book), farewell.text(playing.book(), :not_in_file)] {
    expect parse(shown.lines().filter(line => line.starts_with("  ")).join("\n")).book
      == playing.book()
  }
}

test "a limit may be on any line, and the last one wins" {
  text = each(
    "limit 3A\n1* = 4+ this\nlimit 5B",
    "clear\n  LIMIT\t5 bell\n1* = 4+ this",
    "limit 5B\nclear\n1* = 4+ this",
  )

  expect for_file(parse(text).book) == "limit 5B\n1* = 4+ this\n"
}

test "a bad limit is refused with its own reason, and a file can't forget one" {
  expect parse("limit 4D\nforget limit") fails BadLine { number: 2, .. }
  expect parse(each("limit", " Limit 9A")) fails BadLine {
    number: 1,
    reason: "A limit is one hum, of 1 to 8 verses and a tune, as in limit 4D or limit 4 Drift.",
  }
}
