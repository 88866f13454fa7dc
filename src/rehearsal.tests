import ./book
import ./book_text
import ./helpers { book_of, echo_line, gag, make_calls, sorted_ride }
import ./stock_books

test "a book ties exactly with itself" {
  report = rehearse(Books { us: stock_books.starter(), rivals: stock_books.starter() }, 8, 1)
  expect report.rides == 16 and report.ours.led > 0
  expect report.ours == report.theirs
  expect report.margin == 0.0 and report.luck == 0.0
}

test "a book that allows no hum leads no song, and loses" {
  report = rehearse(Books { us: book_of(gag()), rivals: stock_books.rivals() }, 30, 1)
  expect report.ours.led == 0 and report.theirs.made > 0
  expect report.margin < 0.0
  expect (report.margin * 60.0 - F64(report.ours.points - report.theirs.points)).abs() < 0.001
}

test "exchanging the books exchanges their records" {
  (first, second) = (stock_books.starter(), stock_books.rivals())
  report = rehearse(Books { us: first, rivals: second }, 8, 1)
  expect report.ours != report.theirs
  expect rehearse(Books { us: second, rivals: first }, 8, 1)
    == Report { ..report, ours: report.theirs, theirs: report.ours, margin: -report.margin }
}

test "a ride's record has the leaders' song, and the points of whoever scored" {
  (calls, ours, theirs) = each(
    ("2A - - -", Record { led: 1, made: 1, points: 2 }, Record {}),
    ("5A - - -", Record { led: 1 }, Record { points: 15 }),
    ("- 6D - - -", Record { points: 30 }, Record { led: 1 }),
    ("- - - -", Record {}, Record {}),
  )

  var ride = sorted_ride("")
  make_calls(edit ride, calls)
  expect play(ride, random.new(1)) == (ours, theirs)
}

test "a question counts for the line that gave its hum a meaning, and never for a step" {
  (calls, expected) = each(
    ("1A - 1B - - -", "0/0 1/0"),
    ("1B - 1C - - -", "1/0 0/0"),
    ("1A 4A 4B - - -", "0/0 0/1"),
    ("1A - 1B - 1C 4A - - -", "0/1 1/0"),
    ("- 1B - 1C - - -", "0/0 0/0"),
  )

  var ride = sorted_ride("1* = nothing ask 0 echoes\n{echo_line}", "1B = nothing ask 4 echoes")
  make_calls(edit ride, calls)
  (ours, _) = play(ride, random.new(1))
  tallies = ride.books.us.lines.map(line => tally(line, ours.askings))
  expect tallies.map(its => "{its.answered}/{its.lapsed}").join(" ") == expected
}

test "a book's questions are counted from both sides of each deal, and the rivals' aren't" {
  // 1A is the only hum that one book allows, and the other allows none.
  (asking, silent) = (book_of("{gag()}\n{echo_line}"), book_of(gag()))
  expect rehearse(Books { us: asking, rivals: silent }, 4, 1).questions
    == [Tally { line: book.parse_line(echo_line), answered: 8, lapsed: 0 }]
  expect rehearse(Books { us: silent, rivals: asking }, 4, 1).questions == []
}

test "a limit binds both stand-ins who use its book, on either side of the deal" {
  // No hand can hum 1A, so any song that this book led would be above its limit.
  limited = book_of("limit 1A\n1A = 5+ echoes")
  report = rehearse(Books { us: limited, rivals: stock_books.rivals() }, 8, 1)
  expect report.ours.led == 0 and report.theirs.led == 16
}

test "stand-ins never ask a question whose steps are above their book's limit" {
  limited = book_of("limit 1A\n{book_text.indented(stock_books.starter())}\n{echo_line}")
  expect rehearse(Books { us: limited, rivals: stock_books.rivals() }, 8, 1).questions
    == [Tally { line: book.parse_line(echo_line), answered: 0, lapsed: 0 }]
}
