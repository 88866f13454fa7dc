import ./book
import ./helpers { make_calls, sorted_ride }
import ./stock_books

test "a book ties exactly with itself" {
  report = rehearse(Books { us: stock_books.starter(), rivals: stock_books.starter() }, 8, 1)
  expect report.rides == 16 and report.ours.led > 0
  expect report.ours == report.theirs
  expect report.margin == 0.0 and report.luck == 0.0
}

test "a book that allows no hum leads no song, and loses" {
  gagged = book.parse([1, 2, 3, 4, 5, 6, 7, 8].map(level => "{level}* = 5+ echoes").join("\n"))
  report = rehearse(Books { us: gagged, rivals: stock_books.rivals() }, 30, 1)
  expect report.ours.led == 0 and report.theirs.made > 0
  expect report.margin < 0.0
  expect (report.margin * 60.0 - F64(report.ours.points - report.theirs.points)).abs() < 0.001
}

test "exchanging the books exchanges their records" {
  (first, second) = (stock_books.starter(), stock_books.rivals())
  report = rehearse(Books { us: first, rivals: second }, 8, 1)
  expect report.ours != report.theirs
  expect rehearse(Books { us: second, rivals: first }, 8, 1)
    == Report { ..report, ours: report.theirs, theirs: report.ours, margin: -report.margin }
}

test "a ride's record has the leaders' song, and the points of whoever scored" {
  (calls, ours, theirs) = each(
    ("2A - - -", Record { led: 1, made: 1, points: 2 }, Record {}),
    ("5A - - -", Record { led: 1 }, Record { points: 15 }),
    ("- 6D - - -", Record { points: 30 }, Record { led: 1 }),
    ("- - - -", Record {}, Record {}),
  )

  var ride = sorted_ride("")
  make_calls(edit ride, calls)
  expect play(ride, random.new(1)) == (ours, theirs)
}
