import ./helpers { book_of, make_calls, sorted_ride }
import ./ride { Books, Ride }
import ./stock_books

test "the odds follow from the partner's promise" {
  var ride = sorted_ride("5C = 10 canary, 3 drift", opener: :gwen)
  make_calls(edit ride, "5C -")
  shown = think(ride.view())
  expect shown.contains("  Anvil    0.0       100%  100%    0%    0%\n")
  expect shown.contains("  Canary  10.0 ") and shown.contains("  Echoes   0.0\n")
  expect shown.ends_with("the chance that 5 Canary is made is 0%.")
}

test "the odds of the rivals' song come from the rivals' cards" {
  var ride = sorted_ride("", "4D = 9 drift, 4 echoes", opener: :mair)
  make_calls(edit ride, "4D")
  shown = think(ride.view())
  expect shown.contains("Gwen has") and shown.contains("  Echoes   0.0\n")
  expect shown.ends_with("the chance that 4 Drift is made is 100%.")
}

test "an unlikely way to keep a promise doesn't get the odds of a likely one" {
  var rng = random.stream(1, 0)
  books = Books { us: book_of("2* = 0-1 this or 7+ this"), rivals: stock_books.rivals() }
  var ride = Ride(Deal.shuffled(edit rng), books, :you)
  make_calls(edit ride, "- 2A 2D 4D")

  // Mair has promised many Drifts, so Gwen's are all but surely few. In the real deals that fit,
  // she has 0.9 of them, and under 1% make four verses.
  cells = think(ride.view()).lines()[6].words().map(word => "{word}")
  expect cells[0] == "Drift" and cells[1] is "0.8" | "0.9" | "1.0"
  expect cells[3] is "0%" | "1%"
}
