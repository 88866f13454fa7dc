import ./game { Game }
import ./helpers { book_of, calls_in, make_calls, riding_with, say, sorted_ride }
import ./ride { Books, Ride }
import ./stock_books

// A figure from this row of `think`: Gwen's average, and then the chances of three to six verses.
fn figure(odds: Str, row: Str, column: Size) -> F64 {
  line = odds.lines().first_where(line => line.starts_with("  {row}")) else panic("it has the row")
  line.words().list()[column + 1].trim_suffix("%").to_float() else panic("it's a number")
}

test "the odds follow from the partner's promise" {
  var ride = sorted_ride("5C = 10 canary, 3 drift", opener: :gwen)
  make_calls(edit ride, "5C -")
  shown = think(ride.view())
  expect shown.contains("  Anvil    0.0       100%  100%    0%    0%\n")
  expect shown.contains("  Canary  10.0 ") and shown.contains("  Echoes   0.0\n")
  expect shown.ends_with("the chance that 5 Canary is made is 0%.")
}

test "the odds of the rivals' song come from the rivals' cards" {
  var ride = sorted_ride("", "4D = 9 drift, 4 echoes", opener: :mair)
  make_calls(edit ride, "4D")
  shown = think(ride.view())
  expect shown.contains("Gwen has") and shown.contains("  Echoes   0.0\n")
  expect shown.ends_with("the chance that 4 Drift is made is 100%.")
}

test "an unlikely way to keep a promise doesn't get the odds of a likely one" {
  var rng = random.stream(1, 0)
  books = Books { us: book_of("2* = 0-1 this or 7+ this"), rivals: stock_books.rivals() }
  var ride = Ride(Deal.shuffled(edit rng), books, :you)
  make_calls(edit ride, "- 2A 2D 4D")

  // Mair has promised many Drifts, so Gwen's are all but surely few. In the real deals that fit,
  // she has 0.9 of them, and under 1% make four verses.
  cells = think(ride.view()).lines()[6].words().map(word => "{word}")
  expect cells[0] == "Drift" and cells[1] is "0.8" | "0.9" | "1.0"
  expect cells[3] is "0%" | "1%"
}

test "a seed always gives the same calls and the same odds" {
  var game = Game(3)
  _ = say(edit game, "ride")
  expect calls_in(say(edit game, "pass")) == "- 2D 4B 4C"
  expect say(edit game, "think").lines()[3..].join("\n") == """
      Anvil    2.8        96%   59%    9%    0%
      Bell     3.0        92%   51%    5%    0%
      Canary   3.2        69%   13%    0%    0%
      Drift    3.0        87%   32%    1%    0%
      Echoes   1.1
    If it stands, the chance that 4 Canary is made is 96%.
    """
}

// After Gwen has answered a question.

test "think goes by what Gwen's step promises and by what it denies" {
  var game = riding_with("open 1C = 5+ this ask 3+ this; 4+ next; 2 this closes; 1 echo", 1)
  shown = say(edit game, "1C").lines()
  expect shown[1].starts_with("  Idris  2 Drift ")
  expect shown[2]
    == "  Gwen   3 Canary  answers (promises 2 Canary closes, and denies 3+ Canary; 4+ Drift)"
  expect say(edit game, "think").contains("  Canary   2.0 ")
}

test "think is right after none of those, when the answers count overlapping cards" {
  var game = riding_with("1A = nothing ask 0-3 Canary; {each(4, 0)}-8 Canary/echoes", 3889)
  expect calls_in(say(edit game, "1A")) == "1A 3D 4C 5D"
  shown = say(edit game, "think")
  expect (figure(shown, "Drift", 1) - 59.0).abs() <= 5.0
  expect (figure(shown, "Anvil", 2) - 67.0).abs() <= 5.0
  expect (figure(shown, "Bell", 3) - 26.0).abs() <= 5.0
  expect (figure(shown, "Canary", 0) - 7.5).abs() <= 0.2
  expect (figure(shown, "Echoes", 0) - 1.5).abs() <= 0.2
  expect shown.words().last()?.trim_suffix("%.").to_int() is some(made) and (made - 72).abs() <= 5
}

test "think is right after none of those, when that leaves only a very rare hand" {
  var game = riding_with("1A = nothing ask 0-3 Anvil; {each(4, 0)}-9 Anvil/echoes", 18757)
  _ = say(edit game, "1A")
  shown = say(edit game, "think")
  expect (figure(shown, "Bell", 2) - 69.0).abs() <= 5.0
  expect (figure(shown, "Anvil", 4) - 68.0).abs() <= 5.0
  expect (figure(shown, "Anvil", 0) - 7.5).abs() <= 0.2
  expect (figure(shown, "Bell", 0) - 1.1).abs() <= 0.2
}
