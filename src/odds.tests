import ./helpers { make_calls, sorted_ride }

test "the odds follow from the partner's promise" {
  var ride = sorted_ride("5C = 10 canary, 3 drift", opener: :gwen)
  make_calls(edit ride, "5C -")
  shown = think(ride.view())
  expect shown.contains("  Anvil    0.0       100%  100%    0%    0%\n")
  expect shown.contains("  Canary  10.0 ") and shown.contains("  Echoes   0.0\n")
  expect shown.ends_with("the chance that 5 Canary is made is 0%.")
}

test "the odds of the rivals' song come from the rivals' cards" {
  var ride = sorted_ride("", "4D = 9 drift, 4 echoes", opener: :mair)
  make_calls(edit ride, "4D")
  shown = think(ride.view())
  expect shown.contains("Gwen has") and shown.contains("  Echoes   0.0\n")
  expect shown.ends_with("the chance that 4 Drift is made is 100%.")
}
