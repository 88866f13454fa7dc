import ./helpers { hum, make_calls, sorted_ride }

test "each pair is held to its own book" {
  var ride = sorted_ride("1* = 4+ this", "1* = 0 this")
  expect ride.call(:hum(hum("1B"))) fails Contradiction { .. }
  make_calls(edit ride, "1A")
  expect ride.call(:hum(hum("1B"))) fails Contradiction { .. }
  make_calls(edit ride, "- 1C")
  expect ride.auction.bids.map(bid => bid.seat) == [:you, :gwen]
}

test "the player may bluff, but not with a hum that's too low" {
  var ride = sorted_ride("2* = 4+ this", opener: :mair)
  make_calls(edit ride, "2B")
  expect ride.bluff(:hum(hum("2A"))) fails :too_low(_)
  ride.bluff(:hum(hum("2D")))
  expect ride.auction.top()?.hum == hum("2D")
}

test "the top bidders sing from both their hands" {
  var ride = sorted_ride("")
  make_calls(edit ride, "1A 6D - - -")
  song = ride.song() else panic("somebody hummed")
  expect song.verses.size == 4
  expect song.award == Award { pair: :us, points: 30 }
}

test "there's no song if everyone passes" {
  var ride = sorted_ride("")
  make_calls(edit ride, "- - - -")
  expect ride.song() is none
}
