import ./helpers { hum, make_calls, sorted_ride }

test "each pair is held to its own book" {
  var ride = sorted_ride("1* = 4+ this", "1* = 0 this")
  expect ride.call(:hum(hum("1B"))) fails Contradiction { .. }
  make_calls(edit ride, "1A")
  expect ride.call(:hum(hum("1B"))) fails Contradiction { .. }
  make_calls(edit ride, "- 1C")
  expect ride.auction.bids.map(bid => bid.seat) == [:you, :gwen]
}

test "the player may bluff, but not with a hum that's too low" {
  var ride = sorted_ride("2* = 4+ this", opener: :mair)
  make_calls(edit ride, "2B")
  expect ride.bluff(:hum(hum("2A"))) fails :too_low(_)
  ride.bluff(:hum(hum("2D")))
  expect ride.auction.top()?.hum == hum("2D")
}

test "the top bidders sing from both their hands" {
  var ride = sorted_ride("")
  make_calls(edit ride, "1A 6D - - -")
  song = ride.song() else panic("somebody hummed")
  expect song.verses.size == 4
  expect song.award == Award { pair: :us, points: 30 }
}

test "there's no song if everyone passes" {
  var ride = sorted_ride("")
  make_calls(edit ride, "- - - -")
  expect ride.song() is none
}

// Gwen has no Anvils, no Bells and three Drifts, so her answer is the second step.
const three_steps = "nothing ask 1+ Anvil/Bell; 3 Drift"

test "the steps start just above the top hum, whoever made it" {
  (calls, right) =
    each(("1A -", "1C"), ("1A 2D", "3B"), ("1A 3D", "4B"), ("5A -", "5C"), ("8A -", "8C"))
  var ride = sorted_ride("{calls[..2]} = {three_steps}")
  make_calls(edit ride, calls)
  expect ride.view().right_step() == hum(right)
}

test "the right step is for the first answer that's kept, by the asking hum's tune" {
  (answers, right) = each(
    ("10 this; 3 next", "2A"),
    ("0 this; 3 next; 0 echoes", "2B"),
    ("0 this; 1 this; 2 this; 3 this", "3A"),
    ("nothing; 10 this", "2A"),
  )

  var ride = sorted_ride("1C = nothing ask {answers}")
  make_calls(edit ride, "1C 1D")
  expect ride.view().right_step() == hum(right)
}

test "a question lapses under four verses, or without room for every step" {
  (calls, lapse) = each(
    ("1A 4A", Lapse.drowned_out),
    ("4A 4B", :drowned_out),
    ("1A 8C", :drowned_out),
    ("8B -", :no_room),
  )
  var ride = sorted_ride("{calls[..2]} = {three_steps}")
  make_calls(edit ride, calls)
  expect ride.view().question_status() == :lapsed(lapse) and ride.view().allows(:pass)
  expect ride.auction.open_hums().all(open => ride.view().message(open).is_empty())
}

test "a step takes the place of the book's meaning, and is the hum that the partner goes on from" {
  var ride = sorted_ride(
    "1A = {three_steps}\n1C = 0 this ask 1 echo\n{each("reply", "raise", "after 1C")} 2C = 1 Bell"
  )
  make_calls(edit ride, "1A - 1C -")
  expect ride.view().question_status() == :unasked
  expect ride.view().message(hum("2C")).describe() == "1 Bell"
}

test "both pairs can have a question open at once" {
  var ride = sorted_ride("1A = {three_steps}", "1B = nothing ask 4 echoes")
  make_calls(edit ride, "1A 1B 1D")
  expect ride.view().right_step() == hum("2A")
}

test "a question that's ducked is over" {
  var ride = sorted_ride("1A = {three_steps}", opener: :gwen)
  make_calls(edit ride, "1A -")
  expect ride.call(:pass) fails Unanswered { .. }
  ride.bluff(:pass)
  make_calls(edit ride, "1B - -")
  expect ride.auction.turn == :you and ride.view().question_status() == :unasked
}

test "a bluffed hum that asks still asks" {
  var ride = sorted_ride("1A = 4 echoes ask 0 echoes")
  ride.bluff(:hum(hum("1A")))
  make_calls(edit ride, "-")
  expect ride.view().right_step() == hum("1B")
}
