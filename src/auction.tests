import ./helpers { hum }

fn after(calls: Str) -> Auction {
  var auction = Auction(:you)
  for word in calls.words() {
    auction.call(if word == "-" { :pass } else { :hum(hum(word)) })
  }

  auction
}

expect parse_hum("2 bell") == Hum { verses: 2, tune: :bell }
expect parse_hum(each("", "2", "0A", "9A", "12A", "2E", "éA", "2é", "2 Bells")) is none

test "a hum reads back from its code and its title" (any_hum: Hum) {
  expect parse_hum(any_hum.code()) == any_hum
  expect parse_hum(any_hum.title()) == any_hum
}

test "a hum has to claim more verses, or as many in a higher tune" {
  expect after("2B 2C 3A").bids.size == 3
  expect after(each("2B 2B", "2B 2A", "2B - - 1D")) fails :too_low(_)
  expect after("8B").open_hums() == [hum("8C"), hum("8D")]
  expect after("").open_hums().size == 32
}

test "three passes end the humming, or four if nobody has hummed" {
  expect not after(each("- - -", "1A - -", "- - - 1A", "1A - - 1B - -")).is_over()
  expect after(each("- - - -", "1A - - -", "- - - 1A - - -")).is_over()
  expect after("1A - - - 2A") fails :over
}

test "the partner's last hum is found, whatever came between" {
  expect after("1A 1B").partners_hum() == hum("1A")
  expect after("1A 1B 1C 1D - 2A").partners_hum() == hum("1A")
  expect after("1A 1B 1C").partners_hum() == hum("1B")
  expect after("1A").partners_hum() is none
}

test "the ladder has every hum, from the lowest" {
  expect ladder.map(step => step.code()).join(" ")
    == "1A 1B 1C 1D 2A 2B 2C 2D 3A 3B 3C 3D 4A 4B 4C 4D "
      + "5A 5B 5C 5D 6A 6B 6C 6D 7A 7B 7C 7D 8A 8B 8C 8D"
}
