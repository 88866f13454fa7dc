import random
import ./book
import ./helpers { make_calls, sorted_ride }
import ./ride { Books }
import ./stock_books

test "a hand is shown by tune and part" {
  expect hand(sorted_ride("").deal.hand(:mair)) == """
      Your hand  openings  middles  closes  in all
      Anvil         .        .        .        0
      Bell          .        .        .        0
      Canary        .        .        .        0
      Drift         1        4        4        9
      Echoes                                   4
    """
}

test "a hum is shown with what it promises" {
  var ride = sorted_ride("1* = 4+ this")
  make_calls(edit ride, "1A")
  expect call(ride, :you, :hum(helpers.hum("1A"))) == "  You    1 Anvil   promises 4+ Anvil"
}

test "the hums on offer are those that are high enough and that the hand keeps" {
  var ride = sorted_ride(
    "1* = 1+ this\n2* = 1+ this\n3* = 5+ this\n4* = 0 this\nreply 4D = 1+ this\n5* = 1+ echoes",
    opener: :gwen,
  )
  make_calls(edit ride, "1C -")
  expect fitting_hums(ride.view(), 3) == """
        2A would promise 1+ Anvil
        2B would promise 1+ Bell
        3A would promise 5+ Anvil
        (type hums for 1 more)
        Promising nothing: 6A 6B 6C ...
    """

  make_calls(edit ride, "- 8D - -")
  expect fitting_hums(ride.view(), 3) == "    No hum that's left fits your hand."
}

test "a hum is offered exactly when the ride would accept it" (seed: Int, opening: auction.Hum) {
  var rng = random.new(seed)
  books = Books { us: stock_books.rivals(), rivals: book.Book() }
  var ride = Ride(Deal.shuffled(edit rng), books, :mair)
  ride.call(:hum(opening))
  offer = fitting_hums(ride.view(), 32)
  for hum in auction.ladder {
    var tried = copy ride
    is_accepted = {
      tried.call(:hum(hum))
      true
    } catch _ {
      false
    }

    expect offer.contains(hum.code()) == is_accepted
  }
}

test "the surface shows every hand, each verse and who scores" {
  var ride = sorted_ride("")
  make_calls(edit ride, "2A - - -")
  shown = surface(ride)
  expect shown.contains("  Gwen      -            -            oommmmcccc   ooo          0\n")
  expect shown.contains("  4. When the sparks fly up, and the steel runs red, let the owners wait.")
  expect shown.contains("(Anvil opening, Anvil middle, Anvil close)")
  expect shown.ends_with("The whole yard joins in! You and Gwen score 2.")
}

test "a failed song scores for the other pair" {
  var ride = sorted_ride("")
  make_calls(edit ride, "5A - - -")
  expect surface(ride).ends_with("The song falters, 1 verse short. Idris and Mair score 15.")
}

test "a rehearsal names a winner only if the gap is more than luck" {
  even = Report { rides: 4, ours: Record {}, theirs: Record {}, margin: -0.2, luck: 0.3 }
  expect report(even).contains("Too close to call")
  expect report(Report { ..even, margin: 0.5 }).contains("ahead by 0.50")
  expect report(Report { ..even, margin: -0.5 }).contains("behind by 0.50")
}
