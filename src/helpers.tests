import ./auction { Hum }
import ./book { Book }
import ./book_text
import ./cards { Deal, Seat }
import ./ride { Books, Ride }

pub const echo_line = "open 1A = nothing ask 0 echoes; 1 echo"

pub fn hum(code: Str) -> Hum { auction.parse_hum(code) else panic("not a hum") }

pub fn book_of(text: Str) -> Book { book_text.parse(text).book }

// A ride with an unshuffled deck. You hold twelve Anvils and a Bell, Idris eleven Bells and two
// Canaries, Gwen ten Canaries and three Drifts, and Mair nine Drifts and all four echoes.
pub fn sorted_ride(ours: Str, theirs: Str = "", opener: Seat = :you) -> Ride {
  Ride(Deal { cards: cards.deck }, Books { us: book_of(ours), rivals: book_of(theirs) }, opener)
}

// Makes calls such as "1A - 2A", where a dash is a pass.
pub fn make_calls(edit ride: Ride, calls: Str) {
  for word in calls.words() {
    ride.call(if word == "-" { :pass } else { :hum(hum(word)) })
  }
}
