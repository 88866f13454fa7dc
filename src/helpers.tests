// Helpers that the tests of several modules share.
import ./auction { Hum }
import ./book { Book }
import ./book_text
import ./cards { Deal, Seat }
import ./command
import ./game { Game }
import ./ride { Books, Ride }

pub const echo_line = "open 1A = nothing ask 0 echoes; 1 echo"

pub fn hum(code: Str) -> Hum { auction.parse_hum(code) else panic("not a hum") }
pub fn book_of(text: Str) -> Book { book_text.parse(text).book }

// The lines of a book that allows no hum up to this level, unless the hand keeps this promise. No
// hand has five echoes.
pub fn gag(promised: Str = "5+ echoes", up_to: Size = 8) -> Text {
  List.filled_by(up_to, at => "{at + 1}* = {promised}").join("\n")
}

// A ride with an unshuffled deck. You hold twelve Anvils and a Bell, Idris eleven Bells and two
// Canaries, Gwen ten Canaries and three Drifts, and Mair nine Drifts and all four echoes.
pub fn sorted_ride(ours: Str, theirs: Str = "", opener: Seat = :you) -> Ride {
  Ride(Deal { cards: cards.deck }, Books { us: book_of(ours), rivals: book_of(theirs) }, opener)
}

// Makes calls such as "1A - 2A", where a dash is a pass.
pub fn make_calls(edit ride: Ride, calls: Str) {
  for word in calls.words() {
    ride.call(if word == "-" { :pass } else { :hum(hum(word)) })
  }
}

pub fn say(edit playing: Game, line: Str) -> Text { playing.respond(command.parse(line)) }

// A new game in which these lines have been typed.
pub fn after_typing(lines: Str, seed: Int = 1) -> Game {
  var playing = Game(seed)
  for line in lines.lines() { _ = say(edit playing, line) }
  playing
}

// The first ride of a game in which these lines have been typed.
pub fn riding_with(lines: Str, seed: Int) -> Game { after_typing("{lines}\nride", seed) }

// Returns all that's printed in a ride where the player always passes.
pub fn pass_a_ride(edit playing: Game) -> Text {
  var shown = say(edit playing, "ride")
  while not shown.contains("Daylight.") { shown.add("\n{say(edit playing, "bluff pass")}") }
  shown
}

// The same, for the first ride of a game in which these lines have been typed.
pub fn first_ride_after(lines: Str, seed: Int) -> Text {
  var playing = after_typing(lines, seed)
  pass_a_ride(edit playing)
}

// The calls that were printed, written as in "- 2B 3A", where a dash is a pass.
pub fn calls_in(shown: Str) -> Text {
  var calls = List<Text>()
  for line in shown.cut_text("Daylight.").0.lines() {
    if not Seat.all.any(seat => line.starts_with("  {seat.title} ")) { continue }
    calls.push(if line[9..] == "pass" { "-" } else { hum(line[9..18]).code() })
  }

  calls.join(" ")
}
