// Measuring one book against another, with computers in all four seats. Each deal is played twice,
// with the pairs changing hands, so that good cards favor neither book.
import cores
import random
import ./auction { Bid }
import ./book { Line, Occasion }
import ./cards { Deal, Pair, Seat }
import ./computer
import ./ride { Books, Ride }

// One time that a book's line for this occasion asked. Computers answer unless the question lapses.
pub data Asking { occasion: Occasion, is_answered: Bool }

// How one book fared.
pub data Record { led: Size = 0, made: Size = 0, points: Size = 0, askings: List<Asking> = [] }

// How one line's question fared.
pub data Tally { line: Line, answered: Size, lapsed: Size }

pub data Report {
  rides: Size,
  ours: Record,
  theirs: Record,
  margin: F64,                  // our lead in points a ride
  luck: F64,                    // two standard errors of the margin
  questions: List<Tally> = [],  // one for each line of ours that asks
}

pub type Deals = Int where it >= 2

pub fn rehearse(books: Books, deals: Deals, seed: Int) -> Report {
  indexes = List.filled_by(deals, index => index)
  results = cores.map(indexes, index => play_both_ways(books, seed, index))
  leads = results.map(((ours, theirs)) => F64(ours.points - theirs.points) / 2.0)
  margin = leads.sum() / F64(deals)
  variance = leads.sum(lead => (lead - margin).powi(2)) / F64(deals - 1)
  ours = total(results.map(result => result.0))
  asking_lines = books.us.lines.filter(line => line.meaning.question is not none)
  Report {
    rides: 2 * deals,
    ours,
    theirs: total(results.map(result => result.1)),
    margin,
    luck: 2.0 * (variance / F64(deals)).sqrt(),
    questions: asking_lines.map(line => tally(line, ours.askings)),
  }
}

fn tally(line: Line, askings: [Asking]) -> Tally {
  own = askings.filter(asking => asking.occasion == line.occasion)
  answered = own.count(asking => asking.is_answered)
  Tally { line, answered, lapsed: own.size - answered }
}

fn total(records: [Record]) -> Record {
  Record {
    led: records.sum(record => record.led),
    made: records.sum(record => record.made),
    points: records.sum(record => record.points),
    askings: records.flat_map(record => record.askings),
  }
}

// Returns our book's record and theirs.
fn play_both_ways(books: Books, seed: Int, index: Size) -> (Record, Record) {
  var rng = random.stream(seed, index)
  deal = Deal.shuffled(edit rng)
  opener = Seat.all[index % Seat.all.size]

  // Both rides get the same random numbers, so any difference comes from the books.
  (ours, theirs) = play(Ride(deal, books, opener), rng)
  (theirs_swapped, ours_swapped) =
    play(Ride(deal, Books { us: books.rivals, rivals: books.us }, opener), rng)

  (total([ours, ours_swapped]), total([theirs, theirs_swapped]))
}

// Returns the record of the pair in our seats, and that of the pair in the rivals'.
fn play(take ride: Ride, starting_rng: random.Rng) -> (Record, Record) {
  var rng = copy starting_rng
  computer.finish(edit ride, edit rng)
  song = ride.song() else return (Record {}, Record {})
  pair = song.top.seat.pair
  is_made = song.award.pair == pair
  leaders = Record {
    led: 1,
    made: if is_made { 1 } else { 0 },
    points: if is_made { song.award.points } else { 0 },
    askings: askings_by(pair, ride),
  }

  others = Record {
    points: if is_made { 0 } else { song.award.points },
    askings: askings_by(pair.other(), ride),
  }

  if pair == :us { (leaders, others) } else { (others, leaders) }
}

fn askings_by(pair: Pair, ride: Ride) -> List<Asking> {
  published = ride.books.used_by(pair)
  bids = ride.auction.bids
  asking =
    bids.filter(bid => bid.seat.pair == pair and ride.books.message(bid).question() is not none)
  asking.map(bid => Asking {
    occasion: published.line_for(bid.hum, bid.partners_hum)?.occasion
      else panic("only a line can ask"),
    is_answered: bids.any(later => is_answer_to(later, bid)),
  })
}

// A step answers the question in the partner's last hum, and no hum is made twice.
fn is_answer_to(bid: Bid, asking: Bid) -> Bool {
  bid.step is not none and bid.partners_hum == asking.hum
}
