// Counting the deals that fit the hums, so as to draw from them evenly, however rare they are.
//
// Cards that the hums don't tell apart are of one class, and a hand's shape is how many it has of
// each class. The hidden hands are filled in turn, and each tries every shape that's left for it.
import random
import ../cards { Card, Deal, hand_size, kinds }
import ./hidden { Hidden }

// A number for each of `kinds`. A class is counted under the first kind that's in it.
type Counts = [u8; 13]

type TooManyShapes {}

// Deals the hidden cards of `start` again, with each deal that fits as likely as any other. Returns
// none if no deal fits, or if there are more than `most_shapes` to try.
internal fn draw(
  start: Deal,
  hands: [Hidden],
  count: Size,
  edit rng: random.Rng,
  most_shapes: Int,
) -> List<Deal>? {
  // A question may tell every kind apart. With that hand filled, the others have few classes.
  ordered = hands.sorted_by(hand => not hand.has_answered())
  stages = List.filled_by(ordered.size, at => Stage(ordered[at..]))
  loose = hands.flat_map(hand => copy start.hand(hand.seat))
  var census = Census { stages, shapes_left: most_shapes }
  total = census.count_from(0, counts_of(loose)) catch _ { return none }
  if total == 0.0 { return none }
  List.filled_by(count, _ => census.deal(start, loose, edit rng))
}

type Census { stages: List<Stage>, shapes_left: Int }

// The filling of one hand, with a table for each stock of cards that may be left for it.
type Stage { hand: Hidden, class_of_kind: List<Size>, tables: Map<Counts, Table> = Map() }

// The shapes that fit, and the number of deals with each shape or an earlier one.
type Table { shapes: List<Counts> = [], running_totals: List<F64> = [] }

// The stage for the first of these hands. Its classes go by the later hands' hums too, since it
// decides what's left for them.
fn Stage.new(unfilled: [Hidden]) -> Stage {
  class_of_kind: List<Size> = kinds.map(card => {
    kinds.find_where(first => not unfilled.any(hand => hand.tells_apart(first, card)))
      else panic("no hum tells a card from itself")
  })

  Stage { hand: unfilled[0], class_of_kind }
}

fn Stage.by_class(self, counts: Counts) -> Counts {
  var merged: Counts = [0; 13]
  for kind, class in @class_of_kind { merged[class] += counts[kind] }
  merged
}

fn Table.total(self) -> F64 { @running_totals.last() else 0.0 }

// The number of ways to fill the hands from this stage on, with these cards.
fn Census.count_from(edit self, at: Size, loose: Counts) -> F64 fails TooManyShapes {
  if at == @stages.size { return 1.0 }
  stock = @stages[at].by_class(loose)
  if @stages[at].tables.get(stock) is some(known) { return known.total() }

  var table = Table {}, shape: Counts = [0; 13]
  fill_from_start(edit shape, stock, hand_size)
  loop {
    if @shapes_left == 0 { fail TooManyShapes {} }
    @shapes_left -= 1
    if @stages[at].hand.could_be(hand_with(shape)) {
      var rest = copy stock, ways = 1.0
      for class, taken in shape {
        rest[class] -= taken
        ways *= ways_to_take(taken, stock[class])
      }

      ways *= @count_from(at + 1, rest)
      if ways > 0.0 {
        table.shapes.push(shape)
        table.running_totals.push(table.total() + ways)
      }
    }

    if not advance(edit shape, stock) { break }
  }

  total = table.total()
  @stages[at].tables[stock] = table
  total
}

fn Census.deal(self, take deal: Deal, take loose: List<Card>, edit rng: random.Rng) -> Deal {
  for stage in @stages {
    table = stage.tables.get(stage.by_class(counts_of(loose))) else panic("the stock was counted")
    drawn = rng.float() * table.total()
    var wanted = table.shapes[table.running_totals.partition_point(total => total < drawn)]

    // The hand gets the first cards of each class, so they're shuffled anew for each hand.
    rng.shuffle(edit loose)
    var rest = List<Card>(), place = stage.hand.seat.first_place()
    for card in loose {
      class = stage.class_of_kind[kind_of(card)]
      if wanted[class] == 0 {
        rest.push(card)
      } else {
        wanted[class] -= 1
        deal.cards[place] = card
        place += 1
      }
    }

    loose = rest
  }

  deal
}

// Moves on to the next shape, like an odometer whose digits keep their sum. Returns false after the
// last.
fn advance(edit shape: Counts, stock: Counts) -> Bool {
  var freed: u8 = 0
  for class, available in stock {
    if freed > 0 and shape[class] < available {
      shape[class] += 1
      fill_from_start(edit shape, stock, freed - 1)
      return true
    }

    freed += replace(edit shape[class], 0)
  }

  false
}

// Adds this many cards of the earliest classes, which the shape has to have none of.
fn fill_from_start(edit shape: Counts, stock: Counts, count: u8) {
  var left = count
  for class, available in stock {
    taken = min(left, available)
    shape[class] += taken
    left -= taken
  }
}

fn hand_with(shape: Counts) -> [Card; hand_size] {
  var hand = [Card.echo; hand_size], place = 0
  for kind, count in shape {
    for _ in 0..count {
      hand[place] = kinds[kind]
      place += 1
    }
  }

  hand
}

fn ways_to_take(count: u8, available: u8) -> F64 {
  var ways = 1.0
  for taken in 0..count { ways *= F64(available - taken) / F64(taken + 1) }
  ways
}

fn counts_of(loose: [Card]) -> Counts {
  var counts: Counts = [0; 13]
  for card in loose { counts[kind_of(card)] += 1 }
  counts
}

fn kind_of(card: Card) -> Size { kinds.find(card) else panic("every card is of some kind") }
