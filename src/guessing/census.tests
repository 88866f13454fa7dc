import ../cards { Seat, held }
import ../message { Message }
import ../meaning
import ../stock_books

fn promising(seat: Seat, promised: Str) -> Hidden {
  Hidden { seat, heard: [:by_the_book(meaning.parse(promised), :anvil)] }
}

test "every shape is tried once" {
  stock: Counts = [4, 0, 9, 0, 0, 1, 0, 0, 0, 12, 0, 0, 3]
  var shape: Counts = [0; 13], ways = 0.0
  fill_from_start(edit shape, stock, 13)
  loop {
    var alike = 1.0
    for class, taken in shape { alike *= ways_to_take(taken, stock[class]) }
    ways += alike
    if not advance(edit shape, stock) { break }
  }

  expect ways.round() == 67_863_915.0  // the ways to take 13 cards from 29
}

test "a hum is as true of a hand as of its shape" (heard: Message, seed: Int) {
  var rng = random.new(seed)
  deal = Deal.shuffled(edit rng)
  stage = Stage([Hidden { seat: :gwen, heard: [heard] }])
  for seat in Seat.all {
    shape = stage.by_class(counts_of(deal.hand(seat)))
    expect heard.is_kept_by(hand_with(shape)) == heard.is_kept_by(deal.hand(seat))
  }
}

test "there's no census if no deal fits, or if it would be too long" {
  var rng = random.new(1)
  start = Deal { cards: cards.deck }
  hands = [promising(:gwen, "3 echoes"), promising(:mair, "1+ echoes")]
  deals = draw(start, hands, 5, edit rng, most_shapes: 100) else panic("some fit")
  expect deals.size == 5 and deals.all(deal => held(deal.hand(:mair), :echo) == 1)
  expect draw(start, hands, 5, edit rng, most_shapes: 3) is none
  expect draw(start, [hands[0], promising(:mair, "2 echoes")], 5, edit rng, most_shapes: 100)
    is none
}

test "the rivals' book makes only five classes, which keeps think's census within its bound" {
  heard = stock_books.rivals().lines.flat_map(line => {
    cards.Tune.all.map(tune => Message.by_the_book(line.meaning, tune))
  })

  expect Set.of(Stage([Hidden { seat: :mair, heard }]).class_of_kind).size == 5
}
