import random
import ./cards { Deal }

fn run_of(tune: Tune) -> List<Card> { Part.all.map(part => Card.fragment(tune, part)) }

expect assemble([], :anvil) == []

expect assemble([:echo, :echo, :echo], :bell)
  == [Verse { opening: :echo, middle: :echo, close: :echo }]

expect most_verses(run_of(:anvil), :anvil) == 1
expect most_verses(cards.deck, :canary) == 8

test "a verse borrows once, and only from the next tune" {
  start: List<Card> = [:fragment(:drift, :opening), :fragment(:drift, :middle)]
  expect most_verses(start + [Card.fragment(:anvil, :close)], :drift) == 1
  expect most_verses(start + [Card.fragment(:bell, :close)], :drift) == 0
  expect most_verses(start + [Card.fragment(:canary, :close)], :drift) == 0
  expect most_verses(start + [Card.fragment(:canary, :close)], :canary) == 0
}

test "a whole verse is broken up if that makes two" {
  pool = run_of(:anvil) + run_of(:bell) + [Card.echo]
  expect most_verses(pool, :anvil) == 2
}

// Tries every way to take one verse out of the pool, and then the same with what's left.
fn most_by_search(pool: [Card], tune: Tune) -> Int {
  var most = 0
  for opening in [Card.fragment(tune, :opening), Card.fragment(tune.next(), :opening), Card.echo] {
    for middle in [Card.fragment(tune, :middle), Card.fragment(tune.next(), :middle), Card.echo] {
      for close in [Card.fragment(tune, :close), Card.fragment(tune.next(), :close), Card.echo] {
        verse = [opening, middle, close]
        if verse.count(card => card is :fragment(from, _) and from != tune) > 1 { continue }
        rest = without(pool, verse) else continue
        most = max(most, 1 + most_by_search(rest, tune))
      }
    }
  }

  most
}

fn without(pool: [Card], taken: [Card]) -> List<Card>? {
  var rest = copy pool
  for card in taken { _ = rest.remove(try rest.find(card)) }
  rest
}

test "the song is as long as a search finds, and is made of cards that are held" (
  seed: Int,
  tune: Tune,
) {
  var rng = random.new(seed)
  pool = Deal.shuffled(edit rng).cards.first_items(20).map(card => card)
  song = assemble(pool, tune)
  expect song.size == most_by_search(pool, tune)
  expect without(pool, song.flat_map(verse => [verse.opening, verse.middle, verse.close]))
    is not none
}
