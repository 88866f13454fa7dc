import random
import ./cards { Deal }
import ./plain_rules { lender, most_by_search, without }

fn run_of(tune: Tune) -> List<Card> { Part.all.map(part => Card.fragment(tune, part)) }

expect assemble([], :anvil) == []

expect assemble([:echo, :echo, :echo], :bell)
  == [Verse { opening: :echo, middle: :echo, close: :echo }]

expect most_verses(run_of(:anvil), :anvil) == 1
expect most_verses(cards.deck, :canary) == 8

test "a verse borrows once, and only from the next tune" {
  start: List<Card> = [:fragment(:drift, :opening), :fragment(:drift, :middle)]
  expect most_verses(start + [Card.fragment(:anvil, :close)], :drift) == 1
  expect most_verses(start + [Card.fragment(:bell, :close)], :drift) == 0
  expect most_verses(start + [Card.fragment(:canary, :close)], :drift) == 0
  expect most_verses(start + [Card.fragment(:canary, :close)], :canary) == 0
}

test "every tune borrows from its own lender, and from no other" {
  (tune, other, part) = (each(Tune.all), each(Tune.all), each(Part.all))
  pool = Part.all.map(its => Card.fragment(if its == part { other } else { tune }, its))
  expect most_verses(pool, tune) == if other == tune or other == lender(tune) { 1 } else { 0 }
}

test "a whole verse is broken up if that makes two" {
  pool = run_of(:anvil) + run_of(:bell) + [Card.echo]
  expect most_verses(pool, :anvil) == 2
}

test "the song is as long as a search finds, and is made of cards that are held" (
  seed: Int,
  tune: Tune,
) {
  var rng = random.new(seed)
  pool = Deal.shuffled(edit rng).cards.first_items(26).map(card => card)
  song = assemble(pool, tune)
  expect song.size == most_by_search(pool, tune)
  expect without(pool, song.flat_map(verse => [verse.opening, verse.middle, verse.close]))
    is not none
}
