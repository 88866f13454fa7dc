// The rules as README.md gives them, written out slowly for tests to compare with. Nothing here
// may call the code that it judges, or one slip would change both.
import ./cards { Card, Tune }

pub table lender(tune: Tune) -> Tune {
  :anvil  => :bell
  :bell   => :canary
  :canary => :drift
  :drift  => :anvil
}

// Tries every way to take one verse out of the pool, and then the same with what's left.
pub fn most_by_search(pool: [Card], tune: Tune) -> Int { search(pool, proper_verses(tune)) }

// The order of the verses doesn't matter, so the search never goes back to an earlier one.
fn search(pool: [Card], verses: [List<Card>]) -> Int {
  var most = 0
  for at, verse in verses {
    rest = without(pool, verse) else continue
    most = max(most, 1 + search(rest, verses[at..]))
  }

  most
}

pub fn proper_verses(tune: Tune) -> List<List<Card>> {
  var verses = List<List<Card>>()
  for opening in [Card.fragment(tune, :opening), Card.fragment(lender(tune), :opening), Card.echo] {
    for middle in [Card.fragment(tune, :middle), Card.fragment(lender(tune), :middle), Card.echo] {
      for close in [Card.fragment(tune, :close), Card.fragment(lender(tune), :close), Card.echo] {
        verse: List<Card> = [opening, middle, close]
        if verse.count(card => card is :fragment(from, _) and from != tune) <= 1 {
          verses.push(verse)
        }
      }
    }
  }

  verses
}

// Returns none if the pool doesn't have them all.
pub fn without(pool: [Card], taken: [Card]) -> List<Card>? {
  var rest = copy pool
  for card in taken { _ = rest.remove(try rest.find(card)) }
  rest
}
