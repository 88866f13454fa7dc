// About how many cards a hand is from keeping what a hum said. This only steers the crowd, and is
// no rule of the game. Each distance is 0 just if the hand keeps what was said.
import ../cards { Card, Tune }
import ../message { Message }
import ../promise { Clause, Promise }
import ../step { Step }

pub fn from_message(heard: Message, hand: [Card]) -> Int {
  match heard {
    :by_the_book(meant, tune) => from_promise(meant.promise, hand, tune)
    :step(said) => from_step(said, hand)
  }
}

fn from_promise(promised: Promise, hand: [Card], hummed: Tune) -> Int {
  var least = Int.max_value()
  for way in promised.ways {
    least = min(least, way.sum(clause => from_clause(clause, hand, hummed)))
  }

  least
}

fn from_clause(clause: Clause, hand: [Card], hummed: Tune) -> Int {
  count = hand.count(card => clause.counts(card, hummed))
  max(clause.low - count, 0) + max(count - clause.high, 0)
}

fn from_step(said: Step, hand: [Card]) -> Int {
  from_denials = said.denied.sum(earlier => from_denial(earlier, said, hand))
  if said.answer is some(promised) {
    from_denials + from_promise(promised, hand, said.tune)
  } else {
    from_denials
  }
}

// How far the hand is from breaking a promise that the step denies, by recounts that help the step.
fn from_denial(denied: Promise, said: Step, hand: [Card]) -> Int {
  var total = 0
  for way in denied.ways {
    if way.any(clause => from_clause(clause, hand, said.tune) > 0) { continue }

    // Breaking any one clause will do. If no single recount helps, it may take a whole new hand.
    var least = cards.hand_size
    for clause in way {
      held = hand.count(card => clause.counts(card, said.tune))
      for count in 0..=cards.hand_size {
        gap = (count - held).abs()
        if gap < least
            and not (clause.low <= count <= clause.high)
            and Recount { clause, count }.helps(said, hand) {
          least = gap
        }
      }
    }

    total += least
  }

  total
}

// A hand as it would be with `count` of the cards that the clause counts.
type Recount { clause: read Clause, count: Int }

// A step that denies "0-3 this; 4-8 this" leaves only nine or more. If each denial were measured
// alone, three cards would seem as near as eight, and imagined deals would never get there.
fn Recount.helps(self, said: Step, hand: [Card]) -> Bool {
  (said.answer is not some(promised) or not @rules_out(promised, said.tune))
    and not said.denied.any(earlier => @keeps(earlier, hand, said.tune))
}

// Whether the hand would then keep a way that counts those cards, if its other counts stayed.
fn Recount.keeps(self, promised: Promise, hand: [Card], hummed: Tune) -> Bool {
  promised.ways.any(way => {
    way.any(clause => @meets(clause, hummed) == true)
      and way.all(clause => @meets(clause, hummed) else (from_clause(clause, hand, hummed) == 0))
  })
}

fn Recount.rules_out(self, promised: Promise, hummed: Tune) -> Bool {
  promised.ways.all(way => way.any(clause => @meets(clause, hummed) == false))
}

// Returns none if that clause counts other cards.
fn Recount.meets(self, other: Clause, hummed: Tune) -> Bool? {
  if cards.kinds.any(card => other.counts(card, hummed) != @clause.counts(card, hummed)) {
    return none
  }

  other.low <= @count <= other.high
}
