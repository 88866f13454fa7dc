// What a hum can promise about a hand, such as "4+ this, 0-1 echoes or 3+ echoes".
part promise_text

import ./cards { Card, Part, Tune }
import ./unreadable { Unreadable }

// `this` is the tune that was hummed, and `next` is the one that it borrows from.
pub type Tunes = every_tune | this | next | named(Tune)

// A sort of card to count. An echo belongs to no tune and no part.
pub type Group = echoes | fragments(Tunes, Part?)

pub type Count = Int where 0 <= it <= cards.hand_size
pub type Groups = List<Group> where it.size > 0 and reads_one_way(it)

// The hand has from `low` to `high` cards that are in any of these groups.
pub data Clause { low: Count, high: Count, groups: Groups } where low <= high

// A hand keeps a promise by meeting every clause of any one of its ways.
pub data Promise { ways: List<List<Clause>> } where ways.size > 0

pub const nothing = Promise { ways: [[]] }

fn Group.names_tune(self) -> Bool { self is :fragments(:this | :next | :named(_), _) }
fn Group.names_part(self) -> Bool { self is :fragments(_, some(_)) }
fn Group.is_full(self) -> Bool { @names_tune() and @names_part() }
fn Group.is_lone_tune(self) -> Bool { @names_tune() and not @names_part() }
fn Group.is_lone_part(self) -> Bool { @names_part() and not @names_tune() }

// A reader may carry a full group's tune on to a later part, as in "Bell openings/middles", or its
// part back to an earlier tune, as in "Bell/Canary openings". This is true if there's no such pair.
fn reads_one_way(groups: [Group]) -> Bool {
  first = groups.find_where(group => group.is_full()) else return true
  last = groups.find_last_where(group => group.is_full()) else return true
  not groups[first..].any(group => group.is_lone_part())
    and not groups[..last].any(group => group.is_lone_tune())
}

// Returns none if any tune will do.
fn Tunes.resolve(self, hummed: Tune) -> Tune? {
  match self {
    :every_tune => none
    :this => hummed
    :next => hummed.next()
    :named(tune) => tune
  }
}

fn Group.has(self, card: Card, hummed: Tune) -> Bool {
  claim result == is_in(card, self, hummed)

  match (self, card) {
    (:echoes, :echo) => true
    (:fragments(tunes, wanted), :fragment(tune, part)) =>
      (tunes.resolve(hummed) else tune) == tune and (wanted else part) == part
    else => false
  }
}

pub fn Clause.counts(self, card: Card, hummed: Tune) -> Bool {
  @groups.any(group => group.has(card, hummed))
}

pub fn Promise.is_kept_by(self, hand: [Card], hummed: Tune) -> Bool {
  claim result == is_true_of(self, hand, hummed)

  @ways.any(way => way.all(clause => {
    clause.low <= hand.count(card => clause.counts(card, hummed)) <= clause.high
  }))
}

// What it means for a hand not to contradict a promise.
pub spec fn is_true_of(promise: Promise, hand: [Card], hummed: Tune) -> Bool {
  promise.ways.any(
    way => way.all(clause => clause.low <= tally(hand, clause, hummed) <= clause.high)
  )
}

spec fn tally(hand: [Card], clause: Clause, hummed: Tune) -> Int {
  hand.count(card => clause.groups.any(group => is_in(card, group, hummed)))
}

spec fn is_in(card: Card, group: Group, hummed: Tune) -> Bool {
  :fragment(tune, part) = card else return group == :echoes
  :fragments(tunes, wanted) = group else return false
  (wanted is none or wanted == part)
    and (tunes == :every_tune
      or tunes == :named(tune)
      or (tunes == :this and tune == hummed)
      or (tunes == :next and tune == hummed.next()))
}
