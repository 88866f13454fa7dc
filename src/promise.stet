// What a hum can promise about a hand, such as "4+ this, 0-1 echoes or 3+ echoes".
import ./cards { Card, Part, Tune }

// `this` is the tune that was hummed, and `next` is the one that it borrows from.
pub type Tunes = every_tune | this | next | named(Tune)

// A sort of card to count. An echo belongs to no tune and no part.
pub type Group = echoes | fragments(Tunes, Part?)

pub type Count = Int where 0 <= it <= cards.hand_size
pub type Groups = List<Group> where it.size > 0 and reads_one_way(it)

// The hand has from `low` to `high` cards that are in any of these groups.
pub data Clause { low: Count, high: Count, groups: Groups } where low <= high

// A hand keeps a promise by meeting every clause of any one of its ways.
pub data Promise { ways: List<List<Clause>> } where ways.size > 0

pub const nothing = Promise { ways: [[]] }

fn Group.names_tune(self) -> Bool { self is :fragments(:this | :next | :named(_), _) }
fn Group.names_part(self) -> Bool { self is :fragments(_, some(_)) }
fn Group.is_full(self) -> Bool { @names_tune() and @names_part() }
fn Group.is_lone_tune(self) -> Bool { @names_tune() and not @names_part() }
fn Group.is_lone_part(self) -> Bool { @names_part() and not @names_tune() }

// A reader may carry a full group's tune on to a later part, as in "Bell openings/middles", or its
// part back to an earlier tune, as in "Bell/Canary openings". This is true if there's no such pair.
fn reads_one_way(groups: [Group]) -> Bool {
  first = groups.find_where(group => group.is_full()) else return true
  last = groups.find_last_where(group => group.is_full()) else return true
  not groups[first..].any(group => group.is_lone_part())
    and not groups[..last].any(group => group.is_lone_tune())
}

// Returns none if any tune will do.
fn Tunes.resolve(self, hummed: Tune) -> Tune? {
  match self {
    :every_tune => none
    :this => hummed
    :next => hummed.next()
    :named(tune) => tune
  }
}

fn Group.has(self, card: Card, hummed: Tune) -> Bool {
  claim result == is_in(card, self, hummed)

  match (self, card) {
    (:echoes, :echo) => true
    (:fragments(tunes, wanted), :fragment(tune, part)) =>
      (tunes.resolve(hummed) else tune) == tune and (wanted else part) == part
    else => false
  }
}

pub fn Clause.counts(self, card: Card, hummed: Tune) -> Bool {
  @groups.any(group => group.has(card, hummed))
}

pub fn Promise.is_kept_by(self, hand: [Card], hummed: Tune) -> Bool {
  claim result == is_true_of(self, hand, hummed)

  @ways.any(way => way.all(clause => {
    clause.low <= hand.count(card => clause.counts(card, hummed)) <= clause.high
  }))
}

// What it means for a hand not to contradict a promise.
pub spec fn is_true_of(promise: Promise, hand: [Card], hummed: Tune) -> Bool {
  promise.ways.any(
    way => way.all(clause => clause.low <= tally(hand, clause, hummed) <= clause.high)
  )
}

spec fn tally(hand: [Card], clause: Clause, hummed: Tune) -> Int {
  hand.count(card => clause.groups.any(group => is_in(card, group, hummed)))
}

spec fn is_in(card: Card, group: Group, hummed: Tune) -> Bool {
  :fragment(tune, part) = card else return group == :echoes
  :fragments(tunes, wanted) = group else return false
  (wanted is none or wanted == part)
    and (tunes == :every_tune
      or tunes == :named(tune)
      or (tunes == :this and tune == hummed)
      or (tunes == :next and tune == hummed.next()))
}

// Writes the promise as `parse` reads it. Given the hummed tune, it names `this` and `next`.
pub fn Promise.text(self, hummed: Tune? = none) -> Text {
  @ways
    .map(way => {
      if way.is_empty() { "nothing" } else { way.map(clause => clause.text(hummed)).join(", ") }
    })
    .join(" or ")
}

fn Clause.text(self, hummed: Tune?) -> Text {
  groups = slashed(@groups, hummed, is_singular: @low == @high == 1)
  if @low == @high { return "{@low} {groups}" }
  if @high == cards.hand_size { "{@low}+ {groups}" } else { "{@low}-{@high} {groups}" }
}

fn slashed(groups: [Group], hummed: Tune? = none, is_singular: Bool = false) -> Text {
  groups.map(group => group.text(hummed, is_singular)).join("/")
}

fn Group.text(self, hummed: Tune?, is_singular: Bool = false) -> Text {
  ending = if is_singular { "" } else { "s" }
  match self {
    :echoes => if is_singular { "echo" } else { "echoes" }
    :fragments(:every_tune, some(part)) => "{part.name}{ending}"
    :fragments(:every_tune, none) => "fragment{ending}"
    :fragments(tunes, some(part)) => "{tunes.text(hummed)} {part.name}{ending}"
    :fragments(tunes, none) => tunes.text(hummed)
  }
}

fn Tunes.text(self, hummed: Tune?) -> Str {
  match self {
    :every_tune => "fragments"
    :this => hummed?.title else "this"
    :next => hummed?.next().title else "next"
    :named(tune) => tune.title
  }
}

// A line that the player wrote can't be understood. The message says what would do.
pub data Unreadable { message: Text }

pub fn parse(text: Str) -> Promise {
  spaced = text.lower_ascii().words().list().join(" ")
  var ways = List<List<Clause>>()
  for way in spaced.split_text(" or ") {
    ways.push(
      if way == "nothing" { [] } else { way.split(',').map(clause => parse_clause(clause)) }
    )
  }

  Promise { ways }
}

fn parse_clause(text: Str) -> Clause {
  (range, some(counted)) = text.trim().cut(' ') else fail Unreadable {
    message: "A promise needs a number and what to count, as in: 4+ this, 0-1 echoes",
  }

  (low, high) = parse_range(range) else fail Unreadable {
    message: "\"{range}\" isn't a number of cards from 0 to 13. Write 3 (exactly), 3+ or 1-3.",
  }

  groups = counted.split('/').map(group => {
    parse_group(group) else fail Unreadable {
      message: "I can't count \"{group.trim()}\". Try this, next, Bell, openings, "
        + "Bell closes, echoes or this/echoes.",
    }
  })

  if not reads_one_way(groups) {
    fail Unreadable {
      message: "\"{slashed(groups)}\" could be read two ways. Write "
        + "{slashed(in_safe_order(carried_over(groups)))}, or {slashed(in_safe_order(groups))}.",
    }
  }

  Clause { low, high, groups }
}

// Gives each lone part the tune of the nearest full group before it, and each lone tune the part of
// the nearest one after it.
fn carried_over(groups: [Group]) -> List<Group> {
  var carried = copy groups, lent_tunes = Tunes.every_tune, lent_part: Part? = none
  for at, group in groups {
    :fragments(tunes, part) = group else continue
    if group.is_full() { lent_tunes = tunes }
    if group.is_lone_part() { carried[at] = :fragments(lent_tunes, part) }
  }

  for at, group in reverse groups {
    :fragments(tunes, part) = group else continue
    if group.is_full() { lent_part = part }
    if group.is_lone_tune() { carried[at] = :fragments(tunes, lent_part) }
  }

  carried
}

// The same groups, with lone parts first and lone tunes last, so that they read only one way.
fn in_safe_order(groups: [Group]) -> List<Group> {
  groups.sorted_by(group => (group.is_lone_tune(), not group.is_lone_part()))
}

fn parse_range(text: Str) -> (Count, Count)? {
  if text.strip_suffix("+") is some(least) { return (try parse_count(least), cards.hand_size) }
  (first, last) = text.cut('-')
  low = try parse_count(first)
  high = try parse_count(last else first)
  if low <= high { (low, high) } else { none }
}

fn parse_count(text: Str) -> Count? { Count.of(try text.parse_digits(10)) }

fn parse_group(text: Str) -> Group? {
  match text.words().list() {
    ["echo"] | ["echoes"] => :echoes
    [word] if parse_part(word) is some(part) => :fragments(:every_tune, part)
    [tunes] => :fragments(try parse_tunes(tunes), none)
    [tunes, part] => :fragments(try parse_tunes(tunes), try parse_part(part))
    else => none
  }
}

fn parse_part(word: Str) -> Part? { Part.from_name(word.trim_suffix("s")) }

fn parse_tunes(word: Str) -> Tunes? {
  match word {
    "fragment" | "fragments" => :every_tune
    "this" => :this
    "next" => :next
    else => :named(try Tune.from_name(word))
  }
}
