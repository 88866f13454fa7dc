// Writing a promise out, and reading one that the player has typed.
part of promise

// Writes the promise as `parse` reads it. Given the hummed tune, it names `this` and `next`.
pub fn Promise.text(self, hummed: Tune? = none) -> Text {
  @ways
    .map(way => {
      if way.is_empty() { "nothing" } else { way.map(clause => clause.text(hummed)).join(", ") }
    })
    .join(" or ")
}

fn Clause.text(self, hummed: Tune?) -> Text {
  groups = slashed(@groups, hummed, is_singular: @low == @high == 1)
  if @low == @high { return "{@low} {groups}" }
  if @high == cards.hand_size { "{@low}+ {groups}" } else { "{@low}-{@high} {groups}" }
}

fn slashed(groups: [Group], hummed: Tune? = none, is_singular: Bool = false) -> Text {
  groups.map(group => group.text(hummed, is_singular)).join("/")
}

fn Group.text(self, hummed: Tune?, is_singular: Bool = false) -> Text {
  ending = if is_singular { "" } else { "s" }
  match self {
    :echoes => if is_singular { "echo" } else { "echoes" }
    :fragments(:every_tune, some(part)) => "{part.name}{ending}"
    :fragments(:every_tune, none) => "fragment{ending}"
    :fragments(tunes, some(part)) => "{tunes.text(hummed)} {part.name}{ending}"
    :fragments(tunes, none) => tunes.text(hummed)
  }
}

fn Tunes.text(self, hummed: Tune?) -> Str {
  match self {
    :every_tune => "fragments"
    :this => hummed?.title else "this"
    :next => hummed?.next().title else "next"
    :named(tune) => tune.title
  }
}

pub fn parse(text: Str) -> Promise {
  spaced = text.lower_ascii().words().list().join(" ")
  var ways = List<List<Clause>>()
  for way in spaced.split_text(" or ") {
    ways.push(
      if way == "nothing" { [] } else { way.split(',').map(clause => parse_clause(clause)) }
    )
  }

  Promise { ways }
}

fn parse_clause(text: Str) -> Clause {
  (range, some(counted)) = text.trim().cut(' ') else fail Unreadable {
    message: "A promise needs a number and what to count, as in: 4+ this, 0-1 echoes",
  }

  (low, high) = parse_range(range) else fail Unreadable {
    message: "\"{range}\" isn't a number of cards from 0 to 13. Write 3 (exactly), 3+ or 1-3.",
  }

  groups = counted.split('/').map(group => {
    parse_group(group) else fail Unreadable {
      message: "I can't count \"{group.trim()}\". Try this, next, Bell, openings, "
        + "Bell closes, echoes or this/echoes.",
    }
  })

  if not reads_one_way(groups) {
    fail Unreadable {
      message: "\"{slashed(groups)}\" could be read two ways. Write "
        + "{slashed(in_safe_order(carried_over(groups)))}, or {slashed(in_safe_order(groups))}.",
    }
  }

  Clause { low, high, groups }
}

// Gives each lone part the tune of the nearest full group before it, and each lone tune the part of
// the nearest one after it.
fn carried_over(groups: [Group]) -> List<Group> {
  var carried = copy groups, lent_tunes = Tunes.every_tune, lent_part: Part? = none
  for at, group in groups {
    :fragments(tunes, part) = group else continue
    if group.is_full() { lent_tunes = tunes }
    if group.is_lone_part() { carried[at] = :fragments(lent_tunes, part) }
  }

  for at, group in reverse groups {
    :fragments(tunes, part) = group else continue
    if group.is_full() { lent_part = part }
    if group.is_lone_tune() { carried[at] = :fragments(tunes, lent_part) }
  }

  carried
}

// The same groups, with lone parts first and lone tunes last, so that they read only one way.
fn in_safe_order(groups: [Group]) -> List<Group> {
  groups.sorted_by(group => (group.is_lone_tune(), not group.is_lone_part()))
}

fn parse_range(text: Str) -> (Count, Count)? {
  if text.strip_suffix("+") is some(least) { return (try parse_count(least), cards.hand_size) }
  (first, last) = text.cut('-')
  low = try parse_count(first)
  high = try parse_count(last else first)
  if low <= high { (low, high) } else { none }
}

fn parse_count(text: Str) -> Count? { Count.of(try text.parse_digits(10)) }

fn parse_group(text: Str) -> Group? {
  match text.words().list() {
    ["echo"] | ["echoes"] => :echoes
    [word] if parse_part(word) is some(part) => :fragments(:every_tune, part)
    [tunes] => :fragments(try parse_tunes(tunes), none)
    [tunes, part] => :fragments(try parse_tunes(tunes), try parse_part(part))
    else => none
  }
}

fn parse_part(word: Str) -> Part? { Part.from_name(word.trim_suffix("s")) }

fn parse_tunes(word: Str) -> Tunes? {
  match word {
    "fragment" | "fragments" => :every_tune
    "this" => :this
    "next" => :next
    else => :named(try Tune.from_name(word))
  }
}
