const hand: List<Card> = [
  :fragment(:drift, :opening),
  :fragment(:drift, :opening),
  :fragment(:drift, :close),
  :fragment(:anvil, :opening),
  :echo,
]

fn is_kept(text: Str) -> Bool { parse(text).is_kept_by(hand, :drift) }

expect is_kept(each("nothing", "3 this", "3+ DRIFT", "1 next", "0 bell", "1-2 echoes", "1 echo"))
expect is_kept(each("3 openings", "2 this openings", "0 middles", "4 fragments", "4 this / echoes"))
expect not is_kept(each("2 this", "4+ this", "0-2 this", "0 echoes", "1+ next closes"))

test "a card that's in two groups counts once" { expect is_kept("4 this/openings") }

test "a comma binds more tightly than or" {
  expect is_kept("3 this, 1 echo")
  expect not is_kept("3 this, 2 echoes")
  expect is_kept("0 this, 2 echoes or 1 anvil")
  expect not is_kept("3 this, 2 echoes or 0 anvil")
}

expect parse(
  each("", "4+", "this", "14 this", "3-1 this", "-1 this", "2 harps", "2 this,")
) fails Unreadable { .. }

expect parse(each("2 this or", "or 2 this", "2 this/", "2 echoes closes", "é é")) fails Unreadable {
  ..,
}

expect parse("4+ this, 1-2 next closes").text(:drift) == "4+ Drift, 1-2 Anvil closes"

test "a promise reads back as it was written" (promise: Promise) {
  expect parse(promise.text()) == promise
}

test "naming the tunes doesn't change what's promised" (
  promise: Promise,
  any_hand: List<Card>,
  tune: Tune,
) {
  expect parse(promise.text(tune)).is_kept_by(any_hand, :anvil)
    == promise.is_kept_by(any_hand, tune)
}

test "any text is either read or refused" (text: Text) {
  _ = parse(text) catch _ { nothing }
}

// The sorts as a reader may take them, who lends a tune to the parts that follow it, and a part to
// the tunes that come before it.
fn as_misread(sorts: [Group]) -> List<Group> {
  var taken = copy sorts
  for at, sort in sorts {
    :fragments(tunes, some(part)) = sort else continue
    if tunes == :every_tune { continue }
    for other in 0..sorts.size {
      match sorts[other] {
        :fragments(:every_tune, some(own)) if other > at => taken[other] = :fragments(tunes, own)
        :fragments(own, none) if other < at and own != :every_tune =>
          taken[other] = :fragments(own, part)
        else => {}
      }
    }
  }

  taken
}

test "a count is accepted exactly when nobody could take it for another" (
  first: Group,
  others: List<Group>,
) {
  sorts = [first] + others
  written = "3+ {sorts.map(sort => sort.text(none)).join("/")}"
  if as_misread(sorts) == sorts {
    expect parse(written).ways[0][0].groups == sorts
  } else {
    expect parse(written) fails Unreadable { .. }
  }
}

fn refusal(promised: Str) -> Text {
  _ = parse(promised) catch unreadable { return unreadable.message }
  panic("it was accepted")
}

expect refusal("3+ bell openings / middles")
  == "\"Bell openings/middles\" could be read two ways. "
    + "Write Bell openings/Bell middles, or middles/Bell openings."

expect refusal("3+ Bell/Canary openings")
  .ends_with("Write Bell openings/Canary openings, or Canary openings/Bell.")

expect refusal("1 echo or 3+ this closes/echoes/next middles/openings").ends_with(
  "Write this closes/echoes/next middles/next openings, or openings/this closes/echoes/next middles."
)

test "a refusal offers two counts that can be written, and one counts each sort on its own" (
  sorts: List<Group>,
) {
  if reads_one_way(sorts) { return }
  message = refusal("3+ {slashed(sorts)}")
  (_, some(offer)) = message.trim_suffix(".").cut_text("Write ") else panic("it offers some")
  [carried, alone] = offer.split_text(", or ").map(count => parse("3+ {count}").ways[0][0].groups)
    else panic("it offers two")
  expect Set.of(alone) == Set.of(sorts)
  expect carried.size == sorts.size and carried != alone
}

test "any count's nouns are singular just if it's exactly one, and are read either way" (
  groups: Groups,
  hummed: Tune?,
) {
  plurals = ["echoes", "openings", "middles", "closes", "fragments"]
  singulars = ["echo", "opening", "middle", "close", "fragment"]
  for (low, high) in [(0, 0), (1, 1), (2, 2), (11, 11), (0, 1), (1, 2), (1, 13)] {
    written = Clause { low, high, groups }.text(hummed)
    var singular = copy written
    for at, noun in plurals { singular = singular.replace(noun, singulars[at]) }
    var plural = copy singular
    for at, noun in singulars { plural = plural.replace(noun, plurals[at]) }
    expect written == if low == high == 1 { singular } else { plural }
    expect parse(singular) == parse(plural)
  }
}
