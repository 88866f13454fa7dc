const hand: List<Card> = [
  :fragment(:drift, :opening),
  :fragment(:drift, :opening),
  :fragment(:drift, :close),
  :fragment(:anvil, :opening),
  :echo,
]

fn is_kept(text: Str) -> Bool { parse(text).is_kept_by(hand, :drift) }

expect is_kept(each("nothing", "3 this", "3+ DRIFT", "1 next", "0 bell", "1-2 echoes", "1 echo"))
expect is_kept(each("3 openings", "2 this openings", "0 middles", "4 fragments", "4 this / echoes"))
expect not is_kept(each("2 this", "4+ this", "0-2 this", "0 echoes", "1+ next closes"))

test "a card that's in two groups counts once" { expect is_kept("4 this/openings") }

test "a comma binds more tightly than or" {
  expect is_kept("3 this, 1 echo")
  expect not is_kept("3 this, 2 echoes")
  expect is_kept("0 this, 2 echoes or 1 anvil")
  expect not is_kept("3 this, 2 echoes or 0 anvil")
}

expect parse(
  each("", "4+", "this", "14 this", "3-1 this", "-1 this", "2 harps", "2 this,")
) fails Unreadable { .. }

expect parse(each("2 this or", "or 2 this", "2 this/", "2 echoes closes", "é é")) fails Unreadable {
  ..,
}

expect parse("4+ this, 1-2 next closes").text(:drift) == "4+ Drift, 1-2 Anvil closes"

test "a promise reads back as it was written" (promise: Promise) {
  expect parse(promise.text()) == promise
}

test "naming the tunes doesn't change what's promised" (
  promise: Promise,
  any_hand: List<Card>,
  tune: Tune,
) {
  expect parse(promise.text(tune)).is_kept_by(any_hand, :anvil)
    == promise.is_kept_by(any_hand, tune)
}

test "any text is either read or refused" (text: Text) {
  _ = parse(text) catch _ { nothing }
}

test "a hand is no distance from a promise exactly when it keeps it" (
  promise: Promise,
  any_hand: List<Card>,
  tune: Tune,
) {
  expect (promise.distance(any_hand, tune) == 0) == promise.is_kept_by(any_hand, tune)
}
