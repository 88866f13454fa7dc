import ./game { Game }
import ./helpers { say }

expect rules().contains("1: 1   2: 2   3: 3   4: 6   5: 15   6: 30   7: 60   8: 100\n")

expect help.contains("limit 4D") and help.contains("forget limit")

expect welcome.contains("--book FILE") and help.contains("--book FILE")

test "the guide's example meanings can be typed in" {
  var game = Game(1)
  examples = meanings.lines()[1..5].map(line => say(edit game, line))
  expect examples.all(answer => answer.starts_with("Written: "))
}

test "the guide's example questions can be typed in" {
  var game = Game(1)
  examples = meanings.lines().filter(line => line.contains(" ask "))
  expect examples.size == 2
  for line in examples { expect say(edit game, line).starts_with("Written: ") }
}
