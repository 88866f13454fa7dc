// These tests run the real main on a simulated machine.
import server/scenarios { CommandResult, run_command }

// What the game prints after its welcome and first prompt.
fn answers(input: Str) -> Text {
  finished = run_command("--seed 3", input: input)
  expect finished.exit_code == 0 and finished.stderr == ""
  (_, some(rest)) = finished.stdout.cut_text("or type ride.\n") else panic("it prompts")
  rest
}

test "the end of input is the same as quit, and nothing after quit is read" with scenarios {
  scenarios.run(main, autostart: false, () => {
    expect answers("") == "Good night.\n"
    expect answers("clear") == answers("clear\nquit\nstarter\n")
  })
}

test "each line gets the game's answer, in any case and with any line ending" with scenarios {
  scenarios.run(main, autostart: false, () => {
    var game = Game(3), expected = ""
    for line in [
      "after 1a 2* = 4+ this/echoes, 0-1 next closes or 2 echoes",
      "",
      "ride",
      "bluff 8d",
      "quit",
    ] {
      expected.add("{game.respond(command.parse(line))}\n")
    }

    expect answers(
      "After 1A 2*\t= 4+ THIS/echoes, 0-1 next closes or 2 echoes\r\n\r\nRide\n BLUFF 8 Drift"
    ) == expected
  })
}

test "a line that can't be read changes nothing, and can't steer the terminal" with scenarios {
  scenarios.run(main, autostart: false, () => {
    [refusal, farewell] = answers("1A = 2 \u{1b}[2J\n").lines() else panic("two lines")
    expect refusal.starts_with("I can't count") and not refusal.has('\u{1b}')
    expect farewell == "Good night."
  })
}

test "the seed that's announced gives the same game again" with scenarios {
  scenarios.run(main, autostart: false, () => {
    first = run_command("", input: "ride\npass\n")
    (_, some(rest)) = first.stdout.cut_text("use --seed ") else panic("it names the seed")
    expect run_command("--seed {rest.cut('.').0}", input: "ride\npass\n") == first
  })
}

test "a blank line in a pasted book deals no cards" with scenarios {
  scenarios.run(main, autostart: false, () => {
    shown = answers("clear\n1* = 4+ this\n\n2* = 5+ this\nbook\n")
    expect not shown.contains("Your hand")
    expect shown.contains("an earlier one):\n  1* = 4+ this\n  2* = 5+ this\n")
  })
}

test "a slash that could be read two ways is refused, and the book stays as it was" with scenarios {
  scenarios.run(main, autostart: false, () => {
    promised = each(
      "3+ Bell openings/middles",
      "3+ Bell/Canary openings",
      "3+ this closes/echoes/openings",
      "3+ Bell openings/fragments middles",
      "1 echo or 3+ this/next closes",
    )

    (refusal, rest) = answers("2B = {promised}\nbook\n").cut('\n')
    expect refusal.contains("could be read two ways")
    expect rest == answers("book\n")
  })
}
