// Humming in the Cage: a partnership bidding game, played a line at a time.
import cli
import io
import printf
import ./command
import ./game { Game }
import ./guide

// Humming in the Cage: a bidding game in which you write what your hums mean.
data Options {
  seed: Int?,  // the same seed deals the same cards
}

Options is cli.Cli { seed as "--seed N" }

fn play(seed: Int) {
  var game = Game(seed), input = io.stdin()
  Console.print("{guide.welcome}\n(To get these deals again, use --seed {seed}.)\n{game.prompt()}")
  loop {
    line = input.read_line() else "quit".bytes

    // An error may quote the line, so it mustn't be able to steer the terminal.
    text = printf.replace_control_chars(line.utf8_lossy().replace("\t", " "))
    typed = command.parse(text) catch unreadable {
      Console.print(unreadable.message)
      continue
    }

    Console.print(game.respond(typed))
    if typed is :quit { return }
  }
}

fn main() -> u8 {
  options = cli.read<Options>("humming") catch e { return cli.report(e) }
  play(options.seed else Random.below(1_000_000)) catch e { return io.report(1, "humming: {e}") }
  0
}
