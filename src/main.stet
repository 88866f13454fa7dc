// Humming in the Cage: a partnership bidding game, played a line at a time.
import cli
import random
import ./cards { Deal }

// Humming in the Cage: a bidding game in which you write what your hums mean.
data Options {
  seed: Int?,  // the same seed deals the same cards
}

Options is cli.Cli { seed as "--seed N" }

fn main() -> u8 {
  options = cli.read<Options>("humming") catch e { return cli.report(e) }
  var rng = random.new(options.seed else Random.below(1_000_000))
  for card in Deal.shuffled(edit rng).hand(:you) { Console.print("{card}") }
  0
}
