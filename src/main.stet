// Humming in the Cage: a partnership bidding game, played a line at a time.
import cli
import file_changes { Snapshot }
import io
import system
import ./book_file { BookFile, Loaded }
import ./book_text
import ./command
import ./game { Game }
import ./guide

// Humming in the Cage: a bidding game in which you write what your hums mean.
data Options {
  seed: Int?,       // the same seed deals the same cards
  book: cli.File?,  // keep your book of meanings in this file
}

Options is cli.Cli { seed as "--seed N", book as "--book FILE" }

// Nothing is saved unless the file was read, or was found to be missing.
claim before Snapshot.replace_if_unchanged(_, path, _, _) {
  any book_file.load(loaded) returned _ { loaded.bytes == path.bytes }
}

claim never uses files except [files.read, BookFile.respond]

fn play(seed: Int, take loaded: Loaded) {
  var game = Game(seed, loaded.book), input = io.stdin()
  Console.print("{guide.welcome}\n(To get these deals again, use --seed {seed}.)")
  for report in loaded.reports { Console.print(report) }
  Console.print(game.prompt())
  loop {
    line = input.read_line() else "quit".bytes
    typed = command.parse(line.utf8_lossy()) catch unreadable {
      Console.print(unreadable.message)
      continue
    }

    answer = if edit loaded.file is some(kept) {
      kept.respond(edit game, typed)
    } else {
      game.respond(typed)
    }

    Console.print(answer)
    if typed is :quit { return }
  }
}

fn main() -> u8 {
  options = cli.read<Options>("humming") catch e { return cli.report(e) }
  loaded = if options.book is some(file) {
    book_file.load(file.path()) catch e {
      return match e {
        io.Error(failure) => io.report(1, "humming: {failure}")
        book_text.BadLine(bad) =>
          io.report(1, "humming: {file}: line {bad.number}: {system.unquoted_line(bad.reason)}")
      }
    }
  } else {
    Loaded {}
  }

  seed = options.seed else Random.below(1_000_000)
  play(seed, loaded) catch e { return io.report(1, "humming: {e}") }
  0
}
