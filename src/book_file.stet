// The file that keeps the player's book between games, with a meaning on each line.
import io
import ./book { Book }
import ./command
import ./stock_books

const only_meanings = "A book holds only meanings, as in: open 1* = 4+ this"

// `number` counts from 1, and includes blank lines.
pub data BadLine { number: Int, reason: Text }

// Until the file is made, the player has the first book.
pub fn load(path: Path) -> Book {
  claim never uses files except [files.read]

  contents = io.read(path) catch io.Error { reason: :missing, .. } { return stock_books.starter() }
  parse(contents.utf8_lossy())
}

// Takes each line as if it were typed into an empty book.
fn parse(contents: Str) -> Book {
  var kept = Book()
  for at, line in contents.lines() {
    typed = command.parse(line) catch unreadable {
      fail BadLine {
        number: at + 1,
        reason: if line.has('=') { unreadable.message } else { only_meanings },
      }
    }

    match typed {
      :change(:define(meaning)) => _ = kept.define(meaning)
      :blank => {}
      :change(:clear) if kept.lines.is_empty() => {}  // `quit` prints one before the meanings.
      else => fail BadLine { number: at + 1, reason: only_meanings }
    }
  }

  kept
}
