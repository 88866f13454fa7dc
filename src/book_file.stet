// The file that keeps the player's book between games, with a meaning or a limit on each line.
import io
import printf
import ./book { Book }
import ./command { Command }
import ./game { Game }
import ./stock_books

const only_entries = "A book holds only meanings and a limit, as in: open 1* = 4+ this"

// `number` counts from 1, and includes blank lines.
pub data BadLine { number: Int, reason: Text }

pub data BookFile { path: Path, last_save_failed: Bool = false }

// Answers as the game does, but saves each change first.
pub fn BookFile.respond(edit self, edit playing: Game, typed: Command) -> Text {
  // The file is written once for each change that's accepted, and at no other time.
  claim io.save.calls.size == if (old playing).accepts_change(typed) { 1 } else { 0 }
  claim typed is :change(_) or io.save never called
  claim never uses files except [io.save]

  // A book that has changed is safely in the file by the time of the answer, or else the save
  // failed.
  claim playing.book() == (old playing).book()
    or @last_save_failed
    or any io.save(path, saved, durable) returned _ {
      path.bytes == @path.bytes and saved == contents(playing.book()).bytes and durable
    }

  // A failure is remembered until a save succeeds.
  claim @last_save_failed
    == if io.save called { not (io.save returned _) } else { old @last_save_failed }

  if typed is :quit { return @farewell(playing) }
  is_change = playing.accepts_change(typed)
  answer = playing.respond(typed)
  if not is_change { return answer }

  io.save(@path, contents(playing.book())) catch e {
    @last_save_failed = true
    return "{answer}\nYour book wasn't saved ({e}). The next change will try again."
  }

  @last_save_failed = false
  answer
}

fn BookFile.farewell(self, playing: Game) -> Text {
  if @last_save_failed { return playing.farewell_with_book() }
  "Your book is kept in {printf.replace_control_chars(@path.display())}.\nGood night."
}

fn contents(kept: Book) -> Text { kept.entries().map(entry => "{entry}\n").join("") }

// Until the file is made, the player has the first book.
pub fn load(path: Path) -> Book {
  claim never uses files except [files.read]

  // A file that's there and can't be read, or has a bad line, is never taken for a book.
  claim if succeeds {
    io.read returned _ or io.read failed io.Error { reason: :missing, .. }
  }

  claim if succeeds { parse never failed }

  bytes = io.read(path) catch io.Error { reason: :missing, .. } { return stock_books.starter() }
  parse(bytes.utf8_lossy())
}

// Takes each line as if it were typed into an empty book.
fn parse(text: Str) -> Book {
  var kept = Book()
  for at, line in text.lines() {
    typed = command.parse(line) catch unreadable {
      fail BadLine {
        number: at + 1,
        reason: if looks_like_entry(line) { unreadable.message } else { only_entries },
      }
    }

    match typed {
      :change(:define(meaning)) => _ = kept.define(meaning)
      :change(:limit(hum)) => kept.limit = hum
      :blank => {}
      :change(:clear) if kept.lines.is_empty() => {}  // `quit` prints one before the meanings.
      else => fail BadLine { number: at + 1, reason: only_entries }
    }
  }

  kept
}

fn looks_like_entry(line: Str) -> Bool {
  line.has('=') or line.lower_ascii().words().first() == "limit"
}
