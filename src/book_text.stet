// A whole book as text, with a meaning or a limit on each line. `parse` is the only reader, for the
// player's file and the stock books alike, and it reads back the lines of each form that's written
// here.
import ./book { Book, Line }
import ./command

const only_entries = "A book holds only meanings and a limit, as in: open 1* = 4+ this"

// The limit and then each meaning, as the player would type them.
fn entries(written: Book) -> List<Text> {
  var lines = written.lines.map(line => line.text())
  if written.limit is some(limit) { lines.insert(0, book.limit_text(limit)) }
  lines
}

pub fn for_file(kept: Book) -> Text { entries(kept).map(entry => "{entry}\n").join("") }
pub fn indented(shown: Book) -> Text { entries(shown).map(entry => "  {entry}").join("\n") }

// The commands that turn any book into this one.
pub fn to_paste(shown: Book) -> Text { "  clear\n{indented(shown)}".trim_end() }

// A heading, with the book below it.
pub fn listing(title: Str, shown: Book) -> Text {
  if shown == Book() { return "{title} is empty, so no hum promises anything." }
  "{title} (a later line wins over an earlier one):\n{indented(shown)}"
}

// `number` counts from 1, and includes blank lines.
pub data BadLine { number: Int, reason: Text }

// A line that took out earlier meanings.
pub data Replacement { number: Int, line: Line, replaced: List<Line> }
pub data Parsed { book: Book, replacements: List<Replacement> }

// Takes each line as if it were typed into an empty book.
pub fn parse(text: Str) -> Parsed {
  var kept = Book(), replacements = List<Replacement>()
  for at, line in text.lines() {
    typed = command.parse(line) catch unreadable {
      fail BadLine {
        number: at + 1,
        reason: if command.is_entry(line) { unreadable.message } else { only_entries },
      }
    }

    match typed {
      :change(:define(meaning)) => {
        replaced = kept.define(meaning)
        if not replaced.is_empty() {
          replacements.push(Replacement { number: at + 1, line: meaning, replaced })
        }
      }
      :change(:limit(hum)) => kept.limit = hum
      :blank => {}
      :change(:clear) if kept.lines.is_empty() => {}  // `to_paste` starts with one.
      else => fail BadLine { number: at + 1, reason: only_entries }
    }
  }

  Parsed { book: kept, replacements }
}
