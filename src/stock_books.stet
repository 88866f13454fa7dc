// The books that the game comes with.
import ./book { Book }
import ./book_text

// Easy to remember, and easy to improve on.
const starter_lines = """
  1* = 4+ this
  2* = 4+ this
  3* = 5+ this
  raise 2* = 3+ this
  raise 3* = 4+ this
  """

const rivals_lines = """
  1* = 4 this/echoes, 7+ this/next/echoes
  2* = 5 this/echoes, 7+ this/next/echoes
  3* = 6+ this/echoes, 8+ this/next/echoes
  open 4* = 7+ this/echoes
  open 5* = 9+ this/echoes
  reply 4* = 5+ this/echoes
  raise 4* = 3+ this/echoes
  """

const starter_book = read_stock(starter_lines)
const rivals_book = read_stock(rivals_lines)

pub fn starter() -> Book { starter_book }
pub fn rivals() -> Book { rivals_book }

// This is why going back to the first book removes a limit, and why none binds the rivals.
const neither_has_a_limit = starter().limit is none and rivals().limit is none
claim neither_has_a_limit

fn read_stock(lines: Str) -> Book {
  book_text.parse(lines).book catch _ { panic("a stock book is readable") }
}
