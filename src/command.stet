// The lines that the player can type.
import printf
import ./auction { Call, Hum }
import ./book { Line, Occasion }
import ./unreadable { Unreadable }

pub type Command =
  | blank
  | help
  | rules
  | meanings
  | quit
  | ride
  | hand
  | hums
  | think
  | call(Call)
  | bluff(Call)
  | book
  | rivals
  | rehearse
  | change(Change)

// A change to the player's book.
pub type Change = define(Line) | forget(Occasion) | limit(Hum) | forget_limit | clear | starter

pub fn parse(text: Str) -> Command {
  // An error may quote the line, so it mustn't be able to steer the terminal.
  line = printf.replace_control_chars(text.replace("\t", " "))
  if auction.parse_hum(line.trim()) is some(hum) { return :call(:hum(hum)) }
  if is_meaning(line) { return :change(:define(book.parse_line(line))) }
  words = line.lower_ascii().words().map(word => "{word}")
  rest = words.last_items(max(words.size - 1, 0)).join(" ")
  if is_limit(line) { return :change(:limit(book.parse_limit(rest))) }
  match words {
    [] => :blank
    ["help" | "?"] => :help
    ["rules"] => :rules
    ["meanings"] => :meanings
    ["quit"] => :quit
    ["ride"] => :ride
    ["hand"] => :hand
    ["hums"] => :hums
    ["think"] => :think
    ["pass" | "p"] => :call(:pass)
    ["hum", ..] => :call(:hum(parse_hum(rest)))
    ["bluff", "pass" | "p"] => :bluff(:pass)
    ["bluff", ..] => :bluff(:hum(parse_hum(rest)))
    ["book"] => :book
    ["rivals"] => :rivals
    ["rehearse"] => :rehearse
    ["forget", "limit"] => :change(:forget_limit)
    ["forget", ..] => :change(:forget(book.parse_occasion(rest)))
    ["clear"] => :change(:clear)
    ["starter"] => :change(:starter)
    else => fail Unreadable { message: "I didn't catch that. Type help for the commands." }
  }
}

// Whether the line is meant as an entry in a book, even if it can't be read.
pub fn is_entry(line: Str) -> Bool { is_meaning(line) or is_limit(line) }

fn is_meaning(line: Str) -> Bool { line.has('=') }

fn is_limit(line: Str) -> Bool {
  line.words().first() is some(word) and word.equals_no_case_ascii("limit")
}

fn parse_hum(text: Str) -> Hum {
  auction.parse_hum(text)
    else fail Unreadable { message: "A hum is 1 to 8 verses and a tune, as in 2B or 2 Bell." }
}

expect parse(each("2b", " 2 Bell ", "HUM 2B")) == :call(:hum(Hum { verses: 2, tune: :bell }))
expect parse(each("9A", "bluff", "hum 2", "pass it on")) fails Unreadable { .. }

test parse {
  " "        => :blank
  "?"        => :help
  "help"     => :help
  "rules"    => :rules
  "meanings" => :meanings
  "hand"     => :hand
  "hums"     => :hums
  "Think"    => :think
  "p"        => :call(:pass)
  "bluff p"  => :bluff(:pass)
  "rivals"   => :rivals
  "rehearse" => :rehearse
}
