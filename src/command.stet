// The lines that the player can type.
import ./auction { Call, Hum }
import ./promise { Unreadable }

pub type Command = blank | help | rules | quit | ride | hand | hums | call(Call) | bluff(Hum)

pub fn parse(line: Str) -> Command {
  if auction.parse_hum(line.trim()) is some(hum) { return :call(:hum(hum)) }
  words = line.lower_ascii().words().map(word => "{word}")
  rest = words.last_items(max(words.size - 1, 0)).join(" ")
  match words {
    [] => :blank
    ["help" | "?"] => :help
    ["rules"] => :rules
    ["quit"] => :quit
    ["ride"] => :ride
    ["hand"] => :hand
    ["hums"] => :hums
    ["pass" | "p"] => :call(:pass)
    ["hum", ..] => :call(:hum(parse_hum(rest)))
    ["bluff", ..] => :bluff(parse_hum(rest))
    else => fail Unreadable { message: "I didn't catch that. Type help for the commands." }
  }
}

fn parse_hum(text: Str) -> Hum {
  auction.parse_hum(text)
    else fail Unreadable { message: "A hum is 1 to 8 verses and a tune, as in 2B or 2 Bell." }
}

expect parse(each("2b", " 2 Bell ", "HUM 2B")) == :call(:hum(Hum { verses: 2, tune: :bell }))
expect parse(each("9A", "bluff", "hum 2", "pass it on")) fails Unreadable { .. }
