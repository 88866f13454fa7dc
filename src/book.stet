// A pair's published meanings. Each line, such as "open 1* = 4+ this", says what some hums promise.
import ./auction { Hum, Level }
import ./cards { Tune }
import ./meaning { Meaning }
import ./unreadable { Unreadable }

// One hum, or with no tune, all four at a level.
pub data Hums { verses: Level, tune: Tune? }

// What the partner has to have hummed for a line to apply.
pub type Cue = always | open | reply | raise | after(Hums)

pub data Occasion { cue: Cue, hums: Hums } where can_arise(cue, hums)
pub data Line { occasion: Occasion, meaning: Meaning }

pub type Book {
  pub readonly lines: List<Line> = [],
  pub limit: Hum? = none,  // the highest hum that a computer player with this book may choose
}
  // No two lines are for the same occasion, so forgetting one leaves no twin behind.
  claim every occasion: Occasion { @lines.count(line => line.occasion == occasion) <= 1 }

fn Hums.has(self, hum: Hum) -> Bool { hum.verses == @verses and (@tune else hum.tune) == hum.tune }

// `partners_hum` is none until the partner has hummed.
pub fn Occasion.applies(self, hum: Hum, partners_hum: Hum?) -> Bool {
  claim result == covers(self, hum, partners_hum)

  @hums.has(hum) and match @cue {
    :always => true
    :open => partners_hum is none
    :reply => partners_hum is not none
    :raise => partners_hum?.tune == hum.tune
    :after(hums) => partners_hum is some(partners) and hums.has(partners)
  }
}

// The cues, as the guide to meanings explains them.
spec fn covers(occasion: Occasion, hum: Hum, partners_hum: Hum?) -> Bool {
  if not names(occasion.hums, hum) { return false }
  partners = partners_hum else return occasion.cue is :always | :open
  occasion.cue is :always | :reply
    or (occasion.cue is :raise and partners.tune == hum.tune)
    or (occasion.cue is :after(hums) and names(hums, partners))
}

spec fn names(hums: Hums, hum: Hum) -> Bool {
  hums.verses == hum.verses and (hums.tune is none or hums.tune == hum.tune)
}

// Hums rise, so none ever follows one that's as high.
fn can_follow(hum: Hum, partners_hum: Hum?) -> Bool {
  partners_hum is not some(partners) or hum.is_above(partners)
}

// Whether any of these hums is high enough to follow that cue.
fn can_arise(cue: Cue, hums: Hums) -> Bool {
  highest = Hum { verses: hums.verses, tune: hums.tune else :drift }
  match cue {
    :always | :open => true
    :reply => highest != Hum { verses: 1, tune: :anvil }
    :raise => hums.verses > 1
    :after(first) => highest.is_above(Hum { verses: first.verses, tune: first.tune else :anvil })
  }
}

// In any ride, the wide occasion applies wherever the narrow one does.
spec fn wholly_covers(wide: Occasion, narrow: Occasion) -> Bool {
  every hum: Hum, partners_hum: Hum? {
    if can_follow(hum, partners_hum) and covers(narrow, hum, partners_hum) {
      covers(wide, hum, partners_hum)
    }
  }
}

pub fn Occasion.includes(self, other: Occasion) -> Bool {
  claim result == wholly_covers(self, other)

  auction.ladder.all(hum => {
    @includes_at(other, hum, none)
      and auction.ladder.all(partners => @includes_at(other, hum, partners))
  })
}

fn Occasion.includes_at(self, other: Occasion, hum: Hum, partners_hum: Hum?) -> Bool {
  not (can_follow(hum, partners_hum) and other.applies(hum, partners_hum))
    or @applies(hum, partners_hum)
}

pub fn Book.new() -> Book { Book {} }

// Where lines overlap, the later one wins.
pub fn Book.line_for(self, hum: Hum, partners_hum: Hum?) -> read Line? {
  @lines.last_where(line => line.occasion.applies(hum, partners_hum))
}

// A hum that no line covers promises nothing.
pub fn Book.meaning(self, hum: Hum, partners_hum: Hum?) -> Meaning {
  claim result == meaning_in(@lines, hum, partners_hum)

  @line_for(hum, partners_hum)?.meaning else meaning.nothing
}

spec fn meaning_in(lines: [Line], hum: Hum, partners_hum: Hum?) -> Meaning {
  last = lines.last() else return meaning.nothing
  if last.occasion.applies(hum, partners_hum) { return last.meaning }
  meaning_in(lines[..lines.size - 1], hum, partners_hum)
}

// Adds a line, and returns the earlier ones that it leaves with nothing to say.
pub fn Book.define(edit self, line: Line) -> List<Line> {
  // The line takes effect wherever it applies, and no other meaning changes.
  claim every hum: Hum, partners_hum: Hum? {
    if can_follow(hum, partners_hum) {
      meaning_in(@lines, hum, partners_hum)
        == if line.occasion.applies(hum, partners_hum) {
          line.meaning
        } else {
          meaning_in(old @lines, hum, partners_hum)
        }
    }
  }

  // Each line that it wholly covers is taken out and reported, and no other.
  claim result == (old @lines).filter(earlier => line.occasion.includes(earlier.occasion))
  claim @lines
    == (old @lines).filter(earlier => not line.occasion.includes(earlier.occasion)) + [line]
  claim @limit == old @limit

  var kept = List<Line>(), replaced = List<Line>()
  for earlier in @lines {
    if line.occasion.includes(earlier.occasion) {
      replaced.push(earlier)
    } else {
      kept.push(earlier)
    }
  }

  @lines = kept + [line]
  replaced
}

// Returns false if no line is for just that occasion.
pub fn Book.forget(edit self, occasion: Occasion) -> Bool {
  claim result == (old @lines).any(line => line.occasion == occasion)
  claim @lines == (old @lines).filter(line => line.occasion != occasion)
  claim @limit == old @limit

  at = @lines.find_where(line => line.occasion == occasion) else return false
  _ = @lines.remove(at)
  true
}

fn Hums.text(self) -> Text { "{@verses}{@tune?.letter else "*"}" }

pub fn Occasion.text(self) -> Text {
  cue = match @cue {
    :always => ""
    :open => "open "
    :reply => "reply "
    :raise => "raise "
    :after(hums) => "after {hums.text()} "
  }

  cue + @hums.text()
}

pub fn Line.text(self) -> Text { "{@occasion.text()} = {@meaning.text()}" }

// The line, with those that it has taken out below it.
pub fn Line.text_in_place_of(self, replaced: [Line]) -> Text {
  @text() + replaced.map(gone => "\n  in place of: {gone.text()}").join("")
}

pub fn limit_text(limit: Hum) -> Text { "limit {limit.code()}" }

// Reads what follows the word "limit".
pub fn parse_limit(text: Str) -> Hum {
  auction.parse_hum(text) else fail Unreadable {
    message: "A limit is one hum, of 1 to 8 verses and a tune, as in limit 4D or limit 4 Drift.",
  }
}

pub fn parse_line(text: Str) -> Line {
  (occasion, some(meant)) = text.cut('=')
    else fail Unreadable { message: "A meaning looks like this: open 1* = 4+ this" }

  Line { occasion: parse_occasion(occasion), meaning: meaning.parse(meant) }
}

pub fn parse_occasion(text: Str) -> Occasion {
  lower = text.lower_ascii()
  (cue, hums) = match lower.words().list() {
    [word] => (Cue.always, parse_hums(word))
    ["open", word] => (Cue.open, parse_hums(word))
    ["reply", word] => (Cue.reply, parse_hums(word))
    ["raise", word] => (Cue.raise, parse_hums(word))
    ["after", first, word] => (Cue.after(parse_hums(first)), parse_hums(word))
    else => fail Unreadable {
      message: "Say which hums you mean, as in: 2B, open 1*, reply 2*, raise 3* or after 1A 1B",
    }
  }

  if not can_arise(cue, hums) {
    fail Unreadable {
      message: "That can never come up, since a hum has to be above your partner's.",
    }
  }

  Occasion { cue, hums }
}

fn parse_hums(word: Str) -> Hums {
  if word.strip_suffix("*") is some(level) and auction.parse_level(level) is some(verses) {
    return Hums { verses, tune: none }
  }

  hum = auction.parse_hum(word) else fail Unreadable {
    message: "\"{word}\" isn't a hum. Write 1 to 8 and then A, B, C, D, or * for all four.",
  }

  Hums { verses: hum.verses, tune: hum.tune }
}
