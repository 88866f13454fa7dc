// What the player is shown of rides and rehearsals.
import ./auction { Call, Hum, Refusal }
import ./cards { Card, Deal, Part, Seat, Tune, held }
import ./lyrics
import ./rehearsal { Record, Report, Tally }
import ./ride { Lapse, Ride, Song, View }
import ./verses

const hums_in_a_prompt = 5

// The refusals of a command that's typed in the wrong place.
pub const not_dealt_yet = "The cards haven't been dealt yet. Type ride."
pub const too_late_to_rehearse = "There's no room to rehearse in the cage. Try after this ride."

pub const too_late_to_write =
  "The books were published when the cage left. You can write again after this ride."

pub fn hand(holding: [Card]) -> Text {
  var text = "  Your hand  openings  middles  closes  in all\n"
  for tune in Tune.all {
    counts = Part.all.map(part => held(holding, :fragment(tune, part)))
    cells = counts.map(count => (if count == 0 { "." } else { "{count}" }).pad_start(9)).join("")
    text.add("  {tune.title.pad_end(6)}{cells}{"{counts.sum()}".pad_start(9)}\n")
  }

  text + "  Echoes{"{held(holding, :echo)}".pad_start(36)}"
}

// Tells of the call that this seat has just made, and of any question that has lapsed with it.
pub fn call(ride: Ride, seat: Seat, made: Call) -> Text {
  called = call_line(ride, seat, made)
  :lapsed(lapse) = ride.view().question_status() else return called
  "{called}\n  The question has lapsed, since {reason(lapse)}."
}

table reason(lapse: Lapse) -> Str {
  :drowned_out => "a rival has hummed four verses or more"
  :no_room     => "there's no room for every step"
}

fn call_line(ride: Ride, seat: Seat, made: Call) -> Text {
  name = "  {seat.title.pad_end(6)}"
  if made is :pass { return "{name} pass" }
  bid = ride.auction.top() else panic("a hum has just been made")
  said = ride.books.message(bid)
  "{name} {bid.hum.title().pad_end(9)} {said.verb()}s {said.describe()}"
}

// The prompt in the cage.
pub fn your_turn(view: View) -> Text {
  "Your turn: {what_to_do(view)}.\n{fitting_hums(view, hums_in_a_prompt)}"
}

fn what_to_do(view: View) -> Text {
  if view.question_status() is :asked(asked) and view.right_step() is some(right) {
    return "hum {right.code()} to answer Gwen, who asks {asked.question.text(asked.tune)}"
  }

  above = if view.auction.top() is some(top) { " above {top.hum.code()}" } else { "" }
  "hum{above}, or pass"
}

// The lowest hums that can be made without a bluff.
pub fn fitting_hums(view: View, most: Size) -> Text {
  // Each hum that's offered would be accepted.
  claim before Hum.code(offered) { view.allows(:hum(offered)) }

  fitting = view.auction.open_hums().filter(hum => view.allows(:hum(hum)))
  if fitting.is_empty() { return "    No hum that's left fits your hand." }
  telling = fitting.filter(hum => not view.message(hum).is_empty())
  empty = fitting.filter(hum => view.message(hum).is_empty())
  var lines = telling.first_items(most).map(hum => {
    said = view.message(hum)
    "    {hum.code()} would {said.verb()} {said.describe()}"
  })

  if telling.size > most { lines.push("    (type hums for {telling.size - most} more)") }
  if not empty.is_empty() {
    codes = empty.first_items(most).map(hum => hum.code()).join(" ")
    lines.push("    Promising nothing: {codes}{if empty.size > most { " ..." } else { "" }}")
  }

  lines.join("\n")
}

pub fn explain(refusal: Refusal) -> Text {
  match refusal {
    :too_low(top) => "That's too low. A hum has to be above {top.title()}."
    :over => panic("a ride ends as soon as its humming does")
  }
}

pub fn explain_contradiction(view: View, hum: Hum) -> Text {
  "{hum.code()} promises {view.message(hum).describe()}, which you don't hold. "
    + "To hum it anyway, type bluff {hum.code()}."
}

pub fn insist_on(right_step: Hum) -> Text {
  "Gwen has asked, and your answer is {right_step.code()}. "
    + "To duck that, type bluff pass, or bluff and a hum that's high enough."
}

pub fn surface(ride: Ride) -> Text {
  sung = if ride.song() is some(song) { singing(song) } else { "Nobody hummed. No song tonight." }
  "\nDaylight. The cards come out (o is an opening, m a middle, c a close).\n"
    + "{all_hands(ride.deal)}\n\n{sung}"
}

fn all_hands(deal: Deal) -> Text {
  var rows: List<Text> = [row("", Tune.all.map(tune => "{tune.title}") + ["Echoes"])]
  for seats in [[Seat.you, Seat.gwen], [Seat.idris, Seat.mair]] {
    for seat in seats {
      echoes = held(deal.hand(seat), :echo)
      rows.push(
        row(seat.title, Tune.all.map(tune => initials(deal.hand(seat), tune)) + ["{echoes}"])
      )
    }

    pool = deal.pooled(seats[0])
    rows.push(row("  verses", Tune.all.map(tune => "{verses.most_verses(pool, tune)}")))
  }

  rows.join("\n")
}

fn row(label: Str, cells: [Text]) -> Text {
  "  {label.pad_end(10)}{cells.map(cell => cell.pad_end(12)).join(" ")}".trim_end()
}

fn initials(holding: [Card], tune: Tune) -> Text {
  letters =
    Part.all.map(part => part.name[..1].repeat(held(holding, :fragment(tune, part)))).join("")
  if letters.is_empty() { "-" } else { letters }
}

fn singing(song: Song) -> Text {
  var text = "{song.top.seat.pair.title} claimed {song.top.hum.title()}, and sing:\n"
  lines = lyrics.sing(song.verses)
  for at, verse in song.verses {
    names = [verse.opening, verse.middle, verse.close].map(card => card_name(card))
    text.add("  {at + 1}. {lines[at]}\n       ({names.join(", ")})\n")
  }

  missing = song.top.hum.verses - song.verses.size
  verdict = if missing > 0 {
    "The song falters, {missing.with_noun("verse", "verses")} short."
  } else {
    "The whole yard joins in!"
  }

  text + "{verdict} {song.award.pair.title} score {song.award.points}."
}

fn card_name(card: Card) -> Text {
  if card is :fragment(tune, part) { "{tune.title} {part.name}" } else { "echo" }
}

pub fn report(rehearsed: Report) -> Text {
  gap =
    "{rehearsed.margin.abs().to_fixed(2)} points a ride, give or take {rehearsed.luck.to_fixed(2)}"
  verdict = if rehearsed.margin.abs() <= rehearsed.luck {
    "Too close to call: the gap is {gap}."
  } else if rehearsed.margin > 0.0 {
    "Your book is ahead by {gap}."
  } else {
    "Your book is behind by {gap}."
  }

  var lines: List<Text> = [
    "Stand-ins rode {rehearsed.rides.with_commas()} times, and each book got the same cards.",
    row("", ["songs led", "songs made", "points"]),
    record_row("Yours", rehearsed.ours),
    record_row("Theirs", rehearsed.theirs),
  ]

  if not rehearsed.questions.is_empty() {
    lines.push(row("Questions", ["asked", "answered", "lapsed"]))
    lines += rehearsed.questions.map(tally => tally_row(tally))
  }

  lines.push(verdict)
  lines.join("\n")
}

fn tally_row(tally: Tally) -> Text {
  counts = [tally.answered + tally.lapsed, tally.answered, tally.lapsed]
  row("", counts.map(count => count.with_commas()) + [tally.line.text()])
}

fn record_row(label: Str, record: Record) -> Text {
  row(label, [record.led, record.made, record.points].map(count => count.with_commas()))
}
