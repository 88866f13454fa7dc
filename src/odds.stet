// The inference that computer players make, shown to the player.
import random
import ./auction { Hum }
import ./cards { Card, Deal, Seat, Tune }
import ./guessing/inference
import ./ride { View }
import ./verses

const imagined_deals = 8000

pub fn think(view: View) -> Text {
  // With its own random numbers, thinking doesn't change what the others go on to hum.
  var rng = random.new(0)
  deals = inference.imagine_at_leisure(view, imagined_deals, edit rng)
  seat = view.auction.turn
  var lines: List<Text> = [
    "Going by your cards and everyone's promises:",
    "          {seat.partner().title} has   your chance of making",
    "          about       3     4     5     6",
  ]

  for tune in Tune.all {
    length = average(deals, seat.partner(), card => card is :fragment(its, _) and its == tune)
    chances = [3, 4, 5, 6].map(level => chance(deals, seat, tune, level).pad_start(6)).join("")
    lines.push("  {tune.title.pad_end(8)}{length}     {chances}")
  }

  lines.push("  Echoes  {average(deals, seat.partner(), card => card == :echo)}")
  if view.auction.top() is some(top) {
    odds = chance(deals, top.seat, top.hum.tune, top.hum.verses)
    lines.push("If it stands, the chance that {top.hum.title()} is made is {odds}.")
  }

  lines.join("\n")
}

fn average(deals: [Deal], seat: Seat, counts: fn(Card) -> Bool) -> Text {
  total = deals.sum(deal => deal.hand(seat).count(card => counts(card)))
  (F64(total) / F64(deals.size)).to_fixed(1).pad_start(4)
}

fn chance(deals: [Deal], seat: Seat, tune: Tune, level: Int) -> Text {
  made = deals.count(deal => verses.most_verses(deal.pooled(seat), tune) >= level)
  "{(100 * made + deals.size / 2) / deals.size}%"
}
