// The humming: who may hum what, and when it's over.
import ./cards { Seat, Tune }
import ./step { Step }

// Even the whole deck makes no more than eight verses of one tune.
pub type Level = Int where 1 <= it <= 8

// A claim that the pair can make this many verses of this tune.
pub data Hum { verses: Level, tune: Tune }

// Where the hum stands, from 0 for 1A to 31 for 8D.
pub spec fn rung(hum: Hum) -> Int { 4 * (hum.verses - 1) + Int(hum.tune) }

pub fn Hum.is_above(self, other: Hum) -> Bool {
  claim result == (rung(self) > rung(other))

  @verses > other.verses or (@verses == other.verses and Int(@tune) > Int(other.tune))
}

pub fn Hum.steps_above(self, other: Hum) -> Int {
  claim result == rung(self) - rung(other)

  Tune.all.size * (@verses - other.verses) + Int(@tune) - Int(other.tune)
}

// Returns none if that would be above 8D.
pub fn Hum.raised_by(self, steps: Size) -> Hum? {
  claim if result is some(higher) {
    rung(higher) == rung(self) + steps
  } else {
    rung(self) + steps > 31
  }

  pitch = Int(@tune) + steps
  Hum {
    verses: try Level.of(@verses + pitch / Tune.all.size),
    tune: Tune.all[pitch % Tune.all.size],
  }
}

// Every hum, from the lowest to the highest.
pub const ladder: List<Hum> = list_hums()

fn list_hums() -> List<Hum> {
  var hums = List<Hum>()
  for verses in 1..=8 {
    for tune in Tune.all { hums.push(Hum { verses, tune }) }
  }

  hums
}

pub fn Hum.code(self) -> Text { "{@verses}{@tune.letter}" }
pub fn Hum.title(self) -> Text { "{@verses} {@tune.title}" }

pub fn parse_level(text: Str) -> Level? { Level.of(try text.parse_digits(10)) }

// Reads "2B", "2 b" or "2 Bell".
pub fn parse_hum(text: Str) -> Hum? {
  verses = try parse_level(text.first_bytes(1))
  name = text[1..].trim()
  tune = try Tune.all.first_where(
    each => name.equals_no_case_ascii(each.letter) or name.equals_no_case_ascii(each.title)
  )

  Hum { verses, tune }
}

pub type Call = hum(Hum) | pass

// A hum that was made. `partners_hum` is the last hum that its maker's partner had made by then,
// and `step` is there if the hum answers a question in that one.
pub data Bid { seat: Seat, hum: Hum, partners_hum: Hum?, step: Step? = none }

pub type Auction {
  pub readonly turn: Seat,
  pub readonly bids: List<Bid> = [],
  pub readonly passes: Size = 0,  // since the last hum
}
  // Every hum is higher than the one before, and so than the partner's.
  claim every at in 1..@bids.size { @bids[at].hum.is_above(@bids[at - 1].hum) }
  claim every bid in @bids { rung(bid.hum) <= top_rung(self) }
  claim every bid in @bids {
    bid.partners_hum is not some(partners) or bid.hum.is_above(partners)
  }
  // Since the top hum, the turn has moved on only by passes.
  claim if @bids.last() is some(top) { Int(@turn) == (Int(top.seat) + 1 + @passes) % 4 }

pub type Refusal = over | too_low(Hum)

pub fn Auction.new(opener: Seat) -> Auction {
  claim result.bids == [] and result.passes == 0 and result.turn == opener

  Auction { turn: opener }
}

// The humming ends once everyone else has passed up the chance to beat the top hum.
pub fn Auction.is_over(self) -> Bool {
  claim result == (@passes >= 4 or (@passes == 3 and @bids.size > 0))

  @passes >= if @bids.is_empty() { 4 } else { 3 }
}

pub fn Auction.top(self) -> Bid? { @bids.last() }

// The last hum that was made by the partner of whoever has the turn.
pub fn Auction.partners_hum(self) -> Hum? {
  claim result == last_hum_by(@bids, @turn.partner())

  @bids.last_where(bid => bid.seat == @turn.partner())?.hum
}

spec fn last_hum_by(bids: [Bid], seat: Seat) -> Hum? {
  last = bids.last() else return none
  if last.seat == seat { last.hum } else { last_hum_by(bids[..bids.size - 1], seat) }
}

// The partner's hum on its latest turn. It's none if the partner passed then.
pub fn Auction.partners_fresh_bid(self) -> Bid? {
  if @passes > 1 { return none }
  bid = try @bids.get(@bids.size - 2 + @passes)
  if bid.seat == @turn.partner() { bid } else { none }
}

pub fn Auction.refusal(self, call: Call) -> Refusal? {
  // Until the humming ends, a pass is accepted, and so is every hum that's high enough.
  claim (result == :over) == @is_over()
  claim if not @is_over() {
    (result is none) == (call is not :hum(hum) or rung(hum) > top_rung(self))
  }

  if @is_over() { return :over }
  if call is :hum(hum) and @top() is some(top) and not hum.is_above(top.hum) {
    return :too_low(top.hum)
  }

  none
}

spec fn top_rung(auction: Auction) -> Int {
  if auction.bids.last() is some(top) { rung(top.hum) } else { -1 }
}

// No more than this many calls can still be made.
spec fn calls_left(auction: Auction) -> Int { 4 * (32 - top_rung(auction)) - auction.passes }

// The hums that are still open, from the lowest.
pub fn Auction.open_hums(self) -> List<Hum> { ladder.filter(hum => @refusal(:hum(hum)) is none) }

// The call has been made by whoever had the turn, and nothing else has happened.
pub spec fn is_after(now: Auction, before: Auction, call: Call, step: Step?) -> Bool {
  now.turn == before.turn.next()
    and if call is :hum(hum) {
      now.passes == 0
        and now.bids
          == before.bids
            + [Bid { seat: before.turn, hum, partners_hum: before.partners_hum(), step }]
    } else {
      now.passes == before.passes + 1 and now.bids == before.bids
    }
}

// Makes a call for whoever has the turn. A hum that answers a question comes with its step.
pub fn Auction.call(edit self, call: Call, step: Step? = none) {
  claim fails == ((old self).refusal(call) is not none)
  claim if fails { self == old self } else { is_after(self, old self, call, step) }

  // The humming can't go on for ever.
  claim if succeeds { 0 <= calls_left(self) < calls_left(old self) }

  if @refusal(call) is some(reason) { fail reason }
  if call is :hum(hum) {
    @bids.push(Bid { seat: @turn, hum, partners_hum: @partners_hum(), step })
    @passes = 0
  } else {
    @passes += 1
  }

  @turn = @turn.next()
}

// No hum can be made twice, so the humming can't go round in circles.
pub proof fn hums_never_repeat(auction: Auction, earlier: Size, later: Size) {
  require earlier < later < auction.bids.size
  claim auction.bids[later].hum.is_above(auction.bids[earlier].hum)
  claim auction.bids[later].hum != auction.bids[earlier].hum

  if earlier < later - 1 { hums_never_repeat(auction, earlier, later - 1) }
}
