// What a song is worth.
import ./auction { Bid, Hum, Level }
import ./cards { Pair }

pub const points_per_missing_verse = 15

// What a pair wins by making the verses that it claimed. Spare verses add nothing.
pub table stake(claimed: Level) -> Size {
  1 => 1
  2 => 2
  3 => 3
  4 => 6
  5 => 15
  6 => 30
  7 => 60
  8 => 100
}

pub data Award { pair: Pair, points: Size }

pub fn award(top: Bid, made: Size) -> Award {
  claim (result.pair == top.seat.pair) == (made >= top.hum.verses)
  claim result.points > 0
  claim result.points
    == if made >= top.hum.verses {
      [1, 2, 3, 6, 15, 30, 60, 100][top.hum.verses - 1]
    } else {
      15 * (top.hum.verses - made)
    }

  if made >= top.hum.verses {
    return Award { pair: top.seat.pair, points: stake(top.hum.verses) }
  }

  Award { pair: top.seat.pair.other(), points: (top.hum.verses - made) * points_per_missing_verse }
}

// A pair never does worse for making one more verse, or for making a bolder claim good.
pub proof fn more_verses_never_cost_points(top: Bid, bolder: Bid, made: Size, more: Size) {
  require made <= more, bolder.seat == top.seat, bolder.hum.verses > top.hum.verses

  spec pair = top.seat.pair
  claim award(top, made).gain_for(pair) <= award(top, more).gain_for(pair)
  claim if made >= bolder.hum.verses {
    award(top, made).gain_for(pair) < award(bolder, made).gain_for(pair)
  }
}

// The points as one pair sees them: negative if they went to the other.
pub fn Award.gain_for(self, pair: Pair) -> Int {
  if pair == @pair { @points } else { -@points }
}

test "a made song wins its stake, and a failed one pays for each missing verse" {
  top = Bid { seat: :gwen, hum: Hum { verses: 5, tune: :bell }, partners_hum: none }
  expect award(top, each(5, 6)) == Award { pair: :us, points: 15 }
  expect award(top, 3) == Award { pair: :rivals, points: 30 }
  expect award(top, 4).gain_for(:us) == -15
}
