// Assembling a pair's cards into as many verses as they can make.
import ./cards { Card, Part, Tune, held }

pub data Verse { opening: Card, middle: Card, close: Card }

// A verse is an opening, a middle and a close of the song's tune. An echo stands for any of them,
// and one of the three may be borrowed from the next tune.
pub spec fn is_verse(verse: Verse, tune: Tune) -> Bool {
  fills(verse.opening, :opening, tune)
    and fills(verse.middle, :middle, tune)
    and fills(verse.close, :close, tune)
    and borrowed_in(verse, tune) <= 1
}

spec fn fills(card: Card, part: Part, tune: Tune) -> Bool {
  card == :echo or card == :fragment(tune, part) or card == :fragment(tune.next(), part)
}

spec fn borrowed_in(verse: Verse, tune: Tune) -> Int {
  Part.all.sum(part => uses(verse, :fragment(tune.next(), part)))
}

spec fn uses(verse: Verse, card: Card) -> Int {
  [verse.opening, verse.middle, verse.close].count(each => each == card)
}

spec fn used(song: [Verse], card: Card) -> Int { song.sum(verse => uses(verse, card)) }

// Every verse is a proper one, and no card is sung more often than it's held.
pub spec fn can_sing(song: [Verse], pool: [Card], tune: Tune) -> Bool {
  (every verse in song { is_verse(verse, tune) })
    and every card: Card { used(song, card) <= held(pool, card) }
}

// The fragments that could fill one part of a verse: of the song's tune, and of the next.
type Supply { own: Size, borrowable: Size }

// The cards that are of use to a song in one tune.
type Stock { opening: Supply, middle: Supply, close: Supply, echoes: Size }

fn Stock.new(pool: [Card], tune: Tune) -> Stock {
  Stock {
    opening: Supply(pool, tune, :opening),
    middle: Supply(pool, tune, :middle),
    close: Supply(pool, tune, :close),
    echoes: held(pool, :echo),
  }
}

fn Supply.new(pool: [Card], tune: Tune, part: Part) -> Supply {
  Supply {
    own: held(pool, :fragment(tune, part)),
    borrowable: held(pool, :fragment(tune.next(), part)),
  }
}

// How many of the verses lack this part in their own tune.
fn Supply.gaps(self, verses: Size) -> Size { max(verses - @own, 0) }

// How many of those gaps the next tune could fill.
fn Supply.loans(self, verses: Size) -> Size { min(@gaps(verses), @borrowable) }

// Each verse can have one gap filled by borrowing, and echoes have to fill the rest.
fn Stock.is_enough_for(self, verses: Size) -> Bool {
  gaps = @opening.gaps(verses) + @middle.gaps(verses) + @close.gaps(verses)
  loans = @opening.loans(verses) + @middle.loans(verses) + @close.loans(verses)
  gaps - min(loans, verses) <= @echoes
}

fn Stock.most_verses(self) -> Size {
  claim @is_enough_for(result) and not @is_enough_for(result + 1)

  var verses: Size = 0
  while @is_enough_for(verses + 1) { verses += 1 }

  verses
}

// The size of the best song, for a caller that doesn't need the song itself.
pub fn most_verses(pool: [Card], tune: Tune) -> Size { Stock(pool, tune).most_verses() }

// How many more cards of each sort one part of the song will take.
type Quota { own: Size, borrowed: Size, echoes: Size }

fn Supply.quota(self, verses: Size, loans_left: Size) -> Quota {
  borrowed = min(@loans(verses), loans_left)
  Quota { own: verses - @gaps(verses), borrowed, echoes: @gaps(verses) - borrowed }
}

spec fn Quota.total(self) -> Int { @own + @borrowed + @echoes }

fn Quota.draw(edit self, tune: Tune, part: Part, is_borrowed: Bool) -> Card {
  if is_borrowed {
    @borrowed -= 1
    :fragment(tune.next(), part)
  } else if @own > 0 {
    @own -= 1
    :fragment(tune, part)
  } else {
    @echoes -= 1
    :echo
  }
}

spec fn Quota.left(self, tune: Tune, part: Part, card: Card) -> Int {
  if card == :echo {
    @echoes
  } else if card == :fragment(tune, part) {
    @own
  } else if card == :fragment(tune.next(), part) {
    @borrowed
  } else {
    0
  }
}

// Returns a longest song that these cards can make in this tune.
pub fn assemble(pool: [Card], tune: Tune) -> List<Verse> {
  claim can_sing(result, pool, tune)
  claim result.size == most_verses(pool, tune)

  stock = Stock(pool, tune)
  verses = stock.most_verses()
  var openings = stock.opening.quota(verses, verses)
  var middles = stock.middle.quota(verses, verses - openings.borrowed)
  var closes = stock.close.quota(verses, verses - openings.borrowed - middles.borrowed)
  var song = List<Verse>()
  for sung in 0..verses {
    invariant song.size == sung
    invariant openings.total() == middles.total() == closes.total() == verses - sung
    invariant openings.borrowed + middles.borrowed + closes.borrowed <= verses - sung
    invariant every verse in song { is_verse(verse, tune) }
    invariant every card: Card {
      used(song, card)
          + openings.left(tune, :opening, card)
          + middles.left(tune, :middle, card)
          + closes.left(tune, :close, card)
        <= held(pool, card)
    }

    borrows_opening = openings.borrowed > 0
    borrows_middle = not borrows_opening and middles.borrowed > 0
    borrows_close = not borrows_opening and not borrows_middle and closes.borrowed > 0
    song.push(Verse {
      opening: openings.draw(tune, :opening, borrows_opening),
      middle: middles.draw(tune, :middle, borrows_middle),
      close: closes.draw(tune, :close, borrows_close),
    })
  }

  song
}

// However else the cards are arranged, they make no more verses.
pub proof fn no_song_is_longer(song: [Verse], pool: [Card], tune: Tune) {
  require can_sing(song, pool, tune)
  claim song.size <= most_verses(pool, tune)

  what_a_song_takes(song, tune)
  echoes_fill_the_gaps(song, pool, tune, :opening)
  echoes_fill_the_gaps(song, pool, tune, :middle)
  echoes_fill_the_gaps(song, pool, tune, :close)

  // So any song passes the test that `most_verses` counts by, and what's enough for a longer song
  // is enough for a shorter one.
  prove Stock(pool, tune).is_enough_for(song.size)
}

proof fn echoes_fill_the_gaps(song: [Verse], pool: [Card], tune: Tune, part: Part) {
  require can_sing(song, pool, tune), unfilled(song, tune, part) >= 0

  spec supply = Supply(pool, tune, part)
  spec gaps = supply.gaps(song.size)
  claim gaps - supply.loans(song.size) <= unfilled(song, tune, part)
  claim gaps - used(song, :fragment(tune.next(), part)) <= unfilled(song, tune, part)
}

// How many verses have no fragment for this part, and so need an echo.
spec fn unfilled(song: [Verse], tune: Tune, part: Part) -> Int {
  song.size - used(song, :fragment(tune, part)) - used(song, :fragment(tune.next(), part))
}

proof fn what_a_song_takes(song: [Verse], tune: Tune) {
  require every verse in song { is_verse(verse, tune) }
  claim every part: Part { unfilled(song, tune, part) >= 0 }
  claim Part.all.sum(part => unfilled(song, tune, part)) == used(song, :echo)
  claim Part.all.sum(part => used(song, :fragment(tune.next(), part))) <= song.size

  if song.size > 0 { what_a_song_takes(song[..song.size - 1], tune) }
}
