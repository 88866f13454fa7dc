// A referee who has only the printed lines to go by. It plays weeks of rides, and holds all that's
// shown to the rules in README.md. Of the game's own code it trusts just the reading of hums and
// books, and what a book promises.
import random
import ./auction { Hum, ladder }
import ./book { Book }
import ./cards { Card, Part, Tune }
import ./game { Game }
import ./helpers { book_of, hum, say }
import ./plain_rules { most_by_search, proper_verses, without }
import ./promise { Promise }

// A miner is a position in this list, and a pair is that position modulo two.
const miners = ["You", "Idris", "Gwen", "Mair"]
const pairs = ["You and Gwen", "Idris and Mair"]
const stakes = [1, 2, 3, 6, 15, 30, 60, 100]
const days = ["Monday", "Tuesday", "Wednesday", "Thursday", "Friday", "Saturday"]

fn tune_named(title: Str) -> Tune { Tune.from_name(title.lower_ascii()) else panic("not a tune") }

fn card_named(name: Str) -> Card {
  (tune, some(part)) = name.trim().cut(' ') else return :echo
  :fragment(tune_named(tune), Part.from_name(part) else panic("not a part"))
}

fn number(cell: Str) -> Size {
  if cell == "." { 0 } else { cell.to_int() else panic("not a number") }
}

// The other words of each line that starts with this one.
fn rows(shown: Str, label: Str) -> List<List<Text>> {
  shown.lines()
    .map(line => line.words().map(word => "{word}"))
    .filter(words => words.size > 0 and words[0] == label)
    .map(words => copy words[1..])
}

fn hand_as_dealt(shown: Str) -> List<Card> {
  var hand = List<Card>()
  for tune in Tune.all {
    cells = rows(shown, tune.title)[0]
    for at, part in Part.all { hand.grow_by(number(cells[at]), :fragment(tune, part)) }
  }

  hand + List.filled(number(rows(shown, "Echoes")[0][0]), Card.echo)
}

fn hand_at_surface(surface: Str, miner: Str) -> List<Card> {
  cells = rows(surface, miner)[0]
  var hand = List<Card>()
  for at, tune in Tune.all {
    for part in Part.all {
      hand.grow_by(cells[at].count(part.name[..1]), :fragment(tune, part))
    }
  }

  hand + List.filled(number(cells[4]), Card.echo)
}

fn published(listing: Str) -> Book { book_of(listing.lines()[1..].join("\n")) }

// All that a ride printed, and the hums that the player had to bluff.
data Transcript { shown: Text, bluffs: List<Hum> }

// The player passes or tries a hum at random, and bluffs if that contradicts the hand or ducks a
// question.
fn play_ride(edit game: Game, edit rng: random.Rng) -> Transcript {
  var shown = say(edit game, "ride"), bluffs = List<Hum>()
  while not shown.contains("Daylight.") {
    // After a question, the hums around the right step are the ones to try.
    rung = if shown.lines().last()?.cut_text(" would answer") is some((right, some(_))) {
      ((ladder.find(hum(right.trim())) else panic("a hum")) + rng.below(5) - 2).clamp(0, 31)
    } else {
      rng.below(24)
    }

    tried = ladder[rung]
    is_pass = rng.chance(0.3)
    typed = if is_pass { "pass" } else { tried.code() }
    var answer = say(edit game, typed)
    if answer.contains("which you don't hold") or answer.starts_with("Gwen has asked") {
      answer = say(edit game, "bluff {typed}")
      if not is_pass and not answer.starts_with("That's too low.") { bluffs.push(tried) }
    }

    // The call that's made is the one that was typed, and only a low hum is turned away.
    is_too_low = ladder[rung..].any(higher => {
      ["promises", "answers"].any(verb => shown.contains(" {higher.title().pad_end(9)} {verb}"))
    })

    expect answer.starts_with(
      if is_pass {
        "  You    pass\n"
      } else if is_too_low {
        "That's too low."
      } else {
        "  You    {tried.title()} "
      }
    )

    shown.add("\n{answer}")
  }

  Transcript { shown, bluffs }
}

data Top { pair: Size, hum: Hum }

// A question that's waiting for a miner's next turn.
data Waiting { answers: List<Promise>, tune: Tune }

fn Waiting.first_kept(self, hand: [Card]) -> Size {
  @answers.find_where(answer => answer.is_kept_by(hand, @tune)) else @answers.size
}

// Checks how the step for the answer at this position is shown.
fn check_step(line: Str, asked: Waiting, at: Size) {
  texts = asked.answers.map(answer => answer.text(asked.tune))
  denial = "denies {texts[..at].join("; ")}"
  expect line[19..]
    == if at == 0 {
      "answers (promises {texts[0]})"
    } else if at < texts.size {
      "answers (promises {texts[at]}, and {denial})"
    } else {
      "answers none of those ({denial})"
    }
}

// Checks each call, and returns the hum that stands.
fn check_humming(
  humming: Str,
  opener: Size,
  hands: [List<Card>],
  books: [Book],
  bluffs: [Hum],
) -> Top? {
  var turn = opener, passes = 0, top: Top? = none
  var last_hums: List<Hum?> = [none, none, none, none]
  var waiting: List<Waiting?> = [none, none, none, none]
  var lapses_shown = 0  // since the last call
  for line in humming.lines() {
    if line.contains("has lapsed") { lapses_shown += 1 }
    [miner, call, ..] = line.words().list() else continue
    if not miners.has(miner) { continue }
    expect miner == miners[turn] and passes < if top is none { 4 } else { 3 }
    top_rung = top.map(its => ladder.find(its.hum) else -1) else -1
    var asked = waiting[turn].take()
    has_lapsed = asked is some(its)
      and ((passes == 0 and ladder[top_rung].verses >= 4) or top_rung + its.answers.size + 1 > 31)
    expect lapses_shown == if has_lapsed { 1 } else { 0 }
    lapses_shown = 0
    if has_lapsed { asked = none }

    if call == "pass" {
      expect turn == 0 or asked is none
      passes += 1
    } else {
      made = hum(line[8..18].trim())
      step = (ladder.find(made) else -1) - top_rung - 1
      expect step >= 0

      meaning = books[turn % 2].meaning(made, last_hums[(turn + 2) % 4])
      is_honest = if asked is some(its) {
        step == its.first_kept(hands[turn])
      } else {
        meaning.promise.is_kept_by(hands[turn], made.tune)
      }

      expect is_honest == not (turn == 0 and bluffs.has(made))
      if asked is some(its) and step <= its.answers.size {
        check_step(line, its, step)
      } else {
        expect line[19..] == "promises {meaning.describe(made.tune)}"
        waiting[(turn + 2) % 4] =
          meaning.question.map(its => Waiting { answers: its.answers, tune: made.tune })
      }

      top = Top { pair: turn % 2, hum: made }
      last_hums[turn] = made
      passes = 0
    }

    turn = (turn + 1) % 4
  }

  expect passes == if top is none { 4 } else { 3 }
  top
}

// Checks the song, and returns the pair that scores and its points.
fn check_song(surface: Str, top: Top, pool: [Card]) -> (Size, Int) {
  expect surface.contains("{pairs[top.pair]} claimed {top.hum.title()}, and sing:")
  song = surface.lines()
    .filter_map(line => line.trim().strip_prefix("("))
    .map(names => names.trim_suffix(")").split(',').map(name => card_named(name)))
  expect song.all(verse => proper_verses(top.hum.tune).has(verse))
  expect without(pool, song.flat_map(verse => verse)) is not none
  expect song.size == most_by_search(pool, top.hum.tune)

  missing = top.hum.verses - song.size
  (scorers, points) = if missing > 0 {
    (1 - top.pair, 15 * missing)
  } else {
    (top.pair, stakes[top.hum.verses - 1])
  }

  expect surface.contains("The whole yard joins in!") == (missing <= 0)
  expect surface.contains("{pairs[scorers]} score {points}.")
  (scorers, points)
}

// Checks the cards that come out, and returns each miner's.
fn check_hands(humming: Str, surface: Str) -> List<List<Card>> {
  hands = miners.map(miner => hand_at_surface(surface, miner))
  expect hands[0] == hand_as_dealt(humming)
  expect hands.all(hand => hand.size == 13)
  expect without(cards.deck, hands.flat_map(hand => hand)) == []
  for pair in 0..2 {
    pool = hands[pair] + hands[pair + 2]
    expect rows(surface, "verses")[pair] == Tune.all.map(tune => "{most_by_search(pool, tune)}")
  }

  hands
}

const answers = ["0-1 this", "0 echoes, 3+ next", "2-3 this or 2+ echoes", "1+ this closes"]

// Returns all that the rides printed.
fn check_rides(seed: Int, rides: Size, has_questions: Bool = false) -> Text {
  var game = Game(seed), rng = random.new(seed), totals = [0, 0]
  var deals = Set<List<List<Card>>>(), printed = ""
  for ride in 0..rides {
    // The player's book changes every day, and the rivals' never does.
    var line = "{1 + rng.below(5)}* = {rng.below(6)}+ this/echoes"
    if has_questions { line.add(" ask {answers[rng.below(4)..].join("; ")}") }
    _ = say(edit game, line)
    books = [published(say(edit game, "book")), published(say(edit game, "rivals"))]

    transcript = play_ride(edit game, edit rng)
    printed.add(transcript.shown)
    (humming, some(surface)) = transcript.shown.cut_text("Daylight.") else panic("it ended")
    expect humming.starts_with("{days[ride % 6]}. ")
    hands = check_hands(humming, surface)
    deals.add(hands)
    expect deals.size == ride + 1

    if check_humming(humming, ride % 4, hands, books, transcript.bluffs) is some(top) {
      (scorers, points) = check_song(surface, top, hands[top.pair] + hands[top.pair + 2])
      totals[scorers] += points
    }

    expect surface.contains("This week: you and Gwen {totals[0]}, Idris and Mair {totals[1]}.\n")
    expect surface.contains("on Sunday") == (ride % 6 == 5)
    if ride % 6 == 5 {
      for pair in 0..2 {
        expect surface.contains("{pairs[pair]} will lead the choir")
          == (totals[pair] > totals[1 - pair])
      }

      totals = [0, 0]
    }
  }

  printed
}

test "two weeks and a day are played by the rules, from what's printed" {
  set_time_limit(120s)
  _ = check_rides(each(0..4), 13)
}

test "the first rides of any seed are played by the rules" (seed: Int) {
  set_time_limit(120s)
  _ = check_rides(seed, 2)
}

test "rides with questions are played by the rules, whoever asks and whether or not they lapse" {
  set_time_limit(120s)
  printed = List.filled_by(4, seed => check_rides(seed, 13, has_questions: true)).join("\n")
  for miner in ["You", "Gwen"] {
    expect rows(printed, miner).any(words => words.has("answers"))
  }

  expect printed.contains("has lapsed")
}
