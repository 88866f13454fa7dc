// Guessing at hidden hands, by imagining deals that fit everything that either pair has promised.
// The deals come from a crowd or from a census, and `sample` chooses which.
import random
import ../cards { Deal, Seat }
import ../ride { View }
import ./census
import ./crowd { Crowd }
import ./hidden { Hidden }

// A step is rare if fewer than one random deal in this many keeps it.
const deals_per_rare_step = 40

// How long a guess may take, as the most shapes of hand that a census may try.
//
// A computer's turn has to be quick, since a rehearsal has thousands. The bound at leisure is
// enough for any book of the player's. Gwen's hand has under 1.8 million shapes. The rivals' book
// counts only tunes and echoes, which gives them under 2,000 stocks of under 2,000 shapes.
table Pace   | most_shapes: Int {
  in_a_turn  | 200_000
  at_leisure | 6_000_000
}

// Deals as the one whose turn it is might picture them. If none is found that keeps every promise,
// as after a bluff, these are the ones that came closest.
pub fn imagine(view: View, count: Size, edit rng: random.Rng) -> List<Deal> {
  sample(any_deal_for(view), hidden_from(view), count, :in_a_turn, edit rng)
}

// The same, for `think`, which can take longer.
pub fn imagine_at_leisure(view: View, count: Size, edit rng: random.Rng) -> List<Deal> {
  sample(any_deal_for(view), hidden_from(view), count, :at_leisure, edit rng)
}

// Deals as someone who has heard the hums, but holds no cards, might picture them.
pub fn imagine_as_onlooker(view: View, count: Size, edit rng: random.Rng) -> List<Deal> {
  hands = Seat.all.map(seat => Hidden(view, seat))
  sample(Deal { cards: cards.deck }, hands, count, :in_a_turn, edit rng)
}

// The crowd is quick, but its distances are a poor guide to a step. A hand may seem one card from
// breaking a denied answer, when that card would have it keep another. If the step is rare, the
// crowd then ends up as the variations on a few lucky deals, or finds none.
//
// So a census is taken after any step at leisure, and after a rare one in a turn. The crowd does
// the rest, including when the census finds no deal or would take too long.
fn sample(
  start: Deal,
  hands: [Hidden],
  count: Size,
  pace: Pace,
  edit rng: random.Rng,
) -> List<Deal> {
  var dealt: Crowd? = none
  wants_census = match pace {
    :at_leisure => hands.any(hand => hand.has_answered())
    :in_a_turn => {
      // The crowd's random deals show whether a step is rare, and are kept to be narrowed down.
      random_deals = Crowd(start, hands, count, edit rng)
      is_rare = hands.any(hand => has_rare_step(hand, random_deals))
      dealt = random_deals
      is_rare
    }
  }

  if wants_census and census.draw(start, hands, count, edit rng, pace.most_shapes) is some(deals) {
    return deals
  }

  (dealt else Crowd(start, hands, count, edit rng)).narrow_down(hands, edit rng)
}

fn has_rare_step(hand: Hidden, random_deals: Crowd) -> Bool {
  hand.heard.any(heard => {
    :step(said) = heard else return false
    keeping = random_deals.count(deal => said.is_kept_by(deal.hand(hand.seat)))
    keeping * deals_per_rare_step < random_deals.size()
  })
}

fn hidden_from(view: View) -> List<Hidden> {
  Seat.all.filter(seat => seat != view.auction.turn).map(seat => Hidden(view, seat))
}

// A deal in which the one whose turn it is has its own hand.
fn any_deal_for(view: View) -> Deal {
  var rest = copy cards.deck
  for card in view.hand {
    _ = rest.remove(rest.find(card) else panic("a hand is from the deck"))
  }

  at = view.auction.turn.first_place()
  Deal { cards: rest[..at] + view.hand + rest[at..] }
}
