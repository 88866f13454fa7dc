// What a hum says when it answers a question.
import ./cards { Card, Tune }
import ./promise { Promise, Recount }

pub data Step {
  answer: Promise?,       // none for "none of those"
  denied: List<Promise>,  // the earlier answers
  tune: Tune,             // the asking hum's, which `this` and `next` go by
}

pub fn Step.is_kept_by(self, hand: [Card]) -> Bool {
  claim result == is_true_of(self, hand)

  (@answer is not some(promised) or promised.is_kept_by(hand, @tune))
    and not @denied.any(earlier => earlier.is_kept_by(hand, @tune))
}

// What it means for a hand not to contradict a step.
pub spec fn is_true_of(step: Step, hand: [Card]) -> Bool {
  (step.answer is not some(promised) or promise.is_true_of(promised, hand, step.tune))
    and every earlier in step.denied { not promise.is_true_of(earlier, hand, step.tune) }
}

pub fn Step.tells_apart(self, one: Card, other: Card) -> Bool {
  (@answer is some(promised) and promised.tells_apart(one, other, @tune))
    or @denied.any(earlier => earlier.tells_apart(one, other, @tune))
}

// About how many cards the hand is from keeping the step. It's 0 if the hand keeps it.
pub fn Step.distance(self, hand: [Card]) -> Int {
  from_denials = @denied.sum(earlier => {
    earlier.distance_from_breaking(hand, @tune, recount => @is_helped_by(recount, hand))
  })

  if @answer is some(promised) {
    from_denials + promised.distance(hand, @tune)
  } else {
    from_denials
  }
}

// A step that denies "0-3 this; 4-8 this" leaves only nine or more. If each denial were measured
// alone, three cards would seem as near as eight, and imagined deals would never get there.
fn Step.is_helped_by(self, recount: Recount, hand: [Card]) -> Bool {
  (@answer is not some(promised) or not promised.is_ruled_out_by(recount, @tune))
    and not @denied.any(earlier => earlier.is_kept_through(recount, hand, @tune))
}

// The step as it's shown in the cage, after the word "answers".
pub fn Step.describe(self) -> Text {
  denial = "denies {@denied.map(earlier => earlier.text(@tune)).join("; ")}"
  promised = @answer?.text(@tune) else return "none of those ({denial})"
  if @denied.is_empty() { "(promises {promised})" } else { "(promises {promised}, and {denial})" }
}
