// What a hum says when it answers a question.
import ./cards { Card, Tune }
import ./promise { Promise }

pub data Step {
  answer: Promise?,       // none for "none of those"
  denied: List<Promise>,  // the earlier answers
  tune: Tune,             // the asking hum's, which `this` and `next` go by
}

pub fn Step.is_kept_by(self, hand: [Card]) -> Bool {
  claim result == is_true_of(self, hand)

  (@answer is not some(promised) or promised.is_kept_by(hand, @tune))
    and not @denied.any(earlier => earlier.is_kept_by(hand, @tune))
}

// What it means for a hand not to contradict a step.
pub spec fn is_true_of(step: Step, hand: [Card]) -> Bool {
  (step.answer is not some(promised) or promise.is_true_of(promised, hand, step.tune))
    and every earlier in step.denied { not promise.is_true_of(earlier, hand, step.tune) }
}

// The step as it's shown in the cage, after the word "answers".
pub fn Step.describe(self) -> Text {
  denial = "denies {@denied.map(earlier => earlier.text(@tune)).join("; ")}"
  promised = @answer?.text(@tune) else return "none of those ({denial})"
  if @denied.is_empty() { "(promises {promised})" } else { "(promises {promised}, and {denial})" }
}
