// All that one hum says: what the book has for it, or else the step that takes the place of that.
import ./cards { Card, Tune }
import ./meaning { Meaning }
import ./promise
import ./question { Question }
import ./step { Step }

pub type Message = by_the_book(Meaning, Tune) | step(Step)

pub fn Message.is_kept_by(self, hand: [Card]) -> Bool {
  claim result == is_true_of(self, hand)

  match self {
    :by_the_book(meant, tune) => meant.promise.is_kept_by(hand, tune)
    :step(answer) => answer.is_kept_by(hand)
  }
}

// What it means for a hand not to contradict a hum.
pub spec fn is_true_of(message: Message, hand: [Card]) -> Bool {
  match message {
    :by_the_book(meant, tune) => promise.is_true_of(meant.promise, hand, tune)
    :step(answer) => step.is_true_of(answer, hand)
  }
}

// A step never asks.
pub fn Message.question(self) -> Question? {
  if self is :by_the_book(meant, _) { meant.question } else { none }
}

pub fn Message.is_empty(self) -> Bool {
  self is :by_the_book(meant, _) and meant == meaning.nothing
}

// The verb that goes before `describe`.
pub fn Message.verb(self) -> Str {
  if self is :step(_) { "answer" } else { "promise" }
}

pub fn Message.describe(self) -> Text {
  match self {
    :by_the_book(meant, tune) => meant.describe(tune)
    :step(answer) => answer.describe()
  }
}
