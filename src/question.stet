// What a hum can ask of the partner's hand, such as "0-2 this; 3 this; 4 this".
import ./cards { Card, Tune }
import ./promise { Promise }
import ./step { Step }
import ./unreadable { Unreadable }

const most_answers = 4

// There's always one more answer, unwritten and last: none of those.
pub data Question { answers: List<Promise> } where 1 <= answers.size <= most_answers

pub fn Question.step_count(self) -> Size { @answers.size + 1 }

// What the step with this number says, counting from 1.
pub fn Question.step(self, number: Int, hummed: Tune) -> Step {
  require 1 <= number <= @step_count()

  Step { answer: @answers.get(number - 1), denied: copy @answers[..number - 1], tune: hummed }
}

// The number of the step for the first answer that the hand keeps.
pub fn Question.right_step(self, hand: [Card], hummed: Tune) -> Int {
  claim 1 <= result <= @step_count()

  // Whatever the hand, that step is true of it, and no other is.
  claim every number in 1..=@step_count() {
    step.is_true_of(@step(number, hummed), hand) == (number == result)
  }

  1 + (@answers.find_where(answer => answer.is_kept_by(hand, hummed)) else @answers.size)
}

// Writes the question as `parse` reads it. Given the asking hum's tune, it names `this` and `next`.
pub fn Question.text(self, hummed: Tune? = none) -> Text {
  @answers.map(answer => answer.text(hummed)).join("; ")
}

pub fn parse(text: Str) -> Question {
  written = text.split(';').list()
  if written.size > most_answers or written.any(answer => answer.is_blank()) {
    fail Unreadable {
      message: "A question has one to four answers, none of them empty, as in: "
        + "ask 0 echoes; 1 echo",
    }
  }

  Question { answers: written.map(answer => promise.parse(answer)) }
}
