// What a hum can ask of the partner's hand, such as "0-2 this; 3 this; 4 this".
import ./cards { Tune }
import ./promise { Promise, Unreadable }

const most_answers = 4

// There's always one more answer, unwritten and last: none of those.
pub data Question { answers: List<Promise> } where 1 <= answers.size <= most_answers

// Writes the question as `parse` reads it. Given the asking hum's tune, it names `this` and `next`.
pub fn Question.text(self, hummed: Tune? = none) -> Text {
  @answers.map(answer => answer.text(hummed)).join("; ")
}

pub fn parse(text: Str) -> Question {
  written = text.split(';').list()
  if written.size > most_answers or written.any(answer => answer.is_blank()) {
    fail Unreadable {
      message: "A question has one to four answers, none of them empty, as in: "
        + "ask 0 echoes; 1 echo",
    }
  }

  Question { answers: written.map(answer => promise.parse(answer)) }
}
