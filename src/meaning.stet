// What a line of a book says of a hum, such as "4+ this ask 0-2 this; 3 this".
import ./cards { Tune }
import ./promise { Promise }
import ./question { Question }
import ./unreadable { Unreadable }

pub data Meaning { promise: Promise, question: Question? = none }

pub const nothing = Meaning { promise: promise.nothing }

// Writes the meaning as `parse` reads it.
pub fn Meaning.text(self) -> Text {
  asked = @question else return @promise.text()
  "{@promise.text()} ask {asked.text()}"
}

// The meaning as it's shown in the cage, after the word "promises".
pub fn Meaning.describe(self, hummed: Tune) -> Text {
  asked = @question else return @promise.text(hummed)
  "{@promise.text(hummed)} (asks {asked.text(hummed)})"
}

pub fn parse(text: Str) -> Meaning {
  words = text.words().list()
  parts = words.split_where(word => word.equals_no_case_ascii("ask")).map(part => part.join(" "))
  match parts {
    [promised] => Meaning { promise: promise.parse(promised) }
    ["", _] => fail Unreadable {
      message: "Say what the hum promises before it asks, as in: nothing ask 0 echoes",
    }
    [promised, asked] => Meaning {
      promise: promise.parse(promised),
      question: question.parse(asked),
    }
    else => fail Unreadable {
      message: "A hum can ask only once. Put semicolons between its answers.",
    }
  }
}
