// The words on the cards. Any opening, middle and close make a sentence.
import ./cards { Card, Part, Tune }
import ./verses { Verse }

// Each copy of a card has its own words.
table words(tune: Tune, part: Part) -> [Str; 4] {
  :anvil  | :opening => [
    "When the hammer falls",
    "When the forge is lit",
    "When the pick rings true",
    "When the sparks fly up",
  ]
  :anvil  | :middle  => [
    "and the iron sings",
    "and the seam gives way",
    "and our arms are lead",
    "and the steel runs red",
  ]
  :anvil  | :close   => [
    "we have earned our bread",
    "we will down our tools",
    "not a back will bend",
    "let the owners wait",
  ]
  :bell   | :opening => [
    "When the pit bell rings",
    "When the chapel calls",
    "When the clock strikes six",
    "When the banksman waves",
  ]
  :bell   | :middle  => [
    "and the wheel turns round",
    "and the rope draws tight",
    "and the valley hears",
    "and the gates swing wide",
  ]
  :bell   | :close   => [
    "we are going home",
    "put the kettle on",
    "count us, every one",
    "there'll be hymns tonight",
  ]
  :canary | :opening => [
    "When the small bird sings",
    "When the lamp burns low",
    "When the air turns sweet",
    "When the feathers stir",
  ]
  :canary | :middle  => [
    "and the flame holds gold",
    "and the dark draws back",
    "and we breathe again",
    "and the cage door lifts",
  ]
  :canary | :close   => [
    "I will see the sky",
    "we shall all have wings",
    "tell my love I'm near",
    "we'll have one day more",
  ]
  :drift  | :opening => [
    "When the timbers groan",
    "When the water climbs",
    "When the ponies sleep",
    "When the dust comes down",
  ]
  :drift  | :middle  => [
    "and the road runs deep",
    "and the old men nod",
    "and the hill leans in",
    "and the coal lies cold",
  ]
  :drift  | :close   => [
    "keep your hand in mine",
    "we will say their names",
    "leave a light for me",
    "still we'll sing it through",
  ]
}

// The words of each verse.
pub fn sing(song: [Verse]) -> List<Text> {
  var sung = List<Card>(), lines = List<Text>()
  for verse in song {
    var phrases = List<Text>()
    for card in [verse.opening, verse.middle, verse.close] {
      phrases.push(phrase(card, cards.held(sung, card)))
      sung.push(card)
    }

    lines.push(phrases.join(", ") + ".")
  }

  lines
}

fn phrase(card: Card, times_sung: Size) -> Str {
  :fragment(tune, part) = card else return "mm-mm mm-mm mm"
  words(tune, part)[times_sung]
}

test "the longest song never repeats a verse" {
  lines = sing(verses.assemble(cards.deck, each(Tune.all)))
  expect lines.size == 8 and Set.of(lines).size == 8
}
