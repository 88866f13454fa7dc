test "a meaning promises what's before ask, and has the answers that follow it" {
  answers: List<Promise> = [promise.parse("0 echoes, 0-2 this"), promise.parse("3 this or 1 echo")]
  expect parse("4+ this or 2+ echoes ASK 0 echoes, 0-2 this ;3 this or 1 echo")
    == Meaning { promise: promise.parse("4+ this or 2+ echoes"), question: Question { answers } }
}

expect parse("nothing") == nothing
expect parse("nothing ask 0 Bell; 1 Bell; 2 Bell; nothing").question?.answers.size == 4

expect parse(
  each(
    "ask",
    "nothing ask 0 echoes;",
    "nothing ask ; 1 echo",
    "0 echoes; 1 echo",
    "nothing ask 0 Bell;ask 1 Bell",
  )
) fails Unreadable { .. }

expect parse("4+ this ask 3 this; 2+ next").describe(:drift) == "4+ Drift (asks 3 Drift; 2+ Anvil)"

test "a meaning reads back as it was written" (written: Meaning) {
  expect parse(written.text()) == written
}

test "any text around ask is either read or refused" (promised: Text, asked: Text) {
  _ = parse("{promised} ask {asked}") catch _ { nothing }
  _ = parse("nothing ask {asked}") catch _ { nothing }
}
