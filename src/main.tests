// These tests run the real main on a simulated machine, and so do others with the helpers here.
import server/scenarios { HostProcess, becomes_true, run_command, start_command }
import ./book { Book }
import ./helpers { say }

pub fn on_machine(scene: fn()) { scenarios.run(main, autostart: false, scene) }

pub const with_file = "--book my.book"
pub const kept_farewell = "Your book is kept in my.book.\nGood night.\n"

// What the game prints after its welcome and first prompt.
pub fn output_of(input: Str, options: Str = "") -> Text {
  finished = run_command("--seed 3 {options}", input: input)
  expect finished.exit_code == 0 and finished.stderr == ""
  (_, some(rest)) = finished.stdout.cut_text("or type ride.\n") else panic("it prompts")
  rest
}

pub fn start_game() -> HostProcess {
  playing = start_command("--seed 3 {with_file}")
  expect becomes_true(1s, () => playing.stdout().ends_with("or type ride.\n"))
  playing
}

// Types a line. Returns none if the game ends before it replies.
pub fn reply_to(playing: HostProcess, line: Str) -> Text? {
  seen = playing.stdout().size
  playing.type_text("{line}\n")
  expect becomes_true(1h, () => playing.stdout().size > seen or playing.exit_code() is not none)
  if playing.stdout().size > seen { playing.stdout()[seen..] } else { none }
}

// The lines that `book` lists when a new game starts with my.book.
pub fn next_start() -> List<Text> {
  var listed = List<Text>()
  for line in output_of("book\n", with_file).lines()[1..] {
    meaning = line.strip_prefix("  ") else break
    listed.push(meaning)
  }

  listed
}

pub fn first_book() -> List<Text> {
  ["1* = 4+ this", "2* = 4+ this", "3* = 5+ this", "raise 2* = 3+ this", "raise 3* = 4+ this"]
}

pub fn listed(shown: Book) -> List<Text> {
  meanings = shown.lines.map(line => line.text())
  if shown.limit is some(hum) { ["limit {hum.code()}"] + meanings } else { meanings }
}

pub fn as_file(entries: [Text]) -> Text { entries.map(entry => "{entry}\n").join("") }

pub fn to_paste(entries: [Text]) -> Text {
  "  clear\n" + entries.map(entry => "  {entry}\n").join("")
}

pub fn printed_farewell(entries: [Text]) -> Text {
  "To use your book again, paste these lines in next time:\n{to_paste(entries)}Good night.\n"
}

test "the end of input is the same as quit, and nothing after quit is read" with scenarios {
  on_machine(() => {
    expect output_of("") == "Good night.\n"
    expect output_of("clear") == output_of("clear\nquit\nstarter\n")
  })
}

test "each line gets the game's answer, in any case and with any line ending" with scenarios {
  on_machine(() => {
    var game = Game(3), expected = ""
    for line in [
      "after 1a 2* = 4+ this/echoes, 0-1 next closes or 2 echoes",
      "",
      "ride",
      "bluff 8d",
      "quit",
    ] {
      expected.add("{say(edit game, line)}\n")
    }

    expect output_of(
      "After 1A 2*\t= 4+ THIS/echoes, 0-1 next closes or 2 echoes\r\n\r\nRide\n BLUFF 8 Drift"
    ) == expected
  })
}

test "a line that can't be read changes nothing, and can't steer the terminal" with scenarios {
  on_machine(() => {
    [refusal, farewell] = output_of("1A = 2 \u{1b}[2J\n").lines() else panic("two lines")
    expect refusal.starts_with("I can't count") and not refusal.has('\u{1b}')
    expect farewell == "Good night."
  })
}

test "the seed that's announced gives the same game again" with scenarios {
  on_machine(() => {
    first = run_command("", input: "ride\npass\n")
    (_, some(rest)) = first.stdout.cut_text("use --seed ") else panic("it names the seed")
    expect run_command("--seed {rest.cut('.').0}", input: "ride\npass\n") == first
  })
}

test "a blank line in a pasted book deals no cards" with scenarios {
  on_machine(() => {
    shown = output_of("clear\n1* = 4+ this\n\n2* = 5+ this\nbook\n")
    expect not shown.contains("Your hand")
    expect shown.contains("an earlier one):\n  1* = 4+ this\n  2* = 5+ this\n")
  })
}

const readme: Str = embed "../README.md"

test "the README's first ride runs as shown" with scenarios {
  on_machine(() => {
    var typed = "", shown = "", is_in_ride = false
    for line in readme.lines() {
      if line.starts_with("```") {
        is_in_ride = line == "```text"
      } else if is_in_ride {
        if line.strip_prefix("> ") is some(rest) {
          typed.add("{rest}\n")
        } else {
          shown.add("{line}\n")
        }
      }
    }

    expect readme.contains("tmp/main --seed 4\n") and shown.contains("The whole yard joins in!")
    expect run_command("--seed 4", input: typed).stdout.contains("type ride.\n{shown}\nTuesday")
  })
}
