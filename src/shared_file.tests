// A book's file that another game, or an editor, changes too.
import tasks
import server/scenarios { HostProcess, read_file, remove_file, write_file }
import ./game { Game }
import ./helpers { after_typing, say }
import ./main {
  as_file, first_book, kept_farewell, listed, on_machine, printed_farewell, reply_to, start_game,
}

fn says_file_changed(answer: Text?) -> Bool {
  last = answer?.lines().last() else return false
  last.starts_with("Your book wasn't saved") and last.contains("the file has changed")
}

test "of two games that share a file, the second leaves the first's save alone" with scenarios {
  on_machine(() => {
    first = start_game()
    second = start_game()
    _ = reply_to(first, "1D = 2+ echoes")
    for line in ["limit 4D", "2D = 3+ echoes"] {
      answer = reply_to(second, line)
      expect answer?.cut('\n').0 == "Written: {line}" and says_file_changed(answer)
    }

    expect reply_to(first, "quit") == kept_farewell
    expect reply_to(second, "quit")
      == printed_farewell(["limit 4D"] + first_book() + ["2D = 3+ echoes"])
    expect read_file("my.book") == as_file(first_book() + ["1D = 2+ echoes"])
  })
}

test "of two games that save at the same time, one keeps its whole book and the other is told"
    with scenarios {
  on_machine(() => {
    games = [start_game(), start_game()]
    lines = ["1A = 0 echoes", "1D = 2+ echoes"]
    replies = simulate(only: [], () => tasks.map_index(2, at => reply_to(games[at], lines[at])))
    winner = if says_file_changed(replies[0]) { 1 } else { 0 }
    expect replies[winner] == "Written: {lines[winner]}\n"
    expect says_file_changed(replies[1 - winner])
    expect read_file("my.book") == as_file(first_book() + [lines[winner]])
  })
}

test "an edit by hand is left alone, and a deleted file is made again" with scenarios {
  on_machine(() => {
    playing = start_game()
    _ = reply_to(playing, "1D = 2+ echoes")
    edited = as_file(first_book() + ["1D = 2+ echoes", "2A = 0 echoes"])
    write_file("my.book", edited)
    expect says_file_changed(reply_to(playing, "limit 4D"))
    expect read_file("my.book") == edited

    remove_file("my.book")
    entries = ["limit 5D"] + first_book() + ["1D = 2+ echoes"]
    expect reply_to(playing, "limit 5D") == "Written: limit 5D\n"
    expect read_file("my.book") == as_file(entries)

    is_deleted = each(false, true)
    if is_deleted { remove_file("my.book") }
    expect reply_to(playing, "quit")
      == if is_deleted { printed_farewell(entries) } else { kept_farewell }
  })
}

// Any mix of those, against a model.

// What can happen to a file that two games share. With few changes and edits, they often coincide.
type Sharer = Int where 0 <= it <= 1
type Sharing = change(Sharer, Typed) | start_again(Sharer) | edit_by_hand(Edit) | delete

table Typed | line: Str {
  meaning   | "1D = 2+ echoes"
  limit     | "limit 4D"
  clear     | "clear"
  starter   | "starter"
}

table Edit  | contents: Str {
  empty     | ""
  meaning   | "1D = 2+ echoes\n"
  same_size | "1D = 3+ echoes\n"
  respelled | "1d = 2+ ECHOES\n\n"
}

// A running game, what its book should be, and the file as it last read or saved it.
type Sitting { playing: HostProcess, model: Game, seen: Text?, is_unsaved: Bool = false }

fn Sitting.new() -> Sitting {
  seen = read_file("my.book")

  // The file's lines are typed in, so that the model doesn't share the reader that it checks.
  model = after_typing(if seen is some(text) { "clear\n{text}" } else { "" }, 3)
  Sitting { playing: start_game(), model, seen }
}

fn Sitting.check_change(edit self, line: Str) {
  before = read_file("my.book")
  usual = "{say(edit @model, line)}\n"
  answer = reply_to(@playing, line) else panic("it answers")
  @is_unsaved = before is not none and before != @seen
  if @is_unsaved {
    expect read_file("my.book") == before
    expect answer.starts_with(usual) and says_file_changed(answer)
  } else {
    @seen = as_file(listed(@model.book()))
    expect read_file("my.book") == @seen and answer == usual
  }
}

fn Sitting.check_quit(self) {
  before = read_file("my.book")
  expect reply_to(@playing, "quit")
    == if @seen is none and not @is_unsaved {
      "Good night.\n"
    } else if @is_unsaved or before != @seen {
      printed_farewell(listed(@model.book()))
    } else {
      kept_farewell
    }

  expect read_file("my.book") == before
}

test "whoever changes the file and when, no game overwrites that, or calls a lost book kept" (
  events: List<Sharing>,
) with scenarios {
  on_machine(() => {
    var sittings = [Sitting(), Sitting()]
    for event in events {
      match event {
        :change(who, typed) => sittings[who].check_change(typed.line)
        :start_again(who) => {
          sittings[who].check_quit()
          sittings[who] = Sitting()
        }
        :edit_by_hand(edited) => write_file("my.book", edited.contents)
        :delete => remove_file("my.book")
      }
    }

    for sitting in sittings { sitting.check_quit() }
  })
}
