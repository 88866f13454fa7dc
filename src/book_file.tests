// One game and its book's file. shared_file.tests has a file that others change too.
import server/scenarios {
  CommandResult, main_host, power_loss, read_file, read_file_bytes, run_command, set_disk_fault,
  write_file,
}
import ./command { Change }
import ./helpers { say }
import ./main {
  as_file, first_book, kept_farewell, listed, next_start, on_machine, output_of, printed_farewell,
  reply_to, start_game, to_paste, with_file,
}

const edited_file = "  clear\n  1B = 5+ Bell\n\n  1* = 4+ this\n  2* = 5+ this"

// What a new game with my.book prints between its seed and its first prompt.
fn report_at_start() -> List<Text> {
  lines = run_command("--seed 3 {with_file}").stdout.lines().map(line => "{line}")
  seed_at = lines.find_where(line => line.contains("--seed 3")) else panic("it names the seed")
  prompt_at = lines.find_where(line => line.starts_with("Monday")) else panic("it prompts")
  copy lines[seed_at + 1..prompt_at - 1]
}

fn as_typed(change: Change) -> Text {
  match change {
    :define(line) => line.text()
    :forget(occasion) => "forget {occasion.text()}"
    :limit(hum) => "limit {hum.title()}"
    :forget_limit => "forget limit"
    :clear => "clear"
    :starter => "starter"
  }
}

// Loading.

test "until the file is made, the player has the first book" with scenarios {
  on_machine(() => {
    expect next_start() == first_book()
    expect read_file("my.book") is none
  })
}

test "the book is the file's meanings, and a ride leaves the file as it was" with scenarios {
  on_machine(() => {
    write_file("my.book", edited_file)
    expect next_start() == ["1* = 4+ this", "2* = 5+ this"]
    expect output_of("ride\nbluff 8D\nquit\n", with_file).contains("Daylight.")
    expect read_file("my.book") == edited_file
  })
}

test "a file with a bad line stops the game, and is left as it was" with scenarios {
  on_machine(() => {
    (line, reason) = each(
      (concat(["2* = lots"]), "A promise needs a number"),
      (concat(["ride"]), "A book holds only meanings"),
      (concat(["2B = 3+ Bell openings/middles"]), "Bell openings/Bell middles"),
      (concat(["2B = 3+ \u{1b}[2J", [0xff]]), "I can't count"),
    )

    contents = concat(["1* = 4+ this\n\n", line, "\n"])
    write_file("my.book", contents)
    finished = run_command(with_file, input: "clear\n")
    expect finished.exit_code == 1 and finished.stdout == ""
    expect finished.stderr.contains("my.book") and finished.stderr.contains(": line 3: ")
    expect finished.stderr.contains(reason) and not finished.stderr.has('\u{1b}')
    expect read_file_bytes("my.book") == contents
  })
}

test "a file that can't be read stops the game, and is left as it was" with scenarios {
  on_machine(() => {
    write_file("my.book", edited_file)
    main_host().edit_disk(disk => { disk.denied = ["my.book"] })
    expect run_command(with_file, input: "clear\n")
      == CommandResult { exit_code: 1, stderr: "humming: \"my.book\": access is denied\n" }

    main_host().edit_disk(disk => { disk.denied = [] })
    expect read_file("my.book") == edited_file
  })
}

test "a line of the file that takes out earlier meanings is reported with them" with scenarios {
  on_machine(() => {
    contents = "1A = 2 echoes\n1B = 0 echoes\n\n1* = 4+ this\n"
    write_file("my.book", contents)
    expect report_at_start() == [
      "my.book, line 4: 1* = 4+ this",
      "  in place of: 1A = 2 echoes",
      "  in place of: 1B = 0 echoes",
    ]

    expect output_of("quit", with_file) == kept_farewell and read_file("my.book") == contents
    expect output_of("limit 4D", with_file) == "Written: limit 4D\n{kept_farewell}"
    expect read_file("my.book") == as_file(["limit 4D", "1* = 4+ this"])

    write_file("my.book", "1* = 4+ this\n1A = 2 echoes\n1B = 0 echoes\n")
    expect report_at_start() == []
  })
}

test "a file's repeated meaning is reported in the game's spelling, and a second limit isn't"
    with scenarios {
  on_machine(() => {
    write_file(
      "my.book",
      "limit 3A\n1a = 1 ECHOES\n1A = 1 echo\n2B = 5+ Bell\nlimit 4D\n2* = 4+ this\n",
    )

    expect report_at_start() == [
      "my.book, line 3: 1A = 1 echo",
      "  in place of: 1A = 1 echo",
      "my.book, line 6: 2* = 4+ this",
      "  in place of: 2B = 5+ Bell",
    ]

    expect next_start() == ["limit 4D", "1A = 1 echo", "2* = 4+ this"]
  })
}

test "whatever a file holds, each of its meanings is either in the book or reported" (
  meanings: List<book.Line>,
) with scenarios {
  on_machine(() => {
    written = meanings.map(line => line.text())
    write_file("my.book", as_file(written))
    reported = report_at_start().filter_map(line => "{try line.strip_prefix("  in place of: ")}")
    expect (next_start() + reported).sorted() == written.sorted()
  })
}

// Saving.

test "each kind of change is saved as plain lines, and quit says where" with scenarios {
  on_machine(() => {
    write_file("my.book", edited_file)
    expect output_of("clear\nquit\n", with_file)
      == "Your book is empty now.\nTo get your book back, paste these lines in:\n"
        + to_paste(["1* = 4+ this", "2* = 5+ this"])
        + kept_farewell
    expect next_start() == []

    _ = output_of("starter\nforget 3*\nquit\n", with_file)
    entries: List<Text> = [
      "1* = 4+ this", "2* = 4+ this", "raise 2* = 3+ this", "raise 3* = 4+ this",
    ]
    expect next_start() == entries and read_file("my.book") == as_file(entries)
  })
}

test "a change that's refused saves nothing, and one that leaves the book the same is saved"
    with scenarios {
  on_machine(() => {
    _ = output_of("forget 8D\n2B = 3+ Bell/Canary openings\nride\nclear\n1A = 1 echo\n", with_file)
    expect read_file("my.book") is none

    _ = output_of(each("starter", "raise 3* = 4+ this"), with_file)
    expect read_file("my.book") == as_file(first_book())
  })
}

test "a meaning that was answered outlasts Ctrl-C or a kill" with scenarios {
  on_machine(() => {
    playing = start_game()
    expect reply_to(playing, "1D = 2+ echoes") == "Written: 1D = 2+ echoes\n"
    playing.signal(each(:int, :kill))
    expect playing.wait_for_exit(1s) is not none
    expect next_start() == first_book() + ["1D = 2+ echoes"]
  })
}

// The game that's never stopped, and has no file, says what the book should be.
test "any changes that were answered are there at the next start" (changes: List<Change>)
    with scenarios {
  on_machine(() => {
    var unstopped = Game(3)
    playing = start_game()
    for change in changes {
      expect reply_to(playing, as_typed(change)) == "{unstopped.respond(:change(change))}\n"
    }

    playing.signal(:kill)
    expect next_start() == listed(unstopped.book())
  })
}

// Saves that fail.

test "after a failed save the game goes on, and quit prints the book" with scenarios {
  on_machine(() => {
    (written, rest) = output_of("1D = 2+ echoes\nbook\nquit\n", "--book nowhere/my.book").cut('\n')
    expect written == "Written: 1D = 2+ echoes"
    (warning, shown) = (rest else "").cut('\n')
    expect warning.starts_with("Your book wasn't saved") and warning.contains("nowhere/my.book")
    expect shown == output_of("1D = 2+ echoes\nbook\nquit\n").cut('\n').1
  })
}

test "after a failed save, quit prints even the first book, unless a later save succeeds"
    with scenarios {
  on_machine(() => {
    write_file("my.book", edited_file)
    playing = start_game()
    set_disk_fault(:full)
    expect (reply_to(playing, "starter") else "").contains("wasn't saved")
    expect read_file("my.book") == edited_file

    set_disk_fault(:ok)
    if each(false, true) {
      expect reply_to(playing, "1D = 2+ echoes") == "Written: 1D = 2+ echoes\n"
      expect reply_to(playing, "quit") == kept_farewell
      expect next_start() == first_book() + ["1D = 2+ echoes"]
    } else {
      expect reply_to(playing, "quit") == printed_farewell(first_book())
      expect read_file("my.book") == edited_file
    }
  })
}

test "a failed save that reached the file isn't taken for a change made elsewhere" with scenarios {
  on_machine(() => {
    playing = start_game()
    _ = simulate(() => reply_to(playing, "1D = 2+ echoes"))
    if playing.exit_code() is not none { return }
    expect reply_to(playing, "limit 4D") == "Written: limit 4D\n"
    expect next_start() == ["limit 4D"] + first_book() + ["1D = 2+ echoes"]
  })
}

test "whatever fails and when, the file is a whole book with each change that was saved"
    with scenarios {
  on_machine(() => {
    var unstopped = Game(3), possible: List<List<Text>> = [first_book()]
    playing = start_game()
    simulate(
      () => for line in [
        "1D = 2+ echoes", "limit 4D", "forget 3*", "clear", "starter", "2* = 5+ this",
      ] {
        _ = say(edit unstopped, line)
        possible.push(listed(unstopped.book()))
        answer = reply_to(playing, line) else break
        if not answer.contains("wasn't saved") { possible = [listed(unstopped.book())] }
      }
    )

    power_loss()
    expect possible.has(next_start())
  })
}
