// What `quit` says after a save, or a change made elsewhere, is tested with those, in
// book_file.tests and shared_file.tests.
import server/scenarios { main_host, read_file, write_file }
import ./command { Change }
import ./game { Game }
import ./helpers { say }
import ./main {
  first_book, on_machine, output_of, printed_farewell, reply_to, start_game, with_file,
}

test "the lines that are printed on quitting bring the book back" (changes: List<Change>) {
  var game = Game(1), next_time = Game(2)
  for change in changes { _ = game.respond(:change(change)) }
  for line in say(edit game, "quit").lines() {
    if line.starts_with("  ") { _ = say(edit next_time, line) }
  }

  expect next_time.books == game.books
}

test "without a file, quit prints a book whose only change is its limit" with scenarios {
  on_machine(() => {
    expect output_of("limit 4D\nquit\n")
      .ends_with("\n{printed_farewell(["limit 4D"] + first_book())}")
  })
}

test "with no file and no change, quit says only good night" with scenarios {
  on_machine(() => {
    expect output_of("quit\n", with_file) == "Good night.\n"
    expect read_file("my.book") is none
  })
}

test "quit prints the book if its file can no longer be read" with scenarios {
  on_machine(() => {
    write_file("my.book", "1D = 2+ echoes")
    playing = start_game()
    main_host().edit_disk(disk => { disk.denied = ["my.book"] })
    expect reply_to(playing, "quit") == printed_farewell(["1D = 2+ echoes"])
  })
}
