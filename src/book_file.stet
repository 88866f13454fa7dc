// The file that keeps the player's book between games, with a meaning or a limit on each line.
import file_changes { Snapshot }
import io
import printf
import ./book { Book }
import ./book_text
import ./command { Command }
import ./farewell { Keeping }
import ./game { Game }
import ./stock_books

pub type BookFile {
  path: Path,

  // What this game last read or saved, and what any failed save has tried to write since, as that
  // may have reached the file. Any other contents were put there by something else.
  own_contents: List<List<u8>> = [],
  last_save_failed: Bool = false,
}

// Answers as the game does, but saves each change first.
pub fn BookFile.respond(edit self, edit playing: Game, typed: Command) -> Text {
  // A save is tried once for each change that's accepted, and at no other time.
  claim BookFile.save.calls.size == if (old playing).accepts_change(typed) { 1 } else { 0 }
  claim typed is :change(_) or BookFile.save never called
  claim never uses files except [files.read, BookFile.save]
  claim BookFile.save called or @own_contents == old @own_contents

  // A book that has changed is safely in the file by the time of the answer, or else the save
  // failed.
  claim playing.book() == (old playing).book()
    or @last_save_failed
    or any Snapshot.replace_if_unchanged(_, path, saved, _) returned _ {
      path.bytes == @path.bytes and saved == book_text.for_file(playing.book()).bytes
    }

  // A failure is remembered until a save succeeds.
  claim @last_save_failed
    == if BookFile.save called { not (BookFile.save returned _) } else { old @last_save_failed }

  if typed is :quit { return farewell.text(playing.book(), @keeping()) }
  is_change = playing.accepts_change(typed)
  answer = playing.respond(typed)
  if not is_change { return answer }

  @save(book_text.for_file(playing.book()).bytes) catch e {
    @last_save_failed = true
    return "{answer}\nYour book wasn't saved ({reason(e)}). The next change will try again."
  }

  @last_save_failed = false
  answer
}

// Makes the file if it's missing, and fails with `changed` if something else has written it.
fn BookFile.save(edit self, bytes: [u8]) {
  claim never uses files except [files.read, Snapshot.replace_if_unchanged]
  claim Snapshot.replace_if_unchanged.calls.size <= 1
  claim succeeds == (Snapshot.replace_if_unchanged returned _)

  // Only this game's own contents are replaced, and nobody else's come to count as its own.
  claim before Snapshot.replace_if_unchanged(replaced, _, _, _) {
    replaced.bytes is not some(there) or (old @own_contents).has(there)
  }

  claim every own in @own_contents { own == bytes or (fails and (old @own_contents).has(own)) }

  found = read_again(@path)
  if found.bytes is some(there) and not @own_contents.has(there) { fail io.error(@path, :changed) }
  @own_contents.push(bytes)
  found.replace_if_unchanged(@path, bytes)
  @own_contents = [bytes]
}

fn reason(failure: io.Error) -> Text {
  if failure.reason is :changed { "the file has changed outside this game" } else { "{failure}" }
}

fn BookFile.keeping(self) -> Keeping {
  if @last_save_failed { return :not_in_file }
  kept = @own_contents.last() else return :file_not_made
  if @is_known_to_hold(kept) { :in_file(shown(@path)) } else { :not_in_file }
}

fn shown(path: Path) -> Text { printf.replace_control_chars(path.display()) }

fn BookFile.is_known_to_hold(self, bytes: [u8]) -> Bool {
  (read_again(@path).bytes is some(there) and there == bytes) catch _ { false }
}

fn read_again(path: Path) -> Snapshot {
  // A book can be loaded from a pipe, but a second read of that would wait for ever.
  if io.stat(path) is some(found) and found.kind is not :file | :folder {
    fail io.error(path, :not_file)
  }

  file_changes.snapshot(path)
}

// What a game starts with. By default, that's the first book and no file.
pub data Loaded {
  book: Book = stock_books.starter(),
  file: BookFile? = none,
  reports: List<Text> = [],  // one for each line of the file that took out earlier meanings
}

// Until the file is made, the player has the first book.
pub fn load(path: Path) -> Loaded {
  claim never uses files except [files.read]

  // A file that's there and can't be read, or has a bad line, is never taken for a book.
  claim if succeeds {
    io.read returned _ or io.read failed io.Error { reason: :missing, .. }
  }

  claim if succeeds { book_text.parse never failed }

  bytes = io.read(path) catch io.Error { reason: :missing, .. } {
    return Loaded { file: BookFile { path } }
  }

  parsed = book_text.parse(bytes.utf8_lossy())
  reports = parsed.replacements.map(its => {
    "{shown(path)}, line {its.number}: {its.line.text_in_place_of(its.replaced)}"
  })

  Loaded { file: BookFile { path, own_contents: [bytes] }, book: parsed.book, reports }
}
