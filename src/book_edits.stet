// The player's changes to their book, and what the game says of each.
import ./book { Book }
import ./book_text
import ./command { Change }
import ./stock_books

// Makes the change, and returns the reply.
pub fn apply(edit ours: Book, change: Change) -> Text {
  match change {
    :define(line) => {
      replaced = ours.define(line)
      "Written: {line.text_in_place_of(replaced)}"
    }
    :forget(occasion) => if ours.forget(occasion) {
      "Forgotten: {occasion.text()}"
    } else {
      "Your book has no line for {occasion.text()}. Type book to see it."
    }
    :limit(hum) => {
      ours.limit = hum
      "Written: {book.limit_text(hum)}"
    }
    :forget_limit => if ours.limit.take() is some(gone) {
      "Forgotten: {book.limit_text(gone)}"
    } else {
      "Your book has no limit."
    }
    :clear => {
      gone = replace(edit ours, Book())
      "Your book is empty now." + way_back_to(gone)
    }
    :starter => {
      gone = replace(edit ours, stock_books.starter())
      book_text.listing("Back to the first book", ours) + way_back_to(gone)
    }
  }
}

// Ends a reply with the book that has gone, unless one command would bring that back.
fn way_back_to(gone: Book) -> Text {
  if gone == Book() or gone == stock_books.starter() { return "" }
  "\nTo get your book back, paste these lines in:\n{book_text.to_paste(gone)}"
}
