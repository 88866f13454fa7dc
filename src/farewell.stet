// All that `quit` says.
import ./book { Book }
import ./book_text
import ./stock_books

// How the player's book is kept.
pub type Keeping =
  | no_file        // the game was started without --book
  | file_not_made  // it was missing at the start, and there has been nothing to save
  | in_file(Text)  // the file with this name holds the book
  | not_in_file    // the last save failed, or the file has since been changed or lost

pub fn text(ours: Book, keeping: Keeping) -> Text {
  about_book = match keeping {
    :file_not_made => ""
    :no_file if ours == stock_books.starter() => ""
    :no_file | :not_in_file =>
      "To use your book again, paste these lines in next time:\n{book_text.to_paste(ours)}\n"
    :in_file(name) => "Your book is kept in {name}.\n"
  }

  "{about_book}Good night."
}
