// Everything that's read from or written to disk.
import io
import ./book { Book }
import ./label { Label }

// Says why something couldn't be loaded or saved.
pub data Failure { message: Text }

pub fn load_labels(recipes: Path) -> List<Label> {
  book = Frozen.of(load_book(recipes))
  book.dishes.map(dish => Label.new(book, dish, ""))
}

fn load_book(path: Path) -> Book {
  text = io.read_text(path) catch e { fail Failure { message: "{e.unquoted()}" } }
  book = Book.read(text) catch e {
    fail Failure { message: "{path.display()}, line {e.line_number}: {e.message}" }
  }

  if book.dishes.is_empty() { fail Failure { message: "{path.display()} has no recipes" } }
  book
}
