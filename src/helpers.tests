// What several modules' tests do with a recipe file. A statement is always for its first dish.
import ./advice
import ./book { Book }
import ./foods { FoodId }
import ./label { Label }
import ./words

// Returns the line and message that a file is refused with, or "accepted".
pub fn refusal(recipes: Str) -> Text {
  _ = Book.read(recipes) catch e { return "{e.line_number}: {e.message}" }
  "accepted"
}

pub fn food_named(book: Book, name: Str) -> FoodId {
  book.find(words.split(name)) else panic("there's no {name}")
}

pub fn label_for(recipes: Str, text: Str) -> Label {
  book = Frozen.of(Book.read(recipes))
  Label.new(book, book.dishes[0], text)
}

pub fn can_complete(recipes: Str, text: Str) -> Bool {
  var label = label_for(recipes, text)
  label.mark_complete()
}

// Returns what's under "To fix". The label has to complete just when that's nothing.
pub fn to_fix(recipes: Str, text: Str) -> List<Text> {
  var label = label_for(recipes, text)
  expect label.mark_complete() == label.report.findings.is_empty()
  label.report.findings.map(finding => advice.for_finding(label.book, label.dish, text, finding))
}
