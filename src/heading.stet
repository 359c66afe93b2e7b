// What a statement's heading may say. It's printed with the list, so it mustn't claim anything that
// the list doesn't.
import ./allergen_wording
import ./allergens { AllergenId }
import ./book { Book }
import ./foods { FoodId }
import ./tokens
import ./words { Word }

pub type Fault = not_allowed | denies(AllergenId)

// Returns none if the statement has no heading, or one that's allowed.
pub fn fault_in(book: Book, dish: FoodId, statement: Str) -> Fault? {
  end = tokens.heading_end(statement)
  if end == 0 { return none }

  heading = words.split(statement[..end])
  if not is_allowed(book, dish, heading) { return :not_allowed }

  :denies(try book.allergens_in(dish).first_where(id => allergen_wording.denies(book, heading, id)))
}

fn is_allowed(book: Book, dish: FoodId, heading: [Word]) -> Bool {
  if book.find(heading) == dish { return true }
  if heading.last()?.key != "ingredient" { return false }
  heading.size == 1 or book.find(heading[..heading.size - 1]) == dish
}
