// Decides which sauces a statement may name alone, with no list after them.
import ./allergens { AllergenId }
import ./book { Book }
import ./check
import ./foods { FoodId }
import ./shares
import ./statement { Statement }
import ./words { Word }

// Why a sauce needs its list.
pub type Fault = too_large | hides_allergen(AllergenId)

// What has to be known of the whole dish and statement, to judge a sauce that's named alone.
pub data Survey {
  small: Set<FoodId> = Set(),
  // Those of the ingredients that are named. Another sauce's name doesn't count, since it leaves
  // the label when that sauce is flattened.
  allergens: Set<AllergenId> = Set(),
}

// Adding up a large dish takes a while, so the survey is left empty if no sauce is named alone.
pub fn survey(book: Book, dish: FoodId, parsed: Statement) -> Survey {
  if not has_sauce_alone(book, parsed) { return Survey {} }

  var named = Set<FoodId>(), allergens = Set<AllergenId>()
  add_named(book, parsed, statement.main_list, dish, edit named)
  for food in named {
    if not book.is_recipe(food) { allergens.add_all(book.pantry.foods[food].allergens) }
  }

  Survey { small: shares.small_sauces(book.pantry, dish), allergens }
}

// Returns none if the sauce may go by this name alone.
pub fn Survey.fault_in(self, book: Book, sauce: FoodId, name: [Word]) -> Fault? {
  if not @small.has(sauce) { return :too_large }

  :hides_allergen(try book.allergens_in(sauce).first_where(allergen => {
    not @allergens.has(allergen) and check.mentions_in(book, name, allergen).is_empty()
  }))
}

fn has_sauce_alone(book: Book, parsed: Statement) -> Bool {
  parsed.lists.any(list => list.any(item => {
    item.sublist is none and book.find(item.name) is some(food) and book.is_recipe(food)
  }))
}

// Adds the foods that a recipe's list names, itself or in a sauce's brackets. The "milk" in
// "butter (milk)" isn't one.
fn add_named(book: Book, parsed: Statement, list: Size, recipe: FoodId, edit named: Set<FoodId>) {
  for item in parsed.lists[list] {
    if item.name.is_empty() { continue }
    food = book.find(item.name) else continue
    _ = named.add(food)
    if food < recipe and book.is_recipe(food) and item.sublist is some(inner) {
      add_named(book, parsed, inner, food, edit named)
    }
  }
}
