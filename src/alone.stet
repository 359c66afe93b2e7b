// Decides which sauces a statement may name alone, with no list after them.
import ./book { Book }
import ./foods { FoodId }
import ./shares
import ./statement { Statement }

// Why a sauce needs its list.
pub type Fault = too_large

// What has to be known of the whole dish, to judge a sauce that's named alone.
pub data Survey { small: Set<FoodId> = Set() }

// Adding up a large dish takes a while, so the survey is left empty if no sauce is named alone.
pub fn survey(book: Book, dish: FoodId, parsed: Statement) -> Survey {
  if not has_sauce_alone(book, parsed) { return Survey {} }

  Survey { small: shares.small_sauces(book.pantry, dish) }
}

// Returns none if the sauce may be named alone.
pub fn Survey.fault_in(self, sauce: FoodId) -> Fault? {
  if not @small.has(sauce) { return :too_large }
  none
}

fn has_sauce_alone(book: Book, parsed: Statement) -> Bool {
  parsed.lists.any(list => list.any(item => {
    item.sublist is none and book.find(item.name) is some(food) and book.is_recipe(food)
  }))
}
