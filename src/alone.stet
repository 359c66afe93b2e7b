// Decides which sauces a statement may name alone, with no list after them.
import ./allergens { AllergenId }
import ./book { Book }
import ./foods { FoodId, Pantry }
import ./grouping
import ./shares
import ./statement { Statement }

// Why a sauce needs its list.
pub type Fault = too_large | hides_sauce(FoodId) | hides_allergen(AllergenId)

// What has to be known of the whole dish, to judge a sauce that's named alone.
pub data Survey {
  small: Set<FoodId> = Set(),
  // For each sauce that is or has one, a sauce of 2% or more.
  large_within: Map<FoodId, FoodId> = Map(),
}

// The survey lets a sauce go without its list.
pub spec fn Survey.allows(self, book: Book, sauce: FoodId) -> Bool {
  @small.has(sauce)
    and not @large_within.has(sauce)
    and book.pantry.foods.get(sauce) is some(food)
    and food.allergens.is_empty()
}

// It takes only sauces under 2% to be small, and allows none that has a larger sauce in it.
pub spec fn Survey.is_sound(self, book: Book, dish: FoodId) -> Bool {
  every sauce in @small {
    shares.is_small(book.pantry, dish, sauce) and every inner: FoodId {
      if @allows(book, sauce) and grouping.has_sauce(book.pantry, sauce, inner) {
        shares.is_small(book.pantry, dish, inner)
      }
    }
  }
}

// Adding up a large dish takes a while, so the survey is left empty if no sauce is named alone.
pub fn survey(book: Book, dish: FoodId, parsed: Statement) -> Survey {
  claim result.is_sound(book, dish)

  if not has_sauce_alone(book, parsed) { return Survey {} }

  small = shares.small_sauces(book.pantry, dish)
  Survey { large_within: large_sauces_within(book.pantry, dish, small), small }
}

// Returns none if the sauce may be named alone.
pub fn Survey.fault_in(self, book: Book, sauce: FoodId) -> Fault? {
  claim (result is none) == @allows(book, sauce)

  if not @small.has(sauce) { return :too_large }
  if @large_within.get(sauce) is some(large) { return :hides_sauce(large) }

  :hides_allergen(try book.allergens_in(sauce).first())
}

fn has_sauce_alone(book: Book, parsed: Statement) -> Bool {
  parsed.lists.any(list => list.any(item => {
    item.sublist is none and book.find(item.name) is some(food) and book.is_recipe(food)
  }))
}

spec fn has_only_small(pantry: Pantry, food: Int, small: Set<FoodId>) -> Bool {
  every inner: FoodId {
    if grouping.has_sauce(pantry, food, inner) { small.has(inner) }
  }
}

// A small sauce may contain a large one, if it's reduced or the other comes from several places.
fn large_sauces_within(pantry: Pantry, dish: FoodId, small: Set<FoodId>) -> Map<FoodId, FoodId> {
  claim every food in 0..dish { result.has(food) or has_only_small(pantry, food, small) }

  var large = Map<FoodId, FoodId>()
  for food in 0..dish {
    parts = pantry.foods[food].parts
    if parts.is_empty() { continue }
    if not small.has(food) {
      large[food] = food
    } else if parts.first_where(part => large.has(part.food)) is some(part) {
      large[food] = large[part.food]
    }
  }

  large
}
