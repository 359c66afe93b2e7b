// Decides which sauces a statement may name alone, with no list after them.
import ./allergens { AllergenId }
import ./book { Book }
import ./check
import ./foods { FoodId, Pantry }
import ./grouping
import ./rules
import ./shares
import ./statement { Statement }
import ./words { Word }

// Why a sauce needs its list.
pub type Fault = too_large | hides_sauce(FoodId) | hides_allergen(AllergenId)

// What has to be known of the whole dish and statement, to judge a sauce that's named alone.
pub data Survey {
  small: Set<FoodId> = Set(),
  // For each sauce that has one in it, a sauce of 2% or more whose parts aren't on the label.
  hidden: Map<FoodId, FoodId> = Map(),
  // Those of the ingredients that are named. Another sauce's name doesn't count, since it leaves
  // the label when that sauce is flattened.
  allergens: Set<AllergenId> = Set(),
}

// The survey lets a sauce go without its list.
pub spec fn Survey.allows(self, sauce: FoodId) -> Bool {
  @small.has(sauce) and not @hidden.has(sauce)
}

// It takes only sauces under 2% to be small. If one that it allows has a larger sauce in it, the
// statement names that one's ingredients.
pub spec fn Survey.is_sound(self, book: Book, dish: FoodId, parsed: Statement) -> Bool {
  every sauce in @small {
    shares.is_small(book.pantry, dish, sauce) and every large: FoodId {
      every ingredient: FoodId {
        if @allows(sauce)
            and grouping.brings(book.pantry, sauce, large, ingredient)
            and not shares.is_small(book.pantry, dish, large) {
          rules.names(book, parsed, statement.main_list, dish, ingredient, Set())
        }
      }
    }
  }
}

// Adding up a large dish takes a while, so the survey is left empty if no sauce is named alone.
pub fn survey(book: Book, dish: FoodId, parsed: Statement) -> Survey {
  claim result.is_sound(book, dish, parsed)

  if not has_sauce_alone(book, parsed) { return Survey {} }

  var named = Set<FoodId>(), allergens = Set<AllergenId>()
  add_named(book, parsed, statement.main_list, dish, edit named)
  for food in named {
    if not book.is_recipe(food) { allergens.add_all(book.pantry.foods[food].allergens) }
  }

  small = shares.small_sauces(book.pantry, dish)
  Survey { hidden: hidden_sauces(book.pantry, dish, small, named), small, allergens }
}

// Returns none if the sauce may go by this name alone.
pub fn Survey.fault_in(self, book: Book, sauce: FoodId, name: [Word]) -> Fault? {
  claim result is not none or @allows(sauce)

  if not @small.has(sauce) { return :too_large }
  if @hidden.get(sauce) is some(large) { return :hides_sauce(large) }

  :hides_allergen(try book.allergens_in(sauce).first_where(allergen => {
    not @allergens.has(allergen) and check.mentions_in(book, name, allergen).is_empty()
  }))
}

fn has_sauce_alone(book: Book, parsed: Statement) -> Bool {
  parsed.lists.any(list => list.any(item => {
    item.sublist is none and book.find(item.name) is some(food) and book.is_recipe(food)
  }))
}

// Adds the foods that a recipe's list names, itself or in a sauce's brackets. The "milk" in
// "butter (milk)" isn't one.
fn add_named(book: Book, parsed: Statement, list: Size, recipe: FoodId, edit named: Set<FoodId>) {
  claim every food in named {
    (old named).has(food) or rules.names(book, parsed, list, recipe, food, Set())
  }

  for item in parsed.lists[list] {
    if item.name.is_empty() { continue }
    food = book.find(item.name) else continue
    _ = named.add(food)
    if food < recipe and book.is_recipe(food) and item.sublist is some(inner) {
      add_named(book, parsed, inner, food, edit named)
    }
  }
}

spec fn hides_nothing(pantry: Pantry, sauce: Int, small: Set<FoodId>, named: Set<FoodId>) -> Bool {
  every large: FoodId {
    every ingredient: FoodId {
      if grouping.brings(pantry, sauce, large, ingredient) {
        small.has(large) or named.has(ingredient)
      }
    }
  }
}

// A small sauce may contain a large one, if it's reduced or the other comes from several places.
fn hidden_sauces(
  pantry: Pantry,
  dish: FoodId,
  small: Set<FoodId>,
  named: Set<FoodId>,
) -> Map<FoodId, FoodId> {
  claim every sauce in 0..dish {
    result.has(sauce) or hides_nothing(pantry, sauce, small, named)
  }

  // These are the sauces whose parts are each named, or are such a sauce in turn.
  var given = Set<FoodId>(), hidden = Map<FoodId, FoodId>()
  for sauce in 0..dish {
    invariant every food in given { food < sauce and pantry.foods[food].is_recipe() }
    invariant every done in 0..sauce {
      hidden.has(done) or hides_nothing(pantry, done, small, named)
    }

    parts = pantry.foods[sauce].parts
    if parts.is_empty() { continue }
    is_given = parts.all(part => named.has(part.food) or given.has(part.food))
    if is_given { _ = given.add(sauce) }

    if not is_given and not small.has(sauce) {
      hidden[sauce] = sauce
    } else if parts.first_where(part => hidden.has(part.food)) is some(part) {
      hidden[sauce] = hidden[part.food]
    }
  }

  hidden
}
