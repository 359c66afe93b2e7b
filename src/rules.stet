// What it means for a statement to be right. None of this runs: check.stet is proved against it.
import ./allergen_wording
import ./alone { Survey }
import ./book { Book }
import ./check
import ./foods { FoodId, Portion }
import ./grouping
import ./shares
import ./statement { Item, Statement }

// One of a statement's lists is right for a portion of a recipe, and so are the lists inside it.
pub spec fn is_right(
  book: Book,
  parsed: Statement,
  survey: Survey,
  list: Size,
  whole: Portion,
) -> Bool {
  decreases (whole.food, 1)

  typed = parsed.lists.get(list) else return false
  expected = check.expect_list(book, typed, whole) else return false
  (items, portions) = (expected.items, expected.portions)
  names_each_once(book, items, portions)
    and is_heaviest_first(book, items, portions)
    and every portion in portions {
      portion.food < whole.food and every item in items {
        if book.find(item.name) == portion.food {
          has_right_brackets(book, parsed, survey, item, portion)
        }
      }
    }
}

// This unfolds `is_right`, which takes a long search amid all that's known in check.stet.
pub proof fn makes_it_right(
  book: Book,
  parsed: Statement,
  survey: Survey,
  list: Size,
  whole: Portion,
  items: [Item],
  portions: [Portion],
) {
  require list < parsed.lists.size
  require check.expect_list(book, parsed.lists[list], whole) is some(expected)
    and identical(expected.items, items)
    and identical(expected.portions, portions)
  require names_each_once(book, items, portions), is_heaviest_first(book, items, portions)
  require grouping.are_inside(portions, whole.food)
  require every portion in portions {
    every item in items {
      if book.find(item.name) == portion.food {
        has_right_brackets(book, parsed, survey, item, portion)
      }
    }
  }

  claim is_right(book, parsed, survey, list, whole)
}

// The items name every portion, none twice, and nothing else.
pub spec fn names_each_once(book: Book, items: [Item], portions: [Portion]) -> Bool {
  (every portion in portions {
    any item in items { book.find(item.name) == portion.food }
  })
    and (every item in items {
      any portion in portions { book.find(item.name) == portion.food }
    })
    and every i in 0..items.size {
      every j in 0..i { book.find(items[j].name) != book.find(items[i].name) }
    }
}

pub spec fn is_heaviest_first(book: Book, items: [Item], portions: [Portion]) -> Bool {
  every i in 0..items.size {
    every j in 0..i {
      every earlier in portions {
        every later in portions {
          if book.find(items[j].name) == earlier.food and book.find(items[i].name) == later.food {
            book.pantry.exact_weight(earlier) >= book.pantry.exact_weight(later)
          }
        }
      }
    }
  }
}

// A sauce has a list of its own, unless the survey allows it none. An ingredient's brackets have
// only its allergens.
pub spec fn has_right_brackets(
  book: Book,
  parsed: Statement,
  survey: Survey,
  item: Item,
  portion: Portion,
) -> Bool {
  decreases (portion.food, 2)

  food = book.pantry.foods.get(portion.food) else return false
  inner = item.sublist else return food.parts.is_empty() or survey.allows(book, portion.food)
  if not food.parts.is_empty() { return is_right(book, parsed, survey, inner, portion) }
  parsed.lists.get(inner) is some(notes) and are_allergens_of(book, portion.food, notes)
}

pub spec fn are_allergens_of(book: Book, food: FoodId, notes: [Item]) -> Bool {
  every note in notes {
    note.name.is_empty() or allergen_wording.noted_allergen(book, food, note) is not none
  }
}

// Returns whether a recipe's list names an ingredient, itself or in a sauce's brackets. If one of
// `small` is named alone, that counts as naming all that's in it.
pub spec fn names(
  book: Book,
  parsed: Statement,
  list: Size,
  recipe: FoodId,
  ingredient: FoodId,
  small: Set<FoodId>,
) -> Bool {
  decreases (recipe, 1)

  items = parsed.lists.get(list) else return false
  any item in items {
    not item.name.is_empty() and item_names(book, parsed, item, recipe, ingredient, small)
  }
}

pub spec fn item_names(
  book: Book,
  parsed: Statement,
  item: Item,
  recipe: FoodId,
  ingredient: FoodId,
  small: Set<FoodId>,
) -> Bool {
  decreases (recipe, 0)

  food = book.find(item.name) else return false
  if food == ingredient { return true }
  inner =
    item.sublist else return small.has(food) and grouping.content(book.pantry, food, ingredient) > 0
  food < recipe and is_sauce(book, food) and names(book, parsed, inner, food, ingredient, small)
}

pub spec fn is_sauce(book: Book, food: Int) -> Bool {
  book.pantry.foods.get(food) is some(found) and not found.parts.is_empty()
}

// A list that's right names an ingredient if there's any of it in the recipe, and not otherwise.
// One of `small` that's named alone stands for what's in it.
pub proof fn names_just_the_contents(
  book: Book,
  parsed: Statement,
  survey: Survey,
  list: Size,
  whole: Portion,
  ingredient: FoodId,
  small: Set<FoodId>,
) {
  require is_right(book, parsed, survey, list, whole), whole.lots.value() > 0
  require every sauce: FoodId {
    if survey.allows(book, sauce) and grouping.content(book.pantry, sauce, ingredient) > 0 {
      small.has(sauce)
    }
  }

  require ingredient < book.pantry.foods.size, not is_sauce(book, ingredient)
  decreases whole.food
  claim names(book, parsed, list, whole.food, ingredient, small)
    == (grouping.content(book.pantry, whole.food, ingredient) > 0)

  expected = check.expect_list(book, parsed.lists[list], whole) else return
  (items, portions) = (expected.items, expected.portions)

  // The induction goes into each sauce's brackets.
  prove every portion in portions {
    every item in items {
      if book.find(item.name) == portion.food {
        item_names(book, parsed, item, whole.food, ingredient, small)
          == (grouping.content(book.pantry, portion.food, ingredient) > 0)
      }
    }
  } by {
    if book.find(item.name) == portion.food
        and is_sauce(book, portion.food)
        and item.sublist is some(inner) {
      names_just_the_contents(book, parsed, survey, inner, portion, ingredient, small)
    }
  }

  prove names(book, parsed, list, whole.food, ingredient, small) == any item in items {
    item_names(book, parsed, item, whole.food, ingredient, small)
  }

  // Each item stands for a portion, so the rest is about the portions' weights.
  prove names(book, parsed, list, whole.food, ingredient, small)
    == any portion in portions { grouping.content(book.pantry, portion.food, ingredient) > 0 }
  prove every portion in portions { grouping.amount(book.pantry, portion, ingredient) >= 0 }
  prove every portion in portions {
    (grouping.amount(book.pantry, portion, ingredient) > 0)
      == (grouping.content(book.pantry, portion.food, ingredient) > 0)
  }

  prove (grouping.total(book.pantry, portions, ingredient) > 0)
    == any portion in portions { grouping.amount(book.pantry, portion, ingredient) > 0 }
  prove (grouping.total(book.pantry, portions, ingredient) > 0)
    == (grouping.content(book.pantry, whole.food, ingredient) > 0)
}

// What's named in so many words is still named if small sauces stand for their parts.
pub proof fn naming_is_enough(
  book: Book,
  parsed: Statement,
  list: Size,
  recipe: FoodId,
  ingredient: FoodId,
  small: Set<FoodId>,
) {
  decreases recipe
  claim if names(book, parsed, list, recipe, ingredient, Set()) {
    names(book, parsed, list, recipe, ingredient, small)
  }

  items = parsed.lists.get(list) else return
  prove every item in items {
    if item_names(book, parsed, item, recipe, ingredient, Set()) {
      item_names(book, parsed, item, recipe, ingredient, small)
    }
  } by {
    if book.find(item.name) is some(food) and food < recipe and item.sublist is some(inner) {
      naming_is_enough(book, parsed, inner, food, ingredient, small)
    }
  }
}

// If a list that's right has a recipe of 2% or more in it, each of that recipe's ingredients is
// named there in so many words.
pub proof fn names_large_recipes(
  book: Book,
  parsed: Statement,
  survey: Survey,
  dish: FoodId,
  list: Size,
  whole: Portion,
  large: FoodId,
  ingredient: FoodId,
) {
  require is_right(book, parsed, survey, list, whole), survey.is_sound(book, dish)
  require not shares.is_small(book.pantry, dish, large)
  require grouping.brings(book.pantry, whole.food, large, ingredient)
  decreases whole.food
  claim names(book, parsed, list, whole.food, ingredient, Set())

  expected = check.expect_list(book, parsed.lists[list], whole) else return
  prove every portion in expected.portions {
    every item in expected.items {
      if book.find(item.name) == portion.food
          and (portion.food == ingredient
            or grouping.brings(book.pantry, portion.food, large, ingredient)) {
        item_names(book, parsed, item, whole.food, ingredient, Set())
      }
    }
  } by {
    if book.find(item.name) == portion.food
        and grouping.brings(book.pantry, portion.food, large, ingredient) {
      if item.sublist is some(inner) {
        names_large_recipes(book, parsed, survey, dish, inner, portion, large, ingredient)
      } else {
        prove survey.allows(book, portion.food)
      }
    }
  }
}
