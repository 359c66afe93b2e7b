// Works out what a list on a label has to name, given which sauces are flattened into it.
import ./foods { FoodId, Pantry, Portion }

// Returns how much of an ingredient is in one lot of a food, however deeply it's nested.
pub spec fn content(pantry: Pantry, food: Int, ingredient: Int) -> Int {
  decreases (food, 1, 0)
  claim result >= 0

  if not 0 <= food < pantry.foods.size { return 0 }
  parts = pantry.foods[food].parts
  if parts.is_empty() {
    return if food == ingredient { 1 } else { 0 }
  }

  content_of_first(pantry, food, parts.size, ingredient)
}

// The same, for just the first `count` parts of a recipe.
pub spec fn content_of_first(pantry: Pantry, recipe: Int, count: Int, ingredient: Int) -> Int {
  decreases (recipe, 0, count)
  claim result >= 0

  if not 0 <= recipe < pantry.foods.size { return 0 }
  part = pantry.foods[recipe].parts.get(count - 1) else return 0
  content_of_first(pantry, recipe, count - 1, ingredient)
    + part.lots.value() * content(pantry, part.food, ingredient)
}

// If there's any of an ingredient in a food, at any depth, the food is known to hold its allergens.
pub proof fn no_allergen_is_hidden(pantry: Pantry, food: Int, ingredient: Int) {
  require 0 <= food < pantry.foods.size, 0 <= ingredient < pantry.foods.size
  decreases (food, 1, 0)
  claim if content(pantry, food, ingredient) != 0 {
    pantry.foods[food].allergens.has_all(pantry.foods[ingredient].allergens)
  }

  none_is_hidden_in_first(pantry, food, pantry.foods[food].parts.size, ingredient)
}

proof fn none_is_hidden_in_first(pantry: Pantry, recipe: Int, count: Int, ingredient: Int) {
  require 0 <= recipe < pantry.foods.size, 0 <= ingredient < pantry.foods.size
  decreases (recipe, 0, count)
  claim if content_of_first(pantry, recipe, count, ingredient) != 0 {
    pantry.foods[recipe].allergens.has_all(pantry.foods[ingredient].allergens)
  }

  if pantry.foods[recipe].parts.get(count - 1) is some(part) {
    none_is_hidden_in_first(pantry, recipe, count - 1, ingredient)

    // The induction goes along the recipe's parts, and down into each one.
    no_allergen_is_hidden(pantry, part.food, ingredient)
  }
}

// Returns whether an ingredient went into a food at any depth, even if it was then strained out or
// boiled away.
pub spec fn went_into(pantry: Pantry, food: Int, ingredient: Int) -> Bool {
  decreases food

  if not 0 <= food < pantry.foods.size { return false }
  food == ingredient
    or any line in pantry.foods[food].lines { went_into(pantry, line.food, ingredient) }
}

// There's some of every ingredient that went into a food, but for water that holds no allergen.
pub proof fn only_water_is_lost(pantry: Pantry, food: Int, ingredient: Int) {
  require 0 <= ingredient < pantry.foods.size, pantry.foods[ingredient].parts.is_empty()
  require not pantry.foods[ingredient].can_boil_away()
  decreases food
  claim if went_into(pantry, food, ingredient) { content(pantry, food, ingredient) > 0 }

  if not 0 <= food < pantry.foods.size { return }
  prove every line in pantry.foods[food].lines {
    if went_into(pantry, line.food, ingredient) { content(pantry, line.food, ingredient) > 0 }
  } by {
    only_water_is_lost(pantry, line.food, ingredient)
  }
}

// Returns whether a food is a sauce, or has it at any depth.
pub spec fn has_sauce(pantry: Pantry, food: Int, sauce: Int) -> Bool {
  decreases food

  if not 0 <= food < pantry.foods.size { return false }
  any part in pantry.foods[food].parts { food == sauce or has_sauce(pantry, part.food, sauce) }
}

// Returns whether a food is a recipe, or has it at any depth, and an ingredient is one of that
// recipe's own parts.
pub spec fn brings(pantry: Pantry, food: Int, recipe: Int, ingredient: Int) -> Bool {
  decreases food
  claim if result {
    0 <= ingredient < food
      and pantry.foods.get(ingredient) is some(found)
      and found.parts.is_empty()
      and has_sauce(pantry, food, recipe)
  }

  if not 0 <= food < pantry.foods.size { return false }
  any part in pantry.foods[food].parts {
    (food == recipe and part.food == ingredient and pantry.foods[part.food].parts.is_empty())
      or brings(pantry, part.food, recipe, ingredient)
  }
}

// Each ingredient that a food brings from any recipe is one of the portions, or is brought from
// that recipe by one of them.
pub spec fn keep_all_of(pantry: Pantry, portions: [Portion], food: Int) -> Bool {
  every recipe: FoodId {
    every ingredient: FoodId {
      if brings(pantry, food, recipe, ingredient) {
        any portion in portions {
          portion.food == ingredient or brings(pantry, portion.food, recipe, ingredient)
        }
      }
    }
  }
}

spec fn has_foods_of(portions: [Portion], others: [Portion]) -> Bool {
  every other in others {
    any portion in portions { portion.food == other.food }
  }
}

pub spec fn amount(pantry: Pantry, portion: Portion, ingredient: Int) -> Int {
  portion.lots.value() * content(pantry, portion.food, ingredient)
}

pub spec fn total(pantry: Pantry, portions: [Portion], ingredient: Int) -> Int {
  portions.sum(portion => amount(pantry, portion, ingredient))
}

pub spec fn has_no_repeats(portions: [Portion]) -> Bool {
  every i in 0..portions.size {
    every j in 0..i { portions[j].food != portions[i].food }
  }
}

// There's some of each portion, and none is the recipe or could contain it.
pub spec fn are_inside(portions: [Portion], recipe: Int) -> Bool {
  every portion in portions { portion.lots.value() > 0 and portion.food < recipe }
}

// Returns the parts of a recipe, with each sauce in `flattened` replaced by its own parts, and with
// repeats merged. Regrouping a sauce is leaving it out of `flattened`.
pub fn list_parts(pantry: Pantry, whole: Portion, flattened: Set<FoodId>) -> List<Portion> {
  require pantry.foods[whole.food].is_recipe()

  // Whatever is flattened, there's as much of each ingredient as the recipe has.
  claim every ingredient: FoodId {
    total(pantry, result, ingredient) == amount(pantry, whole, ingredient)
  }

  claim keep_all_of(pantry, result, whole.food)
  claim has_no_repeats(result)
  claim if whole.lots.value() > 0 { are_inside(result, whole.food) }
  claim every portion in result { not is_flattened(pantry, portion, flattened) }

  var portions = List<Portion>()
  add_parts(pantry, edit portions, whole)
  loop {
    // Each step swaps a sauce for exactly what it's made of.
    invariant every ingredient: FoodId {
      total(pantry, portions, ingredient) == amount(pantry, whole, ingredient)
    }

    invariant keep_all_of(pantry, portions, whole.food)

    at = outermost_sauce(pantry, portions, flattened) else return portions
    sauce = portions.remove(at)
    add_parts(pantry, edit portions, sauce)
  }
}

fn is_flattened(pantry: Pantry, portion: Portion, flattened: Set<FoodId>) -> Bool {
  flattened.has(portion.food) and pantry.foods[portion.food].is_recipe()
}

// Finds the next sauce to flatten. No other can contain the one with the highest id, so taking that
// first flattens each sauce once, however many recipes share it.
fn outermost_sauce(pantry: Pantry, portions: [Portion], flattened: Set<FoodId>) -> Size? {
  var found: Size? = none
  for at, portion in portions {
    if not is_flattened(pantry, portion, flattened) { continue }
    if found is some(best) and portions[best].food > portion.food { continue }
    found = at
  }

  found
}

fn add_parts(pantry: Pantry, edit portions: List<Portion>, whole: Portion) {
  require pantry.foods[whole.food].is_recipe()
  claim has_foods_of(portions, old portions)
    and has_foods_of(portions, pantry.foods[whole.food].parts)
  claim if has_no_repeats(old portions) { has_no_repeats(portions) }
  claim every recipe: FoodId {
    if whole.lots.value() > 0 and whole.food <= recipe and are_inside(old portions, recipe) {
      are_inside(portions, recipe)
    }
  }

  claim every ingredient: FoodId {
    total(pantry, portions, ingredient)
      == total(pantry, old portions, ingredient) + amount(pantry, whole, ingredient)
  }

  parts = pantry.foods[whole.food].parts
  for at, part in parts {
    invariant has_foods_of(portions, old portions) and has_foods_of(portions, parts[..at])
    invariant if has_no_repeats(old portions) { has_no_repeats(portions) }
    invariant every recipe: FoodId {
      if whole.lots.value() > 0 and whole.food <= recipe and are_inside(old portions, recipe) {
        are_inside(portions, recipe)
      }
    }

    invariant every ingredient: FoodId {
      total(pantry, portions, ingredient)
        == total(pantry, old portions, ingredient)
          + whole.lots.value() * content_of_first(pantry, whole.food, at, ingredient)
    }

    merge(edit portions, Portion { food: part.food, lots: whole.lots.mul(part.lots) })
  }
}

fn merge(edit portions: List<Portion>, take extra: Portion) {
  if portions.find_where(portion => portion.food == extra.food) is some(at) {
    portions[at].lots = portions[at].lots.add(extra.lots)
  } else {
    portions.push(extra)
  }
}

// Works out which sauces the chef has flattened into a recipe's list, from the foods that it names.
// A sauce that isn't named was flattened if all of its parts are, or one that the recipe doesn't
// have itself. Otherwise it was left out. The outermost sauces come first.
pub fn flattened_by(pantry: Pantry, recipe: FoodId, named: Set<FoodId>) -> List<FoodId> {
  own_parts = Set.of(pantry.foods[recipe].parts.map(part => part.food))
  unnamed = sauces_within(pantry, recipe, sauce => not named.has(sauce))

  var covered = copy named, begun = named.difference(own_parts)
  for sauce in reverse unnamed {
    parts = pantry.foods[sauce].parts
    if parts.all(part => covered.has(part.food)) { _ = covered.add(sauce) }
    if parts.any(part => begun.has(part.food)) { _ = begun.add(sauce) }
  }

  sauces_within(
    pantry,
    recipe,
    sauce => not named.has(sauce) and (covered.has(sauce) or begun.has(sauce)),
  )
}

// Returns the ingredients and sauces that are in a recipe, at any depth.
pub fn foods_within(pantry: Pantry, recipe: FoodId) -> Set<FoodId> {
  recipes = [recipe] + sauces_within(pantry, recipe, _ => true)
  Set.of(recipes.flat_map(outer => pantry.foods[outer].parts.map(part => part.food)))
}

// Returns the chosen sauces that are in a recipe, or in each other, with the outermost first.
fn sauces_within(pantry: Pantry, recipe: FoodId, is_chosen: fn(FoodId) -> Bool) -> List<FoodId> {
  var found = Set<FoodId>(), waiting: List<FoodId> = [recipe]
  while waiting.pop() is some(next) {
    for part in pantry.foods[next].parts {
      if pantry.foods[part.food].is_recipe() and is_chosen(part.food) and found.add(part.food) {
        waiting.push(part.food)
      }
    }
  }

  found.keys().sorted().reversed()
}
