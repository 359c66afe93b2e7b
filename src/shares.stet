// Finds the sauces that are under 2% of a dish. This goes by the recipes, and not by the statement,
// so flattening and regrouping can't change it.
import big { Nat }
import ./foods { FoodId, Pantry, Portion }

// Returns how many lots of a food are in one lot of a dish, from all the recipes that use it.
pub spec fn lots_in(pantry: Pantry, dish: Int, food: Int) -> Int {
  lots_from(pantry, dish, food, food + 1)
}

// The same, from just the recipes in `first..=dish`.
pub spec fn lots_from(pantry: Pantry, dish: Int, food: Int, first: Int) -> Int {
  decreases max(dish + 1 - first, 0)

  if first > dish {
    return if food == dish { 1 } else { 0 }
  }

  recipe = pantry.foods.get(first) else return 0
  lots_from(pantry, dish, food, first + 1)
    + lots_from(pantry, dish, first, first + 1) * lots_among(recipe.parts, food)
}

pub spec fn lots_among(parts: [Portion], food: Int) -> Int {
  parts.sum(part => if part.food == food { part.lots.value() } else { 0 })
}

// There's some of a sauce in a dish, and all of it weighs under 2% of what the dish makes.
pub spec fn is_small(pantry: Pantry, dish: Int, sauce: Int) -> Bool {
  jar = pantry.foods.get(dish) else return false
  food = pantry.foods.get(sauce) else return false
  sauce < dish
    and not food.parts.is_empty()
    and lots_in(pantry, dish, sauce) != 0
    and lots_in(pantry, dish, sauce) * food.lot_weight.value() * 100 < jar.lot_weight.value() * 2
}

// Returns the sauces that are in a dish and, with all their uses added up, are under 2% of what it
// makes.
pub fn small_sauces(pantry: Pantry, dish: FoodId) -> Set<FoodId> {
  claim every sauce: FoodId { result.has(sauce) == is_small(pantry, dish, sauce) }

  jar = pantry.weight(foods.whole_dish(dish))
  var small = Set<FoodId>()
  for food, lots in lots_of_each(pantry, dish) {
    invariant every sauce: FoodId {
      small.has(sauce) == (sauce < food and is_small(pantry, dish, sauce))
    }

    if lots.is_zero() or not pantry.foods[food].is_recipe() { continue }
    weight = pantry.weight(Portion { food, lots })
    if weight.mul(Nat.from_u64(50)).compare(jar) < 0 { _ = small.add(food) }
  }

  small
}

// Returns how many lots of each food are in one lot of a dish. A recipe comes after its parts, so
// going backward, all of its uses are counted before it's shared out.
fn lots_of_each(pantry: Pantry, dish: FoodId) -> List<Nat> {
  claim result.size == dish + 1
  claim every food, lots in result { lots.value() == lots_in(pantry, dish, food) }

  var lots = List.filled(dish + 1, Nat.zero())
  lots[dish] = Nat.from_u64(1)
  for recipe in reverse 0..dish + 1 {
    invariant every food in 0..dish + 1 {
      lots[food].value() == lots_from(pantry, dish, food, max(recipe, food + 1))
    }

    parts = pantry.foods[recipe].parts
    for at, part in parts {
      invariant every food in 0..dish + 1 {
        lots[food].value()
          == if food >= recipe {
            lots_in(pantry, dish, food)
          } else {
            lots_from(pantry, dish, food, recipe + 1)
              + lots_in(pantry, dish, recipe) * lots_among(parts[..at], food)
          }
      }

      lots[part.food] = lots[part.food].add(lots[recipe].mul(part.lots))
    }
  }

  lots
}
