// Finds the sauces that are under 2% of a dish. This goes by the recipes, and not by the statement,
// so flattening and regrouping can't change it.
import big { Nat }
import ./foods { FoodId, Pantry, Portion }

// Returns the sauces that are in a dish and, with all their uses added up, are under 2% of what it
// makes.
pub fn small_sauces(pantry: Pantry, dish: FoodId) -> Set<FoodId> {
  jar = pantry.weight(foods.whole_dish(dish))
  var small = Set<FoodId>()
  for food, lots in lots_of_each(pantry, dish) {
    if lots.is_zero() or not pantry.foods[food].is_recipe() { continue }
    weight = pantry.weight(Portion { food, lots })
    if weight.mul(Nat.from_u64(50)).compare(jar) < 0 { _ = small.add(food) }
  }

  small
}

// Returns how many lots of each food are in one lot of a dish. A recipe comes after its parts, so
// going backward, all of its uses are counted before it's shared out.
fn lots_of_each(pantry: Pantry, dish: FoodId) -> List<Nat> {
  var lots = List.filled(dish + 1, Nat.zero())
  lots[dish] = Nat.from_u64(1)
  for recipe in reverse 0..dish + 1 {
    for part in pantry.foods[recipe].parts {
      lots[part.food] = lots[part.food].add(lots[recipe].mul(part.lots))
    }
  }

  lots
}
