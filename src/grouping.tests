import big { Nat }
import ./cooking

// Salt is in all three recipes, and the mayonnaise is in both of the others.
const salt = 0
const egg = 1
const mayonnaise = 2
const dressing = 3
const salad = 4

fn listed(flattened: [FoodId]) -> List<Text> {
  var pantry = Pantry.new()
  for name in ["salt", "egg"] { _ = pantry.add_ingredient([name]) }
  add_uncooked(edit pantry, "mayonnaise", [(egg, 9), (salt, 1)])
  add_uncooked(edit pantry, "dressing", [(mayonnaise, 4), (salt, 1)])
  add_uncooked(edit pantry, "salad", [(dressing, 50), (mayonnaise, 48), (salt, 1), (salt, 1)])

  whole = foods.whole_dish(salad)
  list_parts(pantry, whole, Set.of(flattened))
    .map(portion => {
      per_thousand = pantry.weight(portion).mul(Nat.from_u64(1000)).div_rem(pantry.weight(whole))
        else panic("the salad weighs something")
      expect per_thousand.remainder.is_zero()
      "{pantry.foods[portion.food].name} {per_thousand.quotient}"
    })
    .sorted()
}

fn add_uncooked(edit pantry: Pantry, name: Str, weights: [(FoodId, u64)]) {
  lines = weights.map(((food, weight)) => foods.Line { food, nanograms: Nat.from_u64(weight) })
  _ = pantry.add_recipe(name, lines, cooking.uncooked_weight(lines))
}

expect listed([]) == ["dressing 500", "mayonnaise 480", "salt 20"]
expect listed([dressing]) == ["mayonnaise 880", "salt 120"]
expect listed([mayonnaise]) == ["dressing 500", "egg 432", "salt 68"]
expect listed([mayonnaise, dressing]) == ["egg 792", "salt 208"]
expect listed([salt, salad]) == listed([])

test "sauces that are shared at every level don't multiply the work" {
  var pantry = Pantry.new()
  for name in ["salt", "egg"] { _ = pantry.add_ingredient([name]) }
  for id in 2..80 {
    add_uncooked(edit pantry, "sauce {id}", [(id - 1, 3), (id - 2, 4)])
  }

  everything = Set.of(List.filled_by(80, id => FoodId(id)))
  expect list_parts(pantry, foods.whole_dish(79), everything).size == 2
}
