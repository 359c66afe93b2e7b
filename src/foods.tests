fn line(food: FoodId, nanograms: u64) -> Line { Line { food, nanograms: Nat.from_u64(nanograms) } }

test "a part of a batch is a whole number of lots" {
  var pantry = Pantry.new()
  (salt, oil) = (pantry.add_ingredient(["salt"]), pantry.add_ingredient(["oil"]))
  sauce = pantry.add_recipe("sauce", [line(salt, 1), line(oil, 2)], Nat.from_u64(3))
  dish = pantry.add_recipe("dish", [line(sauce, 10), line(salt, 4)], Nat.from_u64(14))

  expect pantry.foods[dish].is_recipe() and not pantry.foods[salt].is_recipe()
  expect pantry.foods[dish].parts.map(part => "{part.lots}") == ["10", "12"]
  expect pantry.foods[dish].parts.map(part => "{pantry.weight(part)}") == ["30", "12"]
  expect "{pantry.weight(whole_dish(dish))}" == "42"
}
