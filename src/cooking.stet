// What a recipe's lines count as once it's cooked. Only its own water is lost.
import big { Nat }
import ./foods { FoodId, Line }

// What a recipe would make if nothing boiled away. What's strained out adds nothing.
pub fn uncooked_weight(lines: [Line]) -> Nat {
  var total = Nat.zero()
  for line in lines {
    if not line.is_strained { total = total.add(line.nanograms) }
  }

  total
}

// Replaces a recipe's lines of water with one for what's left, if any is. If water holds an
// allergen, a nanogram is always left, so that the label still has to name it.
pub fn boil(lines: [Line], makes: Nat, water: FoodId, holds_allergen: Bool) -> List<Line> {
  at = lines.find_where(line => line.food == water) else return lines
  var counted = lines.filter(line => line.food != water)
  var left = makes.checked_sub(uncooked_weight(counted)) else Nat.zero()
  if left.is_zero() and holds_allergen { left = Nat.from_u64(1) }
  if not left.is_zero() { counted.insert(at, Line { food: water, nanograms: left }) }
  counted
}
