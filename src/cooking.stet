// What a recipe's lines count as once it's cooked. Only its own water is lost.
import big { Nat }
import ./foods { FoodId, Line }

// How much of a food these lines have.
pub spec fn weight_of(lines: [Line], food: Int) -> Int {
  lines.filter(line => line.food == food).sum(line => line.nanograms.value())
}

// What the lines weigh that aren't strained out.
pub spec fn unstrained(lines: [Line]) -> Int {
  lines.sum(line => if line.is_strained { 0 } else { line.nanograms.value() })
}

proof fn splits_into_water_and_the_rest(lines: [Line], water: Int) {
  decreases lines.size
  claim unstrained(lines)
    <= unstrained(lines.filter(line => line.food != water)) + weight_of(lines, water)
  claim if (every line in lines { not (line.food == water and line.is_strained) }) {
    unstrained(lines)
      == unstrained(lines.filter(line => line.food != water)) + weight_of(lines, water)
  }

  claim weight_of(lines, water) >= 0
  claim every line in lines {
    if line.food == water { line.nanograms.value() <= weight_of(lines, water) }
  }

  if lines.size > 0 {
    splits_into_water_and_the_rest(lines[..lines.size - 1], water)
  }
}

// What a recipe would make if nothing boiled away. What's strained out adds nothing.
pub fn uncooked_weight(lines: [Line]) -> Nat {
  claim result.value() == unstrained(lines)

  var total = Nat.zero()
  for at, line in lines {
    invariant total.value() == unstrained(lines[..at])

    if not line.is_strained { total = total.add(line.nanograms) }
  }

  total
}

// Replaces a recipe's lines of water with one for what's left, if any is. If water holds an
// allergen, a nanogram is always left, so that the label still has to name it.
pub fn boil(lines: [Line], makes: Nat, water: FoodId, holds_allergen: Bool) -> List<Line> {
  // Everything else counts as it went in.
  claim every food: Int {
    food == water or weight_of(result, food) == weight_of(lines, food)
  }

  claim every line in result { line.food == water or lines.has(line) }
  claim every line in lines {
    (line.food == water and not holds_allergen) or result.any(kept => kept.food == line.food)
  }

  // The water is what the recipe makes, less its other lines that aren't strained out.
  claim if lines.any(line => line.food == water) {
    weight_of(result, water) == max(
      makes.value() - unstrained(lines.filter(line => line.food != water)),
      if holds_allergen { 1 } else { 0 },
    )
  }

  // It's never more than went in, and it's all there if the recipe makes the sum of its lines.
  claim if makes.value() <= unstrained(lines)
      and (every line in lines { line.nanograms.value() > 0 }) {
    weight_of(result, water) <= weight_of(lines, water)
  }

  claim if makes.value() == unstrained(lines)
      and (every line in lines {
        line.nanograms.value() > 0 and not (line.food == water and line.is_strained)
      }) {
    weight_of(result, water) == weight_of(lines, water)
  }

  proof splits_into_water_and_the_rest(lines, water)
  at = lines.find_where(line => line.food == water) else return lines
  var counted = lines.filter(line => line.food != water)
  var left = makes.checked_sub(uncooked_weight(counted)) else Nat.zero()
  if left.is_zero() and holds_allergen { left = Nat.from_u64(1) }
  if not left.is_zero() { counted.insert(at, Line { food: water, nanograms: left }) }
  counted
}
