// Ingredients, and the recipes that are made of them, with exact weights.
//
// A dish may use 60 g from a 1,130 g batch of sauce, so its ingredients' weights are fractions, and
// rounding them would make or break ties. So each food is counted in *lots*. An ingredient's lot
// weighs one unit, and a recipe's lot is made of a whole number of lots of each of its parts. Those
// may weigh more than it does, once it's cooked.
import big { Nat }
import ./allergens { AllergenId }
import ./cooking
import ./words

// A food's position in its Pantry.
pub type FoodId = Size

pub data Portion { food: FoodId, lots: Nat }

// One line of a recipe, as the chef wrote it.
pub data Line { food: FoodId, nanograms: Nat, is_strained: Bool = false }

pub data Food {
  name: Text,
  allergens: Set<AllergenId>,
  // All the names that an ingredient's allergens were worked out from.
  names: List<Text> = [],
  is_water: Bool = false,
  // What went into a recipe.
  lines: List<Line> = [],
  // What one lot is made of. An ingredient has no parts.
  parts: List<Portion> = [],
  lot_weight: Nat = Nat.from_u64(1),
  // What a recipe makes.
  batch_nanograms: Nat = Nat.zero(),
}

pub fn Food.is_recipe(self) -> Bool { not @parts.is_empty() }

pub spec fn Food.can_boil_away(self) -> Bool { @is_water and @allergens.is_empty() }

pub fn Food.boils_away(self, food: FoodId) -> Bool {
  @lines.any(line => line.food == food) and not @parts.any(part => part.food == food)
}

pub type Pantry { pub readonly foods: List<Food> = [] }
  // Water is never a recipe.
  claim every food in @foods {
    if food.is_water { food.lines.is_empty() and food.parts.is_empty() }
  }
  // A recipe comes after its parts, so none contains itself.
  claim every id, food in @foods {
    every part in food.parts { part.food < id }
  }
  // There's some of everything that a recipe lists.
  claim every food in @foods {
    food.lot_weight.value() > 0 and every part in food.parts { part.lots.value() > 0 }
  }
  // A recipe holds every allergen that its parts do.
  claim every food in @foods {
    every part in food.parts { food.allergens.has_all(@foods[part.food].allergens) }
  }
  // All that went into a recipe is one of its parts, but for water that holds no allergen.
  claim every id, food in @foods {
    every line in food.lines {
      line.food < id
        and (food.parts.any(part => part.food == line.food) or @foods[line.food].can_boil_away())
    }
  }

pub fn Pantry.new() -> Pantry { Pantry {} }

pub fn Pantry.add_ingredient(
  edit self,
  names: [Text],
  allergens: Set<AllergenId> = Set(),
) -> FoodId {
  is_water = names.any(name => words.key(name) == "water")
  @foods.push(Food { name: names[0], allergens, names, is_water })
  @foods.size - 1
}

pub fn Pantry.add_recipe(edit self, name: Str, lines: [Line], makes: Nat) -> FoodId {
  require lines.all(line => line.food < @foods.size and not line.nanograms.is_zero())
  require lines.all(line => not (line.is_strained and @foods[line.food].is_water))
  require not lines.is_empty(),
    not makes.is_zero(),
    makes.compare(cooking.uncooked_weight(lines)) <= 0

  claim result == (old @foods).size and identical(@foods[..result], old @foods)
  claim @foods[result].is_recipe()
  claim @foods[result].batch_nanograms == makes and @foods[result].lines == lines

  // Each line, as it counts, has the same share of a lot as it has of what the recipe makes.
  claim @foods[result].parts.size == (old self).cooked(lines, makes).size
  claim every at, line in (old self).cooked(lines, makes) {
    @foods[result].parts[at].food == line.food
      and @exact_weight(@foods[result].parts[at]) * makes.value()
        == line.nanograms.value() * @foods[result].lot_weight.value()
  }

  counted = @cooked(lines, makes)
  var scale = Nat.from_u64(1)
  for line in counted {
    invariant scale.value() > 0

    scale = least_common_multiple(scale, @foods[line.food].lot_weight)
  }

  var parts = List<Portion>(), allergens = Set<AllergenId>()
  for at, line in counted {
    invariant parts.size == at
    invariant every part in parts { part.lots.value() > 0 }
    invariant every part in parts { allergens.has_all(@foods[part.food].allergens) }
    invariant every done, part in parts {
      part.food == counted[done].food
        and @exact_weight(part) == counted[done].nanograms.value() * scale.value()
    }

    lots = exact_quotient(line.nanograms.mul(scale), @foods[line.food].lot_weight)
    parts.push(Portion { food: line.food, lots })
    allergens.add_all(@foods[line.food].allergens)
  }

  lot_weight = makes.mul(scale)
  @foods.push(Food { name, allergens, lines, parts, lot_weight, batch_nanograms: makes })
  @foods.size - 1
}

// Returns a recipe's lines as they count.
fn Pantry.cooked(self, lines: [Line], makes: Nat) -> List<Line> {
  require lines.all(line => line.food < @foods.size and not line.nanograms.is_zero())
  proved require makes.value() <= cooking.unstrained(lines)

  // Nothing counts for more than went in, and only water for less.
  claim every id, food in @foods {
    cooking.weight_of(result, id) == cooking.weight_of(lines, id)
      or (food.is_water and cooking.weight_of(result, id) < cooking.weight_of(lines, id))
  }

  claim if not lines.is_empty() and makes.value() > 0 { not result.is_empty() }
  claim every line in result { line.food < @foods.size and line.nanograms.value() > 0 }
  claim every line in lines {
    result.any(kept => kept.food == line.food) or @foods[line.food].can_boil_away()
  }

  water = lines.first_where(line => @foods[line.food].is_water)?.food else return lines
  cooking.boil(lines, makes, water, holds_allergen: not @foods[water].allergens.is_empty())
}

// Weights can be compared only among portions that come from the same dish.
pub fn Pantry.weight(self, portion: Portion) -> Nat {
  claim result.value() == @exact_weight(portion)

  portion.lots.mul(@foods[portion.food].lot_weight)
}

pub spec fn Pantry.exact_weight(self, portion: Portion) -> Int {
  food = @foods.get(portion.food) else return 0
  portion.lots.value() * food.lot_weight.value()
}

// Ties stay in the order that they're given.
pub fn Pantry.heaviest_first(self, take portions: List<Portion>) -> List<Portion> {
  claim is_permutation(result, old portions)

  portions.sort_with((a, b) => @weight(a).compare(@weight(b)) > 0)
  portions
}

pub fn whole_dish(dish: FoodId) -> Portion { Portion { food: dish, lots: Nat.from_u64(1) } }

fn least_common_multiple(a: Nat, b: Nat) -> Nat { a.mul(exact_quotient(b, a.gcd(b))) }

fn exact_quotient(multiple: Nat, divisor: Nat) -> Nat {
  claim result.value() * divisor.value() == multiple.value()

  division = multiple.div_rem(divisor) else panic("a lot weighs something")
  if not division.remainder.is_zero() { panic("a multiple leaves no remainder") }
  division.quotient
}
