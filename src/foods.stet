// Ingredients, and the recipes that are made of them, with exact weights.
//
// A dish may use 60 g from a 1,130 g batch of sauce, so its ingredients' weights are fractions, and
// rounding them would make or break ties. So each food is counted in *lots*. An ingredient's lot
// weighs one unit, and a recipe's lot is made of a whole number of lots of each of its parts.
import big { Nat }
import ./allergens { AllergenId }

// A food's position in its Pantry.
pub type FoodId = Size

pub data Portion { food: FoodId, lots: Nat }

// One line of a recipe, as the chef wrote it.
pub data Line { food: FoodId, nanograms: Nat }

pub data Food {
  name: Text,
  allergens: Set<AllergenId>,
  // All the names that an ingredient's allergens were worked out from.
  names: List<Text> = [],
  // What one lot is made of. An ingredient has no parts.
  parts: List<Portion> = [],
  lot_weight: Nat = Nat.from_u64(1),
  // What a recipe's lines add up to.
  batch_nanograms: Nat = Nat.zero(),
}

pub fn Food.is_recipe(self) -> Bool { not @parts.is_empty() }

pub type Pantry { pub readonly foods: List<Food> = [] }
  // A recipe comes after its parts, so none contains itself.
  claim every id, food in @foods {
    every part in food.parts { part.food < id }
  }
  // There's some of everything that a recipe lists.
  claim every food in @foods {
    food.lot_weight.value() > 0 and every part in food.parts { part.lots.value() > 0 }
  }
  // A recipe holds every allergen that its parts do.
  claim every food in @foods {
    every part in food.parts { food.allergens.has_all(@foods[part.food].allergens) }
  }

pub fn Pantry.new() -> Pantry { Pantry {} }

pub fn Pantry.add_ingredient(
  edit self,
  names: [Text],
  allergens: Set<AllergenId> = Set(),
) -> FoodId {
  @foods.push(Food { name: names[0], allergens, names })
  @foods.size - 1
}

pub fn Pantry.add_recipe(edit self, name: Str, lines: [Line]) -> FoodId {
  require not lines.is_empty(), lines.all(line => line.food < @foods.size)
  require lines.all(line => not line.nanograms.is_zero())

  // Each line has the same share of a lot as it has of the batch that the chef wrote down.
  claim result == (old @foods).size and @foods[..result] == old @foods
  claim @foods[result].batch_nanograms.value() == lines.sum(line => line.nanograms.value())
  claim @foods[result].parts.size == lines.size
  claim every at, part in @foods[result].parts {
    part.food == lines[at].food
      and @exact_weight(part) * @foods[result].batch_nanograms.value()
        == lines[at].nanograms.value() * @foods[result].lot_weight.value()
  }

  var scale = Nat.from_u64(1), batch_nanograms = Nat.zero()
  for at, line in lines {
    invariant batch_nanograms.value() == lines[..at].sum(done => done.nanograms.value())
    invariant scale.value() > 0 and (at == 0 or batch_nanograms.value() > 0)

    scale = least_common_multiple(scale, @foods[line.food].lot_weight)
    batch_nanograms = batch_nanograms.add(line.nanograms)
  }

  var parts = List<Portion>(), allergens = Set<AllergenId>()
  for at, line in lines {
    invariant parts.size == at
    invariant every part in parts { part.lots.value() > 0 }
    invariant every part in parts { allergens.has_all(@foods[part.food].allergens) }
    invariant every done, part in parts {
      part.food == lines[done].food
        and @exact_weight(part) == lines[done].nanograms.value() * scale.value()
    }

    lots = exact_quotient(line.nanograms.mul(scale), @foods[line.food].lot_weight)
    parts.push(Portion { food: line.food, lots })
    allergens.add_all(@foods[line.food].allergens)
  }

  lot_weight = batch_nanograms.mul(scale)
  @foods.push(Food { name, allergens, parts, lot_weight, batch_nanograms })
  @foods.size - 1
}

// Weights can be compared only among portions that come from the same dish.
pub fn Pantry.weight(self, portion: Portion) -> Nat {
  claim result.value() == @exact_weight(portion)

  portion.lots.mul(@foods[portion.food].lot_weight)
}

pub spec fn Pantry.exact_weight(self, portion: Portion) -> Int {
  food = @foods.get(portion.food) else return 0
  portion.lots.value() * food.lot_weight.value()
}

// Ties stay in the order that they're given.
pub fn Pantry.heaviest_first(self, take portions: List<Portion>) -> List<Portion> {
  claim is_permutation(result, old portions)

  portions.sort_with((a, b) => @weight(a).compare(@weight(b)) > 0)
  portions
}

pub fn whole_dish(dish: FoodId) -> Portion { Portion { food: dish, lots: Nat.from_u64(1) } }

fn least_common_multiple(a: Nat, b: Nat) -> Nat { a.mul(exact_quotient(b, a.gcd(b))) }

fn exact_quotient(multiple: Nat, divisor: Nat) -> Nat {
  claim result.value() * divisor.value() == multiple.value()

  division = multiple.div_rem(divisor) else panic("a lot weighs something")
  if not division.remainder.is_zero() { panic("a multiple leaves no remainder") }
  division.quotient
}
