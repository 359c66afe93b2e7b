// Generated recipes, and a plain model of what makes a statement right for them. The model works
// from the top down in whole numbers, and calls none of the program's code.
import ./wording { Entry, Written }

// The last four are recipes, each made of earlier foods, and the last of all is the dish.
pub const names: List<Text> = [
  "salt", "oil", "egg", "tahini", "water", "stock", "Paste", "sauce", "dish",
]

pub const ingredient_count = 5
const salt = 0
pub const egg = 2
pub const tahini = 3
pub const water = 4
pub const sauces: List<Int> = [5, 6, 7]
pub const dish = 8

// Small weights make ties common.
type Grams = Int where 1 <= it <= 3
type Pot = plain | cooked(loss: u8)
type Lines = List<(u8, Grams, Bool)> where 1 <= it.size <= 4

// This much more salt in the dish brings its sauces to around 2%.
pub type Bulk = Int where 40 <= it <= 200

// A line's Bool asks for it to be strained out, which only happens if `strains` is true.
pub type Kitchen { recipes: [Lines; 4], pots: [Pot; 4], strains: Bool, bulk: Bulk? }

pub data Added { food: Int, grams: Int, is_strained: Bool = false }

const name_lists = """
  [Allergens]
  egg
  sesame: tahini
  tree nuts: tahini
  [Other names]
  salt: sea salt, Maldon
  oil: Évora oil, rapeseed
  egg: egg yolks, hen's egg
  tahini: sesame cream
  water: aqua
  stock: sweet and sour stock
  sauce: egg sauce
  dish: egg and more, Évora pot, egg-free dish, eggless dish, dish with no tree nuts
  [Describing words]
  organic, our own, British, washed and dried

  """

pub fn is_recipe(food: Int) -> Bool { food >= ingredient_count }

pub fn is_alone(entry: Entry) -> Bool {
  entry.food is some(food) and is_recipe(food) and entry.parts.entries.is_empty()
}

// Returns what goes into a recipe. Water can't be strained out, and something has to stay.
pub fn Kitchen.added(self, recipe: Int) -> List<Added> {
  var lines = @recipes[recipe - ingredient_count].map(((choice, grams, is_strained)) => {
    // Water is chosen more often than any other ingredient.
    food = if choice % 4 == 3 { water } else { recipe - 1 - choice / 4 % recipe }
    Added { food, grams, is_strained: @strains and is_strained and food != water }
  })

  if lines.all(line => line.is_strained) { lines[0].is_strained = false }
  if recipe == dish and @bulk is some(grams) { lines.push(Added { food: salt, grams }) }
  lines
}

// Returns these recipes with sauces that are around 2% of the dish, and that come by several
// routes.
pub fn Kitchen.with_small_sauces(self, bulk: Bulk) -> Kitchen {
  var changed = Kitchen { ..self, bulk }

  // The choices 0 and 4 are the two foods that come just before a recipe.
  for edit lines in changed.recipes[1..] { lines[0].0 = 0 }
  for edit lines in changed.recipes[2..] {
    if lines.size > 1 { lines[1].0 = 4 }
  }

  changed
}

pub fn Kitchen.makes(self, recipe: Int) -> Int {
  most = @added(recipe).filter(line => not line.is_strained).sum(line => line.grams)
  if @pots[recipe - ingredient_count] is :cooked(loss) { most - loss % most } else { most }
}

// This can be divided by what each recipe makes, in turn.
pub fn Kitchen.dish_weight(self) -> Int {
  var product = 1
  for recipe in ingredient_count..names.size { product *= @makes(recipe) }
  product
}

// Returns a recipe's lines as they count.
fn Kitchen.lines(self, recipe: Int) -> List<Added> {
  others = @added(recipe).filter(line => line.food != water)
  left = @makes(recipe) - others.filter(line => not line.is_strained).sum(line => line.grams)
  if left > 0 { others + [Added { food: water, grams: left }] } else { others }
}

pub fn Kitchen.file(self) -> Text {
  var text = copy name_lists
  for recipe in reverse ingredient_count..names.size {
    var lines = @added(recipe).map(line => {
      (mark, note) = (
        if is_recipe(line.food) { "@" } else { "" },
        if line.is_strained { " (strained out)" } else { "" },
      )
      "{line.grams} g {mark}{names[line.food]}{note}"
    })

    if @pots[recipe - ingredient_count] is :cooked(loss) {
      lines.insert(loss % (lines.size + 1), "makes {@makes(recipe)} g")
    }

    text.add("[{names[recipe]}]\n{lines.join("\n")}\n")
  }

  text
}

// Returns the weight of each food in some of a recipe.
pub fn Kitchen.pour(
  self,
  recipe: Int,
  weight: Int,
  flattened: [Int],
  counts_strained: Bool = true,
) -> Map<Int, Int> {
  var shares = Map<Int, Int>()
  for line in @lines(recipe) {
    food = line.food
    share = if counts_strained or not line.is_strained {
      weight / @makes(recipe) * line.grams
    } else {
      0
    }

    if flattened.has(food) {
      for part, amount in @pour(food, share, flattened, counts_strained) {
        shares.get_or_insert(part, 0) += amount
      }
    } else {
      shares.get_or_insert(food, 0) += share
    }
  }

  shares
}

pub fn Kitchen.holds(self, food: Int, ingredient: Int) -> Bool {
  if is_recipe(food) {
    @pour(food, @dish_weight(), sauces).has(ingredient)
  } else {
    food == ingredient
  }
}

// Flattening every sauce that could contain this one brings all of it into the main list.
fn Kitchen.share(self, sauce: Int) -> Int {
  @pour(dish, @dish_weight(), sauces.filter(other => other > sauce)).get(sauce) else 0
}

pub fn Kitchen.is_small(self, sauce: Int) -> Bool { 0 < @share(sauce) * 100 < @dish_weight() * 2 }

// It's small, holds no allergen, and has no sauce in it that isn't small.
pub fn Kitchen.may_go_alone(self, sauce: Int) -> Bool {
  within = sauces.filter(inner => {
    @pour(sauce, @dish_weight(), sauces.filter(other => other > inner)).has(inner)
  })

  @is_small(sauce)
    and not @holds(sauce, egg)
    and not @holds(sauce, tahini)
    and within.all(inner => @is_small(inner))
}

// What a heading says of the jar.
pub type Saying = its_name | lacks(Int) | something_else

pub const headings: List<(Text, Saying)> = [
  ("", :its_name),
  (" ", :its_name),
  ("Ingredients: ", :its_name),
  ("INGREDIENT :", :its_name),
  ("Dishes: ", :its_name),
  ("Dish ingredients: ", :its_name),
  ("<Egg & more>:\n", :its_name),
  ("Our own evora pot - ingredients: ", :its_name),
  ("Egg-free dish: ", :lacks(egg)),
  ("Eggless dish ingredients: ", :lacks(egg)),
  ("Dish with no tree nuts: ", :lacks(tahini)),
  (": ", :something_else),
  ("Egg-free: ", :something_else),
  ("Sauce: ", :something_else),
  ("Salt ingredients: ", :something_else),
  ("Organic ingredients: ", :something_else),
  ("Ingredients dish: ", :something_else),
  ("Dish ingredients ingredients: ", :something_else),
  ("Dish 0%: ", :something_else),
  ("No nuts. Ingredients: ", :something_else),
]

pub fn Kitchen.allows(self, heading: Str) -> Bool {
  (_, saying) = headings.first_where(known => known.0 == heading) else panic("it's one of those")
  match saying {
    :its_name => true
    :lacks(ingredient) => not @holds(dish, ingredient)
    :something_else => false
  }
}

// A list is right if it has exactly what's left once each sauce that it doesn't name is flattened.
pub fn Kitchen.is_right(self, recipe: Int, weight: Int, list: Written) -> Bool {
  named = list.entries.map(entry => entry.food else -1)
  shares = @pour(recipe, weight, sauces.filter(sauce => not named.has(sauce)))
  if named.sorted() != shares.keys().sorted() { return false }
  if not named.map(food => -shares[food]).is_sorted() { return false }

  for at, food in named {
    entry = list.entries[at]
    if entry.percent is some(typed) and typed != typed.of(shares[food], weight, shares.size) {
      return false
    }

    has_right_brackets = if is_alone(entry) {
      @may_go_alone(food)
    } else if is_recipe(food) {
      @is_right(food, shares[food], entry.parts)
    } else {
      entry.parts.entries.is_empty() and (food != tahini or entry.notes != "")
    }

    if not has_right_brackets { return false }
  }

  true
}

// Returns the describing words that a right list gives each food, by its route through the recipes.
fn Kitchen.descriptions(self, recipe: Int, list: Written) -> Map<Text, Text> {
  var found = Map<Text, Text>()
  for food in @lines(recipe).map(line => line.food) {
    entry = list.entries.first_where(typed => typed.food == food)
    if entry is some(typed) { found[names[food]] = typed.description }
    if is_recipe(food) {
      for route, description in @descriptions(food, entry?.parts else list) {
        found["{names[food]}/{route}"] = description
      }
    }
  }

  found
}

// Whatever the new list names has to have the describing words that it had in the old one.
pub fn Kitchen.keeps_descriptions(self, before: Written, after: Written) -> Bool {
  had = @descriptions(dish, before)
  @descriptions(dish, after).all((route, description) => description == (had.get(route) else ""))
}
