// Generated recipes, and a plain model of what makes a statement right for them. The model works
// from the top down in whole numbers, and calls none of the program's code.
import ./wording { Written }

// The last four are recipes, each made of earlier foods, and the last of all is the dish.
pub const names: List<Text> = ["salt", "oil", "egg", "tahini", "stock", "Paste", "sauce", "dish"]
pub const ingredient_count = 4
pub const egg = 2
pub const tahini = 3
pub const sauces: List<Int> = [4, 5, 6]
pub const dish = 7

// A batch weighs at most 12, so this can be divided by four batches' weights in turn.
pub const dish_weight = 27_720 * 27_720 * 27_720 * 27_720

// Small weights make ties common.
type Grams = Int where 1 <= it <= 3
type Lines = List<(u8, Grams)> where 1 <= it.size <= 4
pub type Kitchen { recipes: [Lines; 4] }

const name_lists = """
  [Allergens]
  egg
  sesame: tahini
  tree nuts: tahini
  [Other names]
  salt: sea salt, Maldon
  oil: Évora oil, rapeseed
  egg: egg yolks, hen's egg
  tahini: sesame cream
  stock: sweet and sour stock
  sauce: egg sauce
  dish: egg and more, Évora pot, egg-free dish, eggless dish, dish with no tree nuts
  [Describing words]
  organic, our own, British, washed and dried

  """

pub fn is_recipe(food: Int) -> Bool { food >= ingredient_count }

fn Kitchen.lines(self, recipe: Int) -> List<(Int, Int)> {
  @recipes[recipe - ingredient_count].map(
    ((choice, grams)) => (recipe - 1 - choice % recipe, Int(grams))
  )
}

pub fn Kitchen.file(self) -> Text {
  var text = copy name_lists
  for recipe in reverse ingredient_count..names.size {
    text.add("[{names[recipe]}]\n")
    for (food, grams) in @lines(recipe) {
      text.add("{grams} g {if is_recipe(food) { "@" } else { "" }}{names[food]}\n")
    }
  }

  text
}

// Returns the weight of each food in some of a recipe.
pub fn Kitchen.pour(self, recipe: Int, weight: Int, flattened: [Int]) -> Map<Int, Int> {
  var shares = Map<Int, Int>()
  batch = @lines(recipe).sum(((_, grams)) => grams)
  for (food, grams) in @lines(recipe) {
    share = weight / batch * grams
    if flattened.has(food) {
      for part, amount in @pour(food, share, flattened) { shares.get_or_insert(part, 0) += amount }
    } else {
      shares.get_or_insert(food, 0) += share
    }
  }

  shares
}

pub fn Kitchen.holds(self, food: Int, ingredient: Int) -> Bool {
  if is_recipe(food) {
    @pour(food, dish_weight, sauces).has(ingredient)
  } else {
    food == ingredient
  }
}

// What a heading says of the jar.
pub type Saying = its_name | lacks(Int) | something_else

pub const headings: List<(Text, Saying)> = [
  ("", :its_name),
  (" ", :its_name),
  ("Ingredients: ", :its_name),
  ("INGREDIENT :", :its_name),
  ("Dishes: ", :its_name),
  ("Dish ingredients: ", :its_name),
  ("<Egg & more>:\n", :its_name),
  ("Our own evora pot - ingredients: ", :its_name),
  ("Egg-free dish: ", :lacks(egg)),
  ("Eggless dish ingredients: ", :lacks(egg)),
  ("Dish with no tree nuts: ", :lacks(tahini)),
  (": ", :something_else),
  ("Egg-free: ", :something_else),
  ("Sauce: ", :something_else),
  ("Salt ingredients: ", :something_else),
  ("Organic ingredients: ", :something_else),
  ("Ingredients dish: ", :something_else),
  ("Dish ingredients ingredients: ", :something_else),
  ("Dish 0%: ", :something_else),
  ("No nuts. Ingredients: ", :something_else),
]

pub fn Kitchen.allows(self, heading: Str) -> Bool {
  (_, saying) = headings.first_where(known => known.0 == heading) else panic("it's one of those")
  match saying {
    :its_name => true
    :lacks(ingredient) => not @holds(dish, ingredient)
    :something_else => false
  }
}

// A list is right if it has exactly what's left once each sauce that it doesn't name is flattened.
pub fn Kitchen.is_right(self, recipe: Int, weight: Int, list: Written) -> Bool {
  named = list.entries.map(entry => entry.food else -1)
  shares = @pour(recipe, weight, sauces.filter(sauce => not named.has(sauce)))
  if named.sorted() != shares.keys().sorted() { return false }
  if not named.map(food => -shares[food]).is_sorted() { return false }

  for at, food in named {
    entry = list.entries[at]
    if entry.percent is some(typed) and typed != typed.of(shares[food], weight) { return false }
    has_right_brackets = if is_recipe(food) {
      @is_right(food, shares[food], entry.parts)
    } else {
      entry.parts.entries.is_empty() and (food != tahini or entry.notes != "")
    }

    if not has_right_brackets { return false }
  }

  true
}

// Returns the describing words that a right list gives each food, by its route through the recipes.
fn Kitchen.descriptions(self, recipe: Int, list: Written) -> Map<Text, Text> {
  var found = Map<Text, Text>()
  for (food, _) in @lines(recipe) {
    entry = list.entries.first_where(typed => typed.food == food)
    if entry is some(typed) { found[names[food]] = typed.description }
    if is_recipe(food) {
      for route, description in @descriptions(food, entry?.parts else list) {
        found["{names[food]}/{route}"] = description
      }
    }
  }

  found
}

// Whatever the new list names has to have the describing words that it had in the old one.
pub fn Kitchen.keeps_descriptions(self, before: Written, after: Written) -> Bool {
  had = @descriptions(dish, before)
  @descriptions(dish, after).all((route, description) => description == (had.get(route) else ""))
}
