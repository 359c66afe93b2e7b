// Recipes and statements that several modules' tests use.

pub const recipes: Str = embed "../examples/recipes.txt"

// A correct statement for the first of those recipes, with three levels of sauces.
pub const caesar = "Ingredients: Chicken, romaine lettuce, Caesar dressing (mayo [rapeseed oil, "
  + "free-range egg yolks, lemon juice, Dijon mustard, salt], parmesan [milk], lemon juice, "
  + "Worcestershire sauce [cider vinegar, molasses, anchovies (fish), tamarind, salt], salt), "
  + "parmesan (milk), sea salt and pepper."

// There are 5 g of salt in all, which outweighs the herbs only if both sauces are flattened.
pub const salad = """
  [Salad]
  100 g leaves
  20 g @dressing
  10 g @brine
  4.5 g herbs
  1 g salt
  1 g pepper
  [Dressing]
  17 g oil
  3 g salt
  [Brine]
  9 g water
  1 g salt
  """

const allergens = "[Allergens]\nmilk: butter\ncelery\n"

// What's given goes on line 6.
pub fn soup(makes: Str) -> Text {
  "[soup]\n1000 g water\n600 g carrots\n300 g onions\n20 g butter\n{makes}\n{allergens}"
}

const stock = "[stock]\n8 kg water\n3 kg bones (strained out)\n200 g celery (strained out)\nmakes 4 kg\n{allergens}"
pub const risotto = "[risotto]\n1 kg @stock\n800 g rice\n{stock}"
pub const stew = "[stew]\n1200 g beef\n1 kg @stock\n500 g water\nmakes 2 kg\n{stock}"

pub fn ketchup(tomatoes: Str) -> Text {
  "[ketchup]\n{tomatoes} tomatoes\n200 g sugar\nmakes 1 kg\n{allergens}"
}

const passata = "[passata]\n2 kg tomatoes\n100 g water\n20 g salt\nmakes 1 kg\n{allergens}"
pub const baked_beans = "[baked beans]\n500 g beans\n300 g @passata\n200 g water\n{passata}"
pub const relish = "[relish]\n600 g @passata\n300 g tomatoes\nmakes 800 g\n{passata}"

pub const dressings = """
  [chilli oil]
  90 g rapeseed oil
  10 g chillies
  [dressing]
  80 g vinegar
  20 g @chilli oil
  [Allergens]
  milk: butter

  """

pub fn chilli_beans(beans: Str = "600 g", oil: Str = "15 g", makes: Str = "") -> Text {
  "[bean pot]\n{beans} beans\n350 g tomatoes\n35 g butter\n{oil} @chilli oil\n{makes}\n{dressings}"
}

// The dressing brings another 10 g of chilli oil.
pub fn lentils(weight: Str = "950 g", oil: Str = "") -> Text {
  own_oil = if oil.is_empty() { "" } else { "{oil} @chilli oil\n" }
  "[salad]\n{weight} lentils\n50 g @dressing\n{own_oil}{dressings}"
}

// The salt is 4.5% of the dressing, and 1.26% of the jar.
pub const dressed_lentils =
  "[Salad]\n720 g lentils\n280 g @dressing\n[dressing]\n955 g vinegar\n45 g salt"

pub const four_allergens = """
  [Allergens]
  milk: butter, cream, not coconut milk
  nuts: cashews, almonds
  mustard
  soya

  """

pub const korma = "[Korma]\n950 g beans\n35 g almonds\n15 g @korma paste\n[korma paste]\n90 g oil\n"
  + "10 g cashews\n{four_allergens}"
