import ./export
import ./helpers { label_for, to_fix }
import ./samples { chilli_beans, lentils }

const pot = "beans, tomatoes, butter (milk), chilli oil"
const list_the_oil = "List what's in “chilli oil” in brackets, or flatten it."

test "a sauce that's under 2% may be named alone" {
  ending = each("", " 1.5%", " (rapeseed oil, chillies)")
  var label = label_for(chilli_beans(), pot + ending)
  expect label.mark_complete()
  expect export.plain_text(label) == "beans, tomatoes, butter (MILK), chilli oil{ending}\n"
}

test "a small sauce's name, order, percentage and any list are all checked" {
  (text, advice) = each(
    ("{pot} (rapeseed oil)", "Add chillies to the list for chilli oil."),
    ("{pot} 1%", "Change 1% to 2% for chilli oil."),
    ("beans, tomatoes, chilli oil, butter (milk)", "Move “chilli oil” to just after butter."),
    ("beans, tomatoes, butter (milk)", "Add chilli oil to the list for bean pot."),
    ("beans, tomatoes, butter (milk), rapeseed oil", "Add chillies to the list for bean pot."),
  )
  expect to_fix(chilli_beans(), text) == [advice]
}

expect to_fix(chilli_beans("595 g", "20 g"), pot) == [list_the_oil]
expect to_fix(chilli_beans("595.001 g", "19.999 g"), pot) == []
expect to_fix(chilli_beans(makes: "makes 750 g"), pot) == [list_the_oil]
expect to_fix(chilli_beans(makes: "makes 751 g"), pot) == []

test "a sauce inside another goes by its share of the jar" {
  expect to_fix(lentils(), "lentils, dressing (vinegar, chilli oil)") == []
  expect to_fix(lentils(), "lentils, dressing")
    == ["List what's in “dressing” in brackets, or flatten it."]
}

test "a sauce that comes to 2% needs its list wherever it's named" {
  (inner, outer) = (each("", " (rapeseed oil, chillies)"), each("", " (rapeseed oil, chillies)"))
  text = "lentils, dressing (vinegar, chilli oil{inner}), chilli oil{outer}"
  expect to_fix(lentils("938 g", "12 g"), text)
    == List<Text>.filled([inner, outer].count(list => list.is_empty()), list_the_oil)
  expect to_fix(lentils("945 g", "5 g"), text) == []
}

const pesto = """
  [pesto]
  9 g basil
  1 g @paste
  [paste]
  1 g butter
  [glaze]
  1 g butter
  [Allergens]
  milk: butter
  [Other names]
  pesto: milk pesto, milk-free pesto
  glaze: milk glaze
  """

const list_the_pesto = "List what's in “pesto” in brackets, or flatten it, since it holds milk."

test "a small sauce needs its list if it holds an allergen, however deep that is" {
  recipes = "[A]\n99 g rice\n1 g @pesto\n{pesto}"
  expect to_fix(recipes, "rice, pesto") == [list_the_pesto]
  expect to_fix(recipes, "rice, pesto (basil, paste)") == [list_the_pesto.replace("pesto", "paste")]
  expect to_fix(recipes, "rice, pesto (basil, paste (butter (milk)))") == []
}

test "a small sauce needs its list even if an ingredient elsewhere names its allergen" {
  expect to_fix("[A]\n99 g butter\n1 g @pesto\n{pesto}", "butter (milk), pesto") == [list_the_pesto]

  recipes = "[A]\n98 g rice\n1 g @pesto\n1 g @glaze\n{pesto}"
  expect to_fix(recipes, "rice, pesto, glaze (butter (milk))") == [list_the_pesto]
  expect to_fix(recipes, "rice, pesto, {each("glaze", "milk glaze")}").size == 2
}

test "a small sauce that holds an allergen needs its list, whatever it's called" {
  name = each("milk pesto", "milk-free pesto")
  expect to_fix("[A]\n99 g rice\n1 g @pesto\n{pesto}", "rice, {name}")
    == [list_the_pesto.replace("pesto", name)]
}

test "an allergen in an ingredient's brackets doesn't stand for the food of that name" {
  recipes =
    "[A]\n99 g ghee\n1 g @b\n[b]\n1 g milk\n[Allergens]\nmilk: ghee\nlactose: milk, not ghee"
  expect to_fix(recipes, "ghee (milk), b")
    == ["List what's in “b” in brackets, or flatten it, since it holds milk."]
}

fn hides_stock(sauce: Str) -> Text {
  "List what's in “{sauce}” in brackets, or flatten it, since it holds stock, which is 2% of the "
    + "jar or more."
}

const stock = "[stock]\n9 g water\n1 g bones"

test "a reduced sauce doesn't hide one that comes to 2%" {
  recipes = "[A]\n99 g rice\n1 g @jus\n[jus]\n1 g @glace\n[glace]\n2 g @stock\nmakes 1 g\n{stock}"
  expect to_fix(recipes, "rice, jus") == [hides_stock("jus")]
  expect to_fix(recipes, "rice, glace") == [hides_stock("glace")]
  expect to_fix(recipes, each("rice, stock (water, bones)", "rice, jus (water, bones)")) == []
  expect to_fix(recipes.replace("2 g @stock", "1.999 g @stock"), "rice, jus") == []
}

test "two small sauces don't hide one that comes to 2%, even if its parts are named elsewhere" {
  recipes = "[A]\n98 g rice\n1 g @b\n1 g @c\n[b]\n1 g @stock\n[c]\n1 g @stock\n{stock}"
  expect to_fix(recipes, "rice, b, c") == [hides_stock("b"), hides_stock("c")]
  parts = each("stock (water, bones)", "water, bones")
  expect to_fix(recipes, "rice, b, c ({parts})") == [hides_stock("b")]
  expect to_fix(recipes, "rice, b ({parts}), c ({parts})") == []
}

test "a small sauce's name doesn't declare its cream" {
  // Part of a word is enough to find an allergen, so coconut holds nuts unless she says otherwise.
  (exception, note) = each((", not coconut milk", ""), ("", " (nuts)"))
  recipes = "[Bowl]\n985 g rice\n15 g @coconut milk dressing\n[coconut milk dressing]\n"
    + "60 g coconut milk\n40 g cream\n"
    + samples.four_allergens.replace("almonds", "almonds{exception}")
  expect to_fix(recipes, "rice, coconut milk dressing")
    == [list_the_pesto.replace("pesto", "coconut milk dressing")]
  expect to_fix(recipes, "rice, coconut milk dressing (coconut milk{note}, cream (milk))") == []
}

expect to_fix(samples.korma, "beans, almonds (nuts), korma paste")
  == ["List what's in “korma paste” in brackets, or flatten it, since it holds nuts."]

test "a trace of a large sauce's parts elsewhere doesn't stand for them" {
  recipes = "[Stew]\n900 g beef\n80 g onions\n19 g @glaze\n0.5 g red wine\n0.5 g sugar\n"
    + "[glaze]\n1 kg @syrup\nmakes 100 g\n[syrup]\n900 g red wine\n100 g sugar"
  expect to_fix(recipes, "beef, onions, glaze, red wine, sugar")
    == [hides_stock("glaze").replace("stock", "syrup")]
  expect to_fix(recipes, "beef, onions, glaze (red wine, sugar), red wine, sugar") == []
}

test "a small sauce is given one reason to need its list: a large sauce, or else its first allergen" {
  (more, reason) = each(
    ("", "mustard."),
    ("1 kg @stock\nmakes 100 g\n[stock]\n1 kg bones\n", "stock, which is 2% of the jar or more."),
  )
  recipes = "[Stew]\n990 g beef\n10 g @glaze\n[glaze]\n90 g butter\n10 g mustard\n{more}"
    + "[Allergens]\nmustard\nmilk: butter"
  expect to_fix(recipes, "beef, glaze")
    == ["List what's in “glaze” in brackets, or flatten it, since it holds {reason}"]
}
