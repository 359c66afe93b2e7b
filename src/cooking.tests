import ./book { Book }
import ./export
import ./helpers { can_complete, food_named, label_for }
import ./label { Label }
import ./samples { soup }
import ./weights

// Returns the weights that the recipe panel shows for a statement.
fn weighed(recipes: Str, text: Str = "") -> Text {
  label = label_for(recipes, text)
  dish = label.book.pantry.foods[label.dish]
  label.report.rows
    .filter_map(row => {
      "{weights.grams(dish.batch_nanograms, try row.weight, dish.lot_weight)} {label.book.name(row.food)}"
    })
    .join(", ")
}

test "water counts as what the soup makes, less everything else" {
  recipes = soup("makes 1.4 kg")
  expect weighed(recipes) == "600 g carrots, 480 g water, 300 g onions, 20 g butter"
  expect not can_complete(recipes, "water, carrots, onions, butter (milk)")

  var label = label_for(recipes, "carrots 43%, water, onions, butter (milk)")
  expect label.mark_complete()
  expect export.plain_text(label) == "carrots 43%, water, onions, butter (MILK)\n"
}

test "what's left of the water can tie, but only exactly" {
  (first, second) =
    ("carrots, water, onions, butter (milk)", "carrots, onions, water, butter (milk)")
  expect can_complete(soup("makes 1220 g"), each(first, second))
  expect not can_complete(soup("makes 1219999.999999 mg"), first)
  expect not can_complete(soup("makes 1220000.000001 mg"), second)
}

test "water that has boiled away isn't listed, and the rest counts as it went in" {
  (makes, text) = each(
    ("makes 920 g", "carrots 65%, onions, butter (milk)"),
    ("makes 800 g", "carrots 75%, onions, butter (milk)"),
  )
  expect can_complete(soup(makes), text) and not can_complete(soup(makes), "{text}, water")
  expect weighed(soup(makes)) == "600 g carrots, 300 g onions, 20 g butter"
}

expect can_complete(soup(each("", "Makes 1920 g")), "water, carrots 31%, onions, butter (milk)")

test "\"makes\" may be anywhere among the lines, and the water may be on several" {
  var lines: List<Text> = ["5 g Water", "4 g rice", "3 g aqua"]
  lines.insert(each(0..=3), "MAKES 10g")
  expect weighed("[A]\n{lines.join("\n")}\n[Other names]\naqua: water") == "6 g aqua, 4 g rice"
}

test "only what has water as a whole name boils away" {
  name = each("rose water", "water chestnuts", "fresh water")
  expect weighed("[A]\n5 g {name}\n4 g rice\nmakes 6 g\n[Describing words]\nfresh")
    == "5 g {name}, 4 g rice"
}

test "a sauce is weighed as it's made at any depth, and loses no more water in the dish" {
  recipes = "[A]\n300 g @b\n100 g water\nmakes 200 g\n[B]\n900 g water\n500 g @c\nmakes 1 kg\n"
    + "[C]\n400 g plums\n100 g water\nmakes 200 g"
  expect weighed(recipes, "b (water, c (plums))") == "300 g B, 150 g water, 150 g C, 300 g plums"
  expect weighed(recipes, "plums, water") == "300 g plums, 150 g water"
}

test "water that holds an allergen stays on the label, however far it's boiled" {
  recipes = "[A]\n9 g water\n5 g oats\n1 mg salt\nmakes 4 g\n[Allergens]\nsulphites: water"
  expect weighed(recipes) == "5 g oats, 0.001 g salt, <0.001 g water"
  expect can_complete(recipes, "oats, salt, water (sulphites)")
  expect not can_complete(recipes, each("oats, salt", "oats, salt, water"))
}

test "a share above 100 is exported as it was typed" {
  var label = label_for(samples.ketchup("1480 g"), "tomatoes (148g per 100g), sugar 20%")
  expect label.mark_complete()
  expect export.plain_text(label) == "tomatoes (148g per 100g), sugar 20%\n"
}

test "what's strained out is listed by the weight that went in, with its allergens" {
  text = "stock (water, bones, celery), rice"
  expect can_complete(samples.risotto, text)
  expect weighed(samples.risotto, text)
    == "1000 g stock, 1000 g water, 750 g bones, 50 g celery, 800 g rice"
  expect weighed(samples.risotto.replace("makes 4 kg", ""), text)
    == "1000 g stock, 1000 g water, 375 g bones, 25 g celery, 800 g rice"

  var label = label_for(samples.risotto, "stock (water, bones), rice")
  expect not label.mark_complete() and label.missing_allergens() == [1]
}

test "a sauce can be strained out, and \"(strained out)\" may be in capitals" {
  recipes = "[A]\n10 g water\n4 g @b(Strained OUT)\nmakes 8 g\n[B]\n3 g thyme\n1 g water"
  expect weighed(recipes, "water, thyme") == "9 g water, 3 g thyme"
  expect can_complete(recipes, "water (100 g per 100 g), b 50% (thyme 75%, water)")
}

test "the sample file has a cooked dish with a strained stock" {
  book = Frozen.of(Book.read(samples.recipes))
  text = "Carrots 46%, chicken stock (water, chicken bones, celery, bay leaves), onions, water, butter (milk)"
  var label = Label.new(book, food_named(book, "carrot soup"), text)
  expect label.mark_complete()
}
