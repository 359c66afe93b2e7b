import ./samples

// Lists what's wrong with a statement for the first dish, each with the text that's marked.
fn problems(recipes: Str, text: Str) -> List<Text> {
  book = Book.read(recipes)
  check(book, book.dishes[0], text).findings.map(finding => {
    marked = finding.span.cut_from(text)
    match finding.problem {
      :punctuation(slip) => "{slip} {marked}"
      :bad_heading(:not_allowed) => "heading {marked}"
      :bad_heading(:denies(allergen)) => "{marked} denies {book.allergens[allergen].name}"
      :unknown_name => "unknown {marked}"
      :stray(_, recipe) => "stray {marked} in {book.name(recipe)}"
      :boiled_away(recipe) => "{marked} boils away in {book.name(recipe)}"
      :repeated(_) => "repeated {marked}"
      :omitted(food, recipe) => "omitted {book.name(food)} in {book.name(recipe)}"
      :no_sublist(_, _) => "bare {marked}"
      :belongs_before(_, other) => "{marked} before {book.name(other)}"
      :belongs_after(_, other) => "{marked} after {book.name(other)}"
      :wrong_percent(_, _, actual) => "{marked} should be {actual}"
      :needs_grams(_, actual) => "{marked} should be {actual} g"
      :unnamed_allergen(_, allergen) => "{marked} hides {book.allergens[allergen].name}"
      :false_note(_) => "false note {marked}"
    }
  })
}

fn salad(text: Str) -> List<Text> { problems(samples.salad, text) }

test "a statement may group or flatten each sauce, and put ties either way" {
  text = each(
    "leaves, dressing (oil, salt), brine (water, salt), herbs, salt, pepper",
    "leaves, dressing (oil, salt), brine (water, salt), herbs, pepper, salt",
    "leaves, oil, brine (water, salt), herbs, salt, pepper",
    "Ingredients: LEAVES; Oil; water; salt; herb & pepper.",
  )
  expect salad(text) == []
}

test "order goes by combined weight" {
  expect salad("leaves, oil, water, herbs, pepper, salt") == ["salt after water"]
  expect salad("pepper, leaves, oil, water, salt, herbs") == ["pepper after herbs"]
  expect salad("oil, water, salt, leaves, herbs, pepper") == ["leaves before oil"]
  expect salad("leaves, dressing (salt, oil), water, herbs, salt, pepper") == ["salt after oil"]
}

test "a sauce that's left out is one omission, until some of it is named" {
  expect salad("leaves, brine (water, salt), herbs, salt, pepper") == ["omitted Dressing in Salad"]
  expect salad("leaves, oil, water, herbs, pepper") == ["omitted salt in Salad"]
  expect salad("leaves, dressing (oil), water, herbs, salt, pepper") == ["omitted salt in Dressing"]
  expect salad("").size == 6
}

test "a sauce of things that the dish also has can be flattened" {
  expect problems("[A]\n5 g rice\n4 g salt\n3 g @b\n[B]\n1 g salt", "salt, rice") == []
}

test "names that don't belong are marked" {
  expect salad("leaves, oil, water, salt, herbs, salt, pepper") == ["repeated salt"]
  expect salad("leaves, oil, water, salt, herbs, pepper, love") == ["unknown love"]
  expect salad("leaves, dressing (oil, salt, herbs), water, salt, pepper")
    == ["stray herbs in Dressing", "omitted herbs in Salad"]
  expect salad("leaves, dressing, oil, water, herbs, salt, pepper")
    == ["bare dressing", "stray oil in Salad"]
  expect salad("leaves, oil, water, salt, herbs, pepper)") == ["unopened )"]
}

test "a tie between thirds is exact, and so is the smallest difference" {
  thirds = "1 g @b\n2 g @c\n[B]\n1 g salt\n2 g oil\n[C]\n1 g salt\n2 g oil"
  expect problems("[A]\n1 g rice\n{thirds}", each("oil, rice, salt", "oil, salt, rice")) == []
  expect problems("[A]\n1000.000001 mg rice\n{thirds}", "oil, salt, rice") == ["salt after rice"]
}

test "rows are heaviest first, with each sublist under its sauce" {
  book = Book.read(samples.salad)
  report = check(book, book.dishes[0], "dressing (oil), water, salt, leaves, herbs")
  expect report.rows.map(
    row => "{report.listings[row.listing].depth} {book.name(row.food)} {row.mark}"
  )
    == [
      "0 leaves misplaced",
      "0 Dressing correct",
      "1 oil correct",
      "1 salt omitted",
      "0 water correct",
      "0 herbs correct",
      "0 salt misplaced",
      "0 pepper omitted",
      "0 Brine flattened",
    ]
}

test "allergens are found wherever the statement names them" {
  book = Book.read(samples.recipes)
  report = check(book, book.dishes[0], samples.caesar)
  expect report.findings == []
  expect report.mentions.map(mention => mention.span.cut_from(samples.caesar))
    == ["egg", "mustard", "milk", "fish", "milk"]
}

test "each ingredient has to name its allergens, however deep it is" {
  expect problems(samples.recipes, samples.caesar.replace(" (fish)", ""))
    == ["anchovies hides fish"]
  expect problems(samples.recipes, samples.caesar.replace(" [milk]", "")) == ["parmesan hides milk"]
}

fn alone(ingredient: Str, text: Str) -> List<Text> {
  allergens = "[Allergens]\nmilk\ngluten: oats, shoyu\nsoya: shoyu\nsulphur and sulphites: wine"
  problems("[A]\n1 g {ingredient}\n{allergens}", text)
}

expect alone("shoyu", "shoyu (contains soya and gluten)") == []
expect alone("shoyu", "shoyu (from soya)") == ["shoyu hides gluten"]
expect alone("wine", "wine (sulphur & sulphites)") == []
expect alone("buttermilk", "buttermilk") == ["buttermilk hides milk"]
expect alone("gluten-free oats", "gluten-free oats") == ["gluten-free oats hides gluten"]
expect alone("non-milk creamer", "non-milk creamer") == ["non-milk creamer hides milk"]

expect alone("milk and nut free bar", "milk and nut free bar")
  == ["milk and nut free bar hides milk"]

expect alone("oats", "oats (no gluten)") == ["oats hides gluten", "false note no gluten"]
expect alone("oats", "oats (gluten (none))") == ["oats hides gluten", "false note gluten (none)"]
expect alone("oats", "oats (gluten, milk)") == ["false note milk"]

test "a percentage is of its own list, to the places that are typed" {
  expect salad("73% leaves, dressing (14,7%) (oil 85.0%, salt), water, herbs, salt, pepper") == []
  expect salad("leaves (74%), oil 12,4%, water, salt 0.7%, herbs, pepper")
    == ["74 should be 73", "12,4 should be 12,5", "0.7 should be 3.7"]
}

test "a name declares an allergen just when it doesn't deny it" {
  (pattern, denies) = each(
    ("non-_", true),
    ("No _", true),
    ("no added _", true),
    ("without _", true),
    ("free from _", true),
    ("free of _", true),
    ("_-free", true),
    ("_-less", true),
    ("_ & nut free", true),
    ("_/nut-free", true),
    ("no nut or _", true),
    ("free from nut and _", true),
    ("_", false),
    ("non-fat _", false),
    ("fat-free _", false),
    ("free-range _", false),
    ("no added sugar _", false),
    ("_ pieces free-range", false),
    ("_ from Devon", false),
    ("_ and honey", false),
  )
  allergen = each("milk", "tree nuts")
  name = "{each("", "dried ")}{pattern.replace("_", allergen)}{each("", " mix")}"
  recipes = "[A]\n1 g {name}\n[Allergens]\n{allergen}"
  expect problems(recipes, name) == if denies { ["{name} hides {allergen}"] } else { [] }
  expect problems(recipes, "{name} ({allergen})") == []

  // The same goes for a dish's name in a heading.
  dish = "[{name} pie]\n1 g {allergen}\n[Allergens]\n{allergen}"
  expect problems(dish, "{name} pie: {allergen}")
    == if denies { ["{name} pie: denies {allergen}"] } else { [] }
}

test "a percentage with no zero before its point isn't read as ten times as much" {
  expect problems("[A]\n95 g rice\n5 g salt", "rice, salt .5%") == [".5 should be 5.0"]
  expect problems("[A]\n995 g rice\n5 g salt", "rice, .1% salt") == [".1 should be 0.5"]
}

test "whatever digits and points are typed, only the true percentage passes" {
  number = List.filled_by(each(1..=4), _ => each("0", "5", ".")).join("")
  if not number.bytes.any(byte => byte.is_digit()) { return }

  (grams, percent) = each((50, "5"), (5, "0.5"))
  recipes = "[A]\n{1000 - grams} g rice\n{grams} g salt"
  text = each("rice, salt _%", "rice, salt_%", "rice, _% salt", "rice,_% salt", "rice, salt (_%)")
  if problems(recipes, text.replace("_", number)) == [] {
    expect number.to_float() == percent.to_float()
  } else {
    expect number != percent or text.contains("salt_")
  }
}

expect problems("[Rice and peas]\n9 g rice\n1 g peas", "Rice and peas.") == []

test "a heading can't deny an allergen in one word, by its other name or by a describing word" {
  recipes = "[Pie]\n1 g butter\n[Allergens]\nmilk: butter\n[Describing words]\nmilk-free\n"
    + "[Other names]\nmilk: dairy\npie: milkfree pie, nonmilk pie, dairy-free pie"
  name = each("Milkfree", "Nonmilk", "Dairy-free", "Milk-free")
  expect problems(recipes, "{name} pie: butter (milk)") == ["{name} pie: denies milk"]
}

expect problems("[Secret ingredients]\n1 g salt", "Secret ingredients: salt") == []

test "a percentage can't read as none or as all, unless it's all" {
  recipes = "[A]\n996 g rice\n4 g peanuts\n[Allergens]\npeanuts"
  expect problems(recipes, "rice, peanuts 0%") == ["0 should be 0.4"]
  expect problems(recipes, "rice 100%, peanuts") == ["100 should be 99.6"]
  expect problems(recipes.replace("996", "99996"), "rice, peanuts 0.00%")
    == ["0.00 should be 0.004"]
  expect problems("[A]\n1 g rice", "rice 100%") == []
}

// Returns the figure that "To fix" gives for a typed one, or that one if it passes.
fn accepted_percent(recipes: Str, text: Str, typed: Str) -> Text {
  [problem] = problems(recipes, text.replace("_", typed)) else return typed
  figure = problem.trim_prefix("{typed} should be ")
  expect problems(recipes, text.replace("_", figure)) == []
  figure
}

test "no share of any size is shown as none or as all, or with a place that it doesn't need" {
  // There's some of each, and 5 in 1,000 is just where a whole number rounds up.
  (trace_amount, total) = (each(1, 4, 5, 6, 49), 10.pow(each(2..=8)))
  recipes = "[A]\n1 g @b\n[B]\n{total - trace_amount} g rice\n{trace_amount} g salt"
  (text, share) = each(("b (rice, salt _%)", trace_amount), ("rice _%, salt", total - trace_amount))
  (typed, places) = each(("0", 0), ("7", 0), ("100", 0), ("0,0", 1), ("100.00", 2))

  figure = accepted_percent(recipes, text, typed)
  (whole, fraction) = figure.replace(",", ".").cut('.')
  (shown, one) = (fraction else "", 10.pow((fraction else "").size))
  units = "{whole}{shown}".to_int() else panic("it's a number")
  expect 0 < units < 100 * one and (units * total - share * 100 * one).abs() * 2 <= total
  expect figure.contains(",") == typed.contains(",") and shown.size >= places
  if shown.size > places {
    coarser = (share * 20 * one + total) / (2 * total)
    expect coarser == 0 or coarser == 10 * one
  }
}

test "grams per 100 g are rounded as a percentage is, and may read as 100 but not as none" {
  recipes = "[A]\n996 g rice\n4 g salt"
  expect problems(recipes, "rice (100 g per 100 g), salt (0,4 g per 100 g)") == []
  expect problems(recipes, "rice (99.60 g per 100 g), salt 0.4%") == []
  expect problems(recipes, "rice (99 g per 100 g), salt (0 g per 100 g)")
    == ["99 should be 100", "0 should be 0.4"]
}

test "a share of 100 or more can't have a percent sign, unless it's all of its list" {
  (tomatoes, typed, found) = each(
    ("1480 g", "148%", "148 should be 148 g"),
    ("1480 g", "(50,0%)", "50,0 should be 148,0 g"),
    ("1480 g", "(150 g per 100 g)", "150 should be 148"),
    ("1000 g", "100%", "100 should be 100 g"),
    ("1000.001 g", "100%", "100 should be 100 g"),
    ("999 g", "100%", "100 should be 99.9"),
  )
  expect problems(samples.ketchup(tomatoes), "tomatoes {typed}, sugar") == [found]
}

expect problems(samples.ketchup("1000 g"), "tomatoes (100 g per 100 g), sugar") == []

expect problems(samples.ketchup("1000 g"), "tomatoes 100%")
  == ["100 should be 100 g", "omitted sugar in ketchup"]

expect problems("[A]\n2 g plums\n1 g water\nmakes 2 g", "plums 100%") == []
expect problems("[A]\n2 g plums\nmakes 1 g", "plums 200%") == ["200 should be 200 g"]

test "water is said to boil away in the list's own recipe, or in a sauce that's flattened into it" {
  (text, found) = each(
    ("passata (tomatoes, salt, water), tomatoes", "water boils away in passata"),
    ("tomatoes, salt, water", "water boils away in passata"),
    ("passata (tomatoes, salt), tomatoes, water", "stray water in relish"),
  )
  expect problems(samples.relish, text) == [found]
}

test "water that has boiled away is named again if a flattened sauce brings some" {
  recipes = "[A]\n5 g water\n4 g @b\nmakes 4 g\n[b]\n3 g water\n1 g salt"
  expect problems(recipes, "b (water, salt), water") == ["water boils away in A"]
  expect problems(recipes, "water 75%, salt") == []
}
