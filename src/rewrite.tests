import ./helpers { can_complete, food_named }
import ./samples

type Action = flatten | regroup

// Acts on the first row for a food, in a statement for the first dish.
fn after(recipes: Str, text: Str, action: Action, name: Str) -> Text {
  book = Book.read(recipes)
  report = check.check(book, book.dishes[0], text)
  row = report.rows.first_where(row => row.food == food_named(book, name))
    else panic("there's no row for {name}")
  change = match action {
    :flatten => flatten(book, report, row)
    :regroup => regroup(book, report, row)
  }

  change.applied_to(text)
}

fn salad(text: Str, action: Action, name: Str) -> Text { after(samples.salad, text, action, name) }

test "flattening merges repeats and moves them up, and regrouping splits them again" {
  grouped = "leaves, oil, Brine (water, salt), herbs, salt, pepper"
  flat = "leaves, oil, water, salt, herbs, pepper"
  expect salad(grouped, :flatten, "brine") == flat
  expect salad(flat, :regroup, "brine") == grouped
}

test "her heading, spelling and separators are kept, and percentages follow the weights" {
  text = "In it:\nLeaf*; OIL;\nbrine [water 90%, salt]; herb; salt (2.9%) & pepper."
  expect salad(text, :flatten, "brine")
    == "In it:\nLeaf*; OIL; water 7%; salt (3.7%); herb & pepper."
}

test "a sauce inside a sauce is flattened one level, and keeps its own brackets when it moves" {
  expect after(samples.recipes, samples.caesar, :flatten, "mayo")
    .contains("dressing (rapeseed oil, lemon juice, parmesan [milk], Worcestershire sauce [cider")
  expect after(samples.recipes, samples.caesar, :flatten, "Caesar dressing").contains(
    "lettuce, mayo [rapeseed oil, free-range egg yolks, lemon juice, Dijon mustard, salt], parmesan (milk), lemon juice,"
  )
}

test "the opening capital stays at the start" {
  recipes = "[A]\n5 g rice\n4 g oil\n3 g @b\n[B]\n1 g oil"
  expect after(recipes, "Rice, oil, b (oil)", :flatten, "b") == "Oil, rice"
  expect after(recipes, "Rice, Oil, B (Oil)", :flatten, "b") == "Oil, Rice"
  expect after(recipes, "RICE, oil, b (oil)", :flatten, "b") == "Oil, RICE"
  expect after(recipes, "Oil, rice", :regroup, "b") == "Rice, oil, B (oil)"
}

test "a capital that isn't just the opening one is kept" {
  recipes = "[A]\n5 g flour\n4 g oil\n3 g @b\n[B]\n1 g oil\n[Describing words]\nBritish, plain\n"
    + "[Other names]\nflour: wheat flour, Manitoba"
  (typed, moved) = each(
    ("WHEAT flour", "WHEAT flour"),
    ("British flour", "British flour"),
    ("Manitoba", "Manitoba"),
    ("Plain Manitoba", "plain Manitoba"),
  )
  expect after(recipes, "{typed}, oil, b (oil)", :flatten, "b") == "Oil, {moved}"
}

test "what's missing from the list is filled in, with its allergens" {
  expect after(samples.recipes, "chicken, Caesar dressing", :flatten, "Caesar dressing")
    == "chicken, romaine lettuce, Mayonnaise, parmesan (milk), lemon juice, Worcestershire sauce, "
      + "salt, black pepper"
}

test "nothing is rewritten if words would be lost, or there's nothing to do" {
  expect salad("leaves, love, brine (water, salt)", :flatten, "brine") fails :would_lose("love")
  expect salad("leaves, brine (water, herbs)", :flatten, "brine") fails :would_lose("herbs")
  expect salad("leaves, brine (water", :flatten, "brine") fails :bad_punctuation
  expect salad("leaves", each(Action.all), "leaves") fails :not_a_sauce
  expect salad("water, salt", :flatten, "brine") fails :already_flattened
  expect salad("brine (water, salt)", :regroup, "brine") fails :not_flattened
}

test "her last \"and\" isn't kept where it would make two names into one" {
  recipes = "5 g salt\n3 g @b\n[B]\n1 g pepper\n[Salt and pepper]\n1 g salt"
  expect after(
    "[A]\n9 g @salt and pepper\n{recipes}",
    "salt and pepper (salt), salt and b (pepper)",
    :flatten,
    "b",
  ) == "salt and pepper (salt), salt, pepper"
  expect after("[A]\n{recipes}", "salt and b (pepper)", :flatten, "b") == "salt and pepper"
}

test "words inside a repeat aren't dropped with it" {
  expect salad("salt, brine (water, salt (from Essex))", :flatten, "brine") fails :would_lose(
    "from Essex"
  )
  expect salad("brine (water, salt), brine (love)", :flatten, "brine") fails :would_lose("brine")
  expect salad("salt (from Essex), brine (water, salt), salt", :flatten, "brine")
    == "leaves, Dressing, water, herbs, salt (from Essex), pepper"
}

test "a number in a name doesn't run into the next item's percentage" {
  recipes = "[A]\n5 g flour 00\n4 g @b\n[B]\n1 g oil"
  expect after(recipes, "flour 00,b (100% oil)", :flatten, "b") == "flour 00, 44% oil"

  dough = "[A]\n1 g @dough\n[Dough]\n3 g flour 00\n1 g oil"
  expect after(dough, "25% oil,flour 00", :regroup, "dough") == "Dough (flour 00, 25% oil)"
}

test "what she typed in a sauce isn't dropped for an unfinished repeat outside it" {
  recipes = "[A]\n90 g @b\n5 g butter\n4 g @mayo\n[B]\n9 g butter\n2 g @mayo\n"
    + "[Mayo]\n9 g oil\n1 g egg\n[Allergens]\nmilk: butter\n[Describing words]\nfree-range"
  (outer, lost) = each(
    ("butter (milk), mayo", "oil"),
    ("butter (milk), mayo (oil)", "free-range egg"),
    ("butter (milk), oil", "free-range egg"),
    ("butter, mayo (oil, egg)", "butter (milk)"),
  )
  text = "b (butter (milk), mayo (oil, free-range egg)), {outer}"
  expect after(recipes, text, :flatten, "b") fails :would_lose(name) and name == lost
}

const slaw = """
  [Slaw]
  90 g @b
  5 g @mayo
  1 g oil
  [B]
  9 g salt
  2 g @mayo
  1 g oil
  [Mayo]
  9 g oil
  1 g egg
  [Other names]
  oil: rapeseed, fresh pressed oil
  [Describing words]
  organic, fresh, our own
  """

test "repeats aren't merged if their describing words differ, wherever they are" {
  (inner, outer, kept, merged) = each(
    ("mayo (oil, egg), fresh oil", "mayo (oil, egg), organic oil", "organic oil", "fresh oil"),
    ("mayo (oil, organic egg), oil", "mayo (oil, egg), oil", "egg", "organic egg"),
    ("our own mayo (oil, egg), oil", "mayo (oil, egg), oil", "mayo", "our own mayo"),
    ("oil, organic egg", "mayo (oil, egg), oil", "egg", "organic egg"),
    ("mayo (oil, egg), oil", "oil, organic egg", "organic egg", "egg"),
    ("oil, egg", "our own mayo (oil, egg), oil", "our own mayo", "Mayo"),
    ("oil, egg, organic egg", "oil, egg", "egg", "organic egg"),
    ("oil, organic egg", "oil", "organic egg", "egg"),
  )
  expect after(slaw, "b (salt, {inner}), {outer}", :flatten, "b") fails :would_merge(clash)
    and clash == Clash { kept, merged }
}

expect after(slaw, "salt, organic oil, egg, oil", :regroup, "b") fails :would_merge(_)
expect after(slaw, "b, oil, organic egg", :flatten, "b") fails :would_merge(_)

test "describing words are no obstacle if they agree, aren't merged or are a flattened sauce's own" {
  (text, flat) = each(
    (
      "b (salt, Organic fresh rapeseed, egg), fresh organic oil, egg",
      "salt, fresh organic oil, egg",
    ),
    ("b (salt, fresh pressed oil, egg), oil, egg", "salt, oil, egg"),
    (
      "b (salt, mayo (oil, egg), organic oil), mayo (oil, egg), organic oil",
      "salt, mayo (oil, egg), organic oil",
    ),
    ("our own b (organic salt, fresh mayo (oil, egg), oil), oil, egg", "organic salt, oil, egg"),
  )
  expect after(slaw, text, :flatten, "b") == flat
}

test "flattening adds the places that a small percentage needs" {
  recipes =
    "[A]\n990 g rice\n10 g @dukkah\n[Dukkah]\n60 g cumin\n40 g peanuts\n[Allergens]\npeanuts"
  flat = after(recipes, "rice 99%, dukkah (cumin, peanuts 40%)", :flatten, "dukkah")
  expect flat == "rice 99%, cumin, peanuts 0.4%"

  book = Book.read(recipes)
  expect check.check(book, book.dishes[0], flat).findings == []
}

test "grams per 100 g are updated as she wrote them" {
  expect salad(
    "leaves, oil, brine (water [90G per 100G], salt), herbs, salt, pepper",
    :flatten,
    "brine",
  ) == "leaves, oil, water [7G per 100G], salt, herbs, pepper"
}

// The same as `after`, for a statement that has to complete afterward.
fn complete_after(
  recipes: Str,
  text: Str,
  action: Action,
  name: Str,
  was_complete: Bool = true,
) -> Text {
  rewritten = after(recipes, text, action, name)
  expect can_complete(recipes, text) == was_complete and can_complete(recipes, rewritten)
  rewritten
}

test "grams per 100 g are kept when a share falls below 100" {
  text = "beans 50%, passata (tomatoes (200 g per 100 g), salt), water"
  expect complete_after(samples.baked_beans, text, :flatten, "passata")
    == "tomatoes (60 g per 100 g), beans 50%, water, salt"
}

test "a percentage that reaches 100 becomes grams per 100 g, straight after the name" {
  (typed, written) = each(
    ("tomatoes 38%", "tomatoes (188 g per 100 g)"),
    ("38 % tomatoes*", "tomatoes* (188 g per 100 g)"),
    ("tomatoes [37,5%]*", "tomatoes (187,5 g per 100 g)*"),
  )
  expect complete_after(samples.relish, "passata (tomatoes, salt), {typed}", :flatten, "passata")
    == "{written}, salt"
}

test "regrouping writes a share of 100 or more as grams, ahead of an ingredient's brackets" {
  recipes = "[A]\n9 g rice\n1 g @ghee\n[ghee]\n5 g butter\nmakes 4 g\n[Allergens]\nmilk: butter"
  typed = each("butter (milk) 13%", "butter 13% (milk)", "(13%) butter (milk)")
  expect complete_after(recipes, "rice, {typed}", :regroup, "ghee")
    == "rice, ghee (butter (125 g per 100 g) (milk))"
}

test "100% is kept only while the item is all of its list" {
  recipes = "[A]\n4 g @b\n1 g salt\nmakes 4 g\n[b]\n1 g oil"
  expect complete_after(recipes, "b (oil 100%), salt", :flatten, "b")
    == "oil (100 g per 100 g), salt"
  expect complete_after("[A]\n4 g @b\n1 g salt\n[b]\n1 g oil", "oil 80%, salt", :regroup, "b")
    == "b (oil 100%), salt"
}

expect after(
  samples.relish,
  "passata (tomatoes, salt, water), tomatoes",
  :flatten,
  "passata",
) fails :would_lose("water")

expect complete_after(samples.risotto, "stock (water, bones, celery), rice", :flatten, "stock")
  == "water, rice, bones, celery"

test "a stock's water comes and goes with it, in a dish whose own has boiled away" {
  (grouped, flat) = ("beef 60%, stock (water, bones, celery)", "beef 60%, water, bones, celery")
  expect complete_after(samples.stew, grouped, :flatten, "stock") == flat
  expect complete_after(samples.stew, flat, :regroup, "stock") == grouped
}

test "flattening and regrouping another sauce leave one that's named alone as it was typed" {
  oil = each("chilli oil", "Chilli-oil*")
  (grouped, flat) = ("lentils, dressing (vinegar, {oil})", "lentils, vinegar, {oil}")
  expect complete_after(samples.lentils(), grouped, :flatten, "dressing") == flat
  expect complete_after(samples.lentils(), flat, :regroup, "dressing") == grouped
}

test "flattening a sauce that's named alone writes its parts, and regrouping writes its list" {
  alone = "lentils, dressing (vinegar, chilli oil)"
  flat = complete_after(samples.lentils(), alone, :flatten, "chilli oil")
  expect flat == "lentils, dressing (vinegar, rapeseed oil, chillies)"
  expect complete_after(samples.lentils(), each(flat, alone), :regroup, "chilli oil")
    == "lentils, dressing (vinegar, chilli oil (rapeseed oil, chillies))"
}

expect complete_after(samples.lentils(), "lentils; vinegar; Chilli oil 1%.", :regroup, "chilli oil")
  == "lentils; vinegar; Chilli oil 1% (rapeseed oil; chillies)."

expect after(samples.lentils(), "lentils, dressing", :regroup, "dressing") fails :not_flattened

test "a sauce in a small one that's written out is named alone if it may be, or else has its list" {
  recipes = """
    [A]
    900 g rice
    90 g @base
    10 g @milk sauce
    [base]
    1 g @stock
    [milk sauce]
    3 g @stock
    2 g @roux
    1 g @brine
    [roux]
    3 g @ghee
    2 g @brine
    [ghee]
    1 g butter
    [stock]
    1 g bones
    [brine]
    1 g salt
    [Allergens]
    milk: butter
    """
  (text, parts) =
    ("rice, base (bones), milk sauce", "stock (bones), roux (butter (milk), brine), brine")
  expect complete_after(recipes, text, :flatten, "milk sauce", was_complete: false)
    == "rice, base (bones), {parts}"
  expect complete_after(recipes, text, :regroup, "milk sauce", was_complete: false)
    == "{text} ({parts})"
}

test "a repeat's list is kept, whichever has it and even if it's flattened" {
  (inner, outer, merged) = each(
    ("chilli oil", "chilli oil", "chilli oil"),
    ("chilli oil (rapeseed oil, chillies)", "chilli oil", "chilli oil (rapeseed oil, chillies)"),
    ("chilli oil", "chilli oil (rapeseed oil, chillies)", "chilli oil (rapeseed oil, chillies)"),
    (
      "chilli oil [rapeseed oils 90% & chilli]",
      "Chilli-oil 0.5%",
      "Chilli-oil 1.5% [rapeseed oils 90% & chilli]",
    ),
    ("rapeseed oils 18%, chilli", "chilli oil", "chilli oil (rapeseed oils 90%, chilli)"),
    ("chilli oil", "rapeseed oil, chillies", "rapeseed oil, chillies"),
  )
  text = "lentils, dressing (vinegar, {inner}), {outer}"
  expect complete_after(samples.lentils("945 g", "5 g"), text, :flatten, "dressing")
    == "lentils, vinegar, {merged}"
}

test "a list that's inside the brackets of a repeat is kept, with its allergen" {
  recipes = "[A]\n900 g rice\n60 g @b\n40 g @c\n[b]\n1 g @c\n[c]\n9 g oil\n1 g @d\n[d]\n1 g @e\n"
    + "[e]\n1 g butter\n[Allergens]\nmilk: butter"
  (inner, outer, merged) = each(
    ("c (oil, d (e (butter (milk))))", "c (oil, d)", "c (oil, d (e (butter (milk))))"),
    ("c (oil, d (e (butter (milk))))", "c (oil, e)", "c (oil, e (butter (milk)))"),
    ("oil, butter (milk)", "c (oil, d (e))", "c (oil, d (e (butter (milk))))"),
    ("c (oil, butter (milk))", "oil, d", "oil, d (butter (milk))"),
  )
  text = "rice, b ({inner}), {outer}"
  expect complete_after(recipes, text, :flatten, "b", was_complete: false) == "rice, {merged}"

  // With no allergen, the sauces that are named alone were right to begin with.
  expect complete_after(
    recipes.replace("milk: butter", "milk"),
    text.replace(" (milk)", ""),
    :flatten,
    "b",
  ) == "rice, {merged.replace(" (milk)", "")}"
}

test "a list that's taken from one repeat may take a list inside it from another" {
  recipes = "[A]\n990 g rice\n8 g @b\n2 g @e\n[b]\n3 g @c\n1 g @e\n[e]\n1 g @c\n[c]\n9 g oil\n"
    + "1 g @d\n[d]\n1 g salt"

  // The main list has e flattened, so all three of the items for c are merged.
  text = "rice, b (c [oil, d], e (c (oil, d (salt)))), c"
  expect complete_after(recipes, text, :flatten, "b") == "rice, c [oil, d (salt)]"
}

test "a repeat's list isn't kept if one of its shares would move next to a sign" {
  recipes = "[A]\n990 g rice\n8 g @b\n2 g @c\n[b]\n9 g oil\n1 g @c\n[c]\n2 g plums\nmakes 1 g"
  expect after(recipes, "rice, b (oil, 20% plums+), c", :flatten, "b") fails :signed_share
}

test "a repeat's list isn't kept if that would spread a describing word, and unknown words aren't lost" {
  recipes = samples.lentils("945 g", "5 g") + "[Describing words]\norganic"
  text = "lentils, dressing (vinegar, chilli oil (rapeseed oil, _)), chilli oil"
  expect after(
    recipes,
    text.replace("_", "organic chillies"),
    :flatten,
    "dressing",
  ) fails :would_merge(_)
  expect after(recipes, text.replace("_", "love"), :flatten, "dressing") fails :would_lose("love")
}

test "repeats merge only if their describing words agree in every way of reading them" {
  recipes = "[A]\n5 g smoked paprika\n4 g salt\n3 g @b\n[b]\n1 g smoked paprika\n1 g salt\n"
    + "[Describing words]\nhot, hot smoked, smoked, fine"
  text = "fine hot smoked paprika, hot smoked salt, b (hot fine smoked paprika, _ salt)"
  expect after(recipes, text.replace("_", "hot smoked"), :flatten, "b")
    == "fine hot smoked paprika, hot smoked salt"
  expect after(
    recipes,
    text.replace("_", each("hot", "smoked hot")),
    :flatten,
    "b",
  ) fails :would_merge(_)
}
