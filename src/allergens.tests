// Generates ingredients whose names are built around a listed name, and reads them from a file.
import sim
import unicode
import ./book { Book }
import ./export
import ./helpers { can_complete, label_for, to_fix }

// Each has its singular and plural spellings. None is part of another, or of the words below.
const sources: List<List<Text>> = [
  ["oat", "oats"],
  ["roe", "roes"],
  ["anchovy", "anchovies"],
  ["chilli", "chillies", "chillis"],
  ["cookie", "cookies"],
  ["brioche", "brioches"],
  ["octopus", "octopuses"],
  ["loaf", "loaves"],
  ["crème", "creme", "cre\u{300}mes"],
  ["ewe’s curd", "ewes curds"],
  ["pine kernel", "Pine-Kernels", "pinekernel"],
  ["soybean", "soybeans", "soy beans"],
]

const words_before: List<Text> = ["", "wild ", "sun-dried ", "wild"]
const words_after: List<Text> = ["", " paste", "-mix", "powder"]

fn pick(texts: [Text]) -> Text {
  text = sim.one_of(texts)
  if Sim.below(4) == 1 { unicode.upper(text) } else { text }
}

// Where the list has the name: as the allergen's own, as a source, or by way of another name.
type Listed = as_allergen | as_source | by_other_name

// Returns whether a label can leave out the allergen, for an ingredient that's inside a sauce.
fn can_go_unnamed(lists: Str, ingredient: Str, typed: Str) -> Bool {
  var label = label_for("{lists}\n[Jar]\n1 g @sauce\n[Sauce]\n1 g {ingredient}", typed)
  is_complete = label.mark_complete()
  expect is_complete == label.book.allergens_in(label.dish).is_empty()
  is_complete
}

test "an ingredient holds an allergen just when one of its names has a listed one" (
  listed: Listed,
  is_present: Bool,
  is_other_name: Bool,
) {
  at = Sim.below(sources.size)
  (term, used) = (pick(sources[at]), if is_present { at } else { (at + 1) % sources.size })
  (before, after) = (pick(words_before), pick(words_after))
  name = "{before}{pick(sources[used])}{after}"

  // An exception for some other ingredient makes no difference.
  lists = match listed {
    :as_allergen => "[Allergens]\nmilk\n{term}: not tame {term}\n[Other names]\n"
    :as_source => "[Allergens]\nmilk\nlupin: not tame {term}, {term}\n[Other names]\n"
    :by_other_name => "[Allergens]\nlupin: altramuz\n[Other names]\naltramuz: {term}\n"
  }

  (other_names, ingredient) = if is_other_name {
    ("filler: {name}", "filler")
  } else {
    ("{name}: filler", name[..])
  }

  // One name, however it's spelled, can't be on two lines of other names.
  if listed is :by_other_name and is_present and before + after == "" {
    expect can_go_unnamed(lists + other_names, ingredient, "filler") fails _
    return
  }

  expect can_go_unnamed(lists + other_names, ingredient, "filler") == not is_present
}

test "an exception covers one whole name, for one allergen, unless it's listed too" {
  (allergens, ingredient, is_held) = each(
    ("milk: butter, not peanut butter", "Peanut-Butters", false),
    ("milk: butter, not peanut butter", "peanut butter icing", true),
    ("milk: butter, not peanut butter", "butter", true),
    ("milk: butter, not peanut butter\npeanuts", "peanut butter", true),
    ("milk: butter, not butter", "butter", true),
    ("milk: notella", "notella", true),
  )
  lists = "[Allergens]\n{allergens}\n[Other names]\n{ingredient}: filler"
  expect can_go_unnamed(lists, ingredient, "filler") == not is_held
}

test "a listed name is found despite a plural or a space" {
  (term, name) = each(
    ("octopuses", "octopus"),
    ("chillies", "chillipowder"),
    ("loaf", "loavespowder"),
    ("soybeans", "soy beans"),
    ("pinekernel", "wildpine kernel"),
  )
  expect Allergen.new(term, [], []).is_in([name])
}

expect not can_go_unnamed(
  "[Allergens]\ncrustaceans: prawns\n[Other names]\nprawns: shrimp",
  "shrimp paste",
  "shrimp paste",
)

test "each name in a list counts, though there's no comma between them" {
  line = each("milk: cream and parmesan", "milk: cream, and parmesan", "milk: cream/parmesan")
  expect not can_go_unnamed("[Allergens]\n{line}", "parmesan", "parmesan")
}

expect not can_go_unnamed("[Allergens]\nsulphur dioxide and sulphites", "sulphites", "sulphites")

const separators: List<Text> = [", ", ",", " and ", ", and ", " & ", " or ", "/", " and/or "]

test "however a list is punctuated, just its names hold the allergen, or the file is refused" (
  is_wrapped: Bool,
) {
  (count, used) = (1 + Sim.below(4), Sim.below(5))
  break_at = if is_wrapped { Sim.below(count) } else { -1 }
  var line = "lupin"
  for at in 0..count {
    line.add(if at == 0 { ": " } else { pick(separators) })
    if at == break_at { line.add("\n  ") }
    line.add(pick(sources[at]))
  }

  name = pick(sources[used]) + pick(words_after)
  book = Book.read("[Allergens]\n{line}\n[Jar]\n1 g {name}") catch _ {
    expect is_wrapped
    return
  }

  held = book.allergens_in(book.dishes[0]).map(id => book.allergens[id].name)
  expect held == if used < count { ["lupin"] } else { [] }
}

test "initials aren't listed as names, and an exception isn't split" {
  line = each("milk: M&Ms", "milk: M&M's", "milk: cream, not mixed leaves and cream")
  book = Book.read("[Salad]\n1 g mixed leaves\n1 g plums\n[Allergens]\n{line}")
  expect book.allergens_in(book.dishes[0]) == []
}

expect not can_go_unnamed("[Allergens]\nmilk: M&Ms", "mini M&Ms", "mini M&Ms")

test "an allergen that's listed as holding another passes that on" {
  recipes = "[Allergens]\ngluten: wheat, barley\nwheat: soy sauce\n[Jar]\n1 g soy sauce"
  expect not can_complete(recipes, "soy sauce (wheat)")
  expect can_complete(recipes, "soy sauce (wheat, gluten)")
}

// Each link says that one allergen is in another. They may run either way, or round in a circle.
test "an ingredient holds each allergen that her list leads to, in any number of steps" (
  links: List<(u8, u8)>,
  has_exception: Bool,
) {
  count = 4
  pairs = links.first_items(6).map(((outer, inner)) => (Int(outer) % count, Int(inner) % count))
  var file = "[Jar]\n1 g wild loaf\n[Allergens]\n"
  for id in 0..count {
    var listed = pairs.filter(pair => pair.0 == id).map(pair => pick(sources[pair.1]))
    if id == 0 { listed.push("loaves") }
    if id == 1 and has_exception { listed.push("not wild loaf") }
    file.add(pick(sources[id]) + if listed.is_empty() { "\n" } else { ": {listed.join(", ")}\n" })
  }

  var expected = Set.of([0])
  for _ in 0..count {
    for (outer, inner) in pairs {
      if expected.has(inner) { _ = expected.add(outer) }
    }
  }

  if has_exception { _ = expected.swap_remove(1) }
  book = Book.read(file)
  expect book.allergens_in(book.dishes[0]).map(id => Int(id)) == expected.keys().sorted()
}

expect not can_go_unnamed(
  "[Allergens]\nsesame\n[Other names]\ntahini: sesame paste\n[Describing words]\norganic",
  "organic tahini",
  "organic tahini",
)

const kitchen = """
  [Allergens]
  egg
  sesame
  milk: butter, not peanut butter
  [Other names]
  egg: eggs
  mayonnaise: mayo
  tahini: sesame paste, tahina
  dip: our own tahini
  [Describing words]
  organic, our own, washed and dried
  [Mayonnaise]
  1 g egg
  [Rice]
  1 g organic rice
  """

// Returns none if the file is refused.
fn allergens_of_line(name: Str) -> Set<AllergenId>? {
  book = Book.read("[Jar]\n1 g {name}\n{kitchen}") catch _ { return none }
  Set.of(book.allergens_in(book.dishes[0]))
}

test "describing words in a recipe never hide an allergen, or get a sauce past the need for @" {
  name =
    each("mayonnaise", "Mayo", "tahini", "tahina", "eggs", "butter", "peanut butter", "salt", "dip")
  described = "{each("", "Organic ", "our own ")}{each("organic", "washed & dried")} {name}"
  if allergens_of_line(name) is some(held) {
    expect allergens_of_line(described) is some(found) and found.has_all(held)
  } else {
    expect allergens_of_line(described) is none
  }
}

// A recipe may be named after its own ingredient, which other recipes can use too.
expect allergens_of_line("organic rice") == Set()

test "the bisque's Greenland prawns don't take the crustaceans off the curry" {
  recipes = "[Curry]\n800 g rice\n200 g king prawns\n[Bisque]\n50 g crab\n100 g Greenland prawns\n"
    + "[Allergens]\ncrustaceans: crab, and prawns"
  expect not can_complete(recipes, "rice, king prawns")

  var label = label_for(recipes, "rice, king prawns (crustaceans)")
  expect label.mark_complete() and export.plain_text(label) == "rice, king prawns (CRUSTACEANS)\n"
}

test "the dip's cream cheese doesn't take the milk off the gratin" {
  recipes = "[Gratin]\n800 g potatoes\n150 g double cream\n50 g cheddar cheese\n"
    + "{each("", "[Dip]\n1 g cream cheese\n")}[Allergens]\nmilk: cream/cheese"
  (cream, cheese) = (each("", " (milk)"), each("", " (milk)"))
  expect can_complete(recipes, "potatoes, double cream{cream}, cheddar cheese{cheese}")
    == (cream != "" and cheese != "")
}

test "each side of an \"and\" is listed, even if an ingredient has the whole name" {
  recipes = "[A]\n800 g sweet potatoes\n200 g sweet and sour sauce\n[Allergens]\ngluten: "
  (listed, note) = each(("sweet and sour sauce", " (gluten)"), ("sour sauce", ""))
  expect can_complete(recipes + listed, "sweet potatoes{note}, sweet and sour sauce (gluten)")
}

test "listing Lea & Perrins finds fish in mixed leaves, unless she shortens it or excepts them" {
  recipes = "[Salad]\n500 g mixed leaves\n10 g Lea & Perrins\n[Allergens]\nfish: "
  text = "mixed leaves, Lea & Perrins (fish)"
  expect to_fix(recipes + "Lea & Perrins", text) == ["Name the allergen: mixed leaves (fish)."]

  var label = label_for(recipes + each("Perrins", "Lea & Perrins, NOT mixed leaves"), text)
  expect label.mark_complete()
    and export.plain_text(label) == "mixed leaves, Lea & Perrins (FISH)\n"
}

test "an ingredient holds the same allergens whichever of its names another dish uses first" {
  recipes = "[Dip]\n1 g {each("salt", "house paste")}\n[Jar]\n1 g organic tahini\n"
    + "[Other names]\nhouse paste: organic tahini\n{kitchen}"
  book = Book.read(recipes)
  expect book.allergens_in(book.dishes[1]).map(id => book.allergens[id].name) == ["sesame"]
}

fn held_in_last_dish(recipes: Str) -> List<Text> {
  book = Book.read(recipes)
  book.allergens_in(book.dishes[book.dishes.size - 1]).map(id => book.allergens[id].name)
}

test "which allergens an ingredient holds doesn't depend on what's in other recipes" (
  is_heading: Bool,
) {
  (one, other) = (pick(sources[Sim.below(4)]), pick(sources[4 + Sim.below(4)]))
  listed = "{one}{pick(separators)}{other}"
  allergens = sim.one_of<Text>(["lupin: {listed}", listed.replace(",", " or ")])
  other_names = "house mix: organic filler\nfiller: {other} paste"
  lists = "[Allergens]\n{allergens}\n[Other names]\n{other_names}\n[Describing words]\norganic"
  names: List<Text> = ["wild {one}", "wild {other}", "house mix", "organic filler", "salt"]
  jar = "[Jar]\n1 g {pick(names)}\n"
  elsewhere = pick(names + [listed.replace(",", ""), "Greenl{listed.replace(",", "")}"])
  recipe = if is_heading {
    "[Side of {elsewhere}]\n1 g salt\n"
  } else {
    "[Side]\n1 g {elsewhere}\n"
  }

  expect held_in_last_dish(recipe + jar + lists) == held_in_last_dish(jar + lists)
}
