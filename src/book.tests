import sim
import ./helpers { can_complete, refusal }
import ./samples

const soup = """
  # A recipe can use one that comes later.
  [Tomato soup]
  1.5 kg tomatoes
  500 g  @stock
  10 g   sea salt

  [Vegetable stock]
  1 kg water
  5 g  salt

  [Other names]
  salt: sea salt, flaky salt
  vegetable stock: stock

  [Describing words]
  organic, vine ripened
  """

fn found(name: Str) -> Text? {
  book = Book.read(soup)
  copy book.name(try book.find(words.split(name)))
}

test "recipes are listed in the order of the file, and share their ingredients" {
  book = Book.read(soup)
  expect book.dishes.map(dish => book.name(dish)) == ["Tomato soup", "Vegetable stock"]
  expect book.pantry.foods.count(food => not food.is_recipe()) == 3
}

expect found("TOMATO") == "tomatoes"
expect found("Flaky salt") == "salt"
expect found("organic vine-ripened tomatoes") == "tomatoes"
expect found("organic stock") == "Vegetable stock"
expect found("smoked salt") is none
expect found("organic") is none

expect refusal("1 g salt") == "1: expected a heading, such as [Tomato soup]"
expect refusal("[A]\n2 eggs").starts_with("2: expected a weight above zero")
expect refusal("[A]\n2 g") == "2: a name is missing"
expect refusal("[A]\n2 g flour (00)") == "2: a name can't contain '('"
expect refusal("[A]\n[B]\n1 g salt") == "1: A is empty"
expect refusal("[A]\n1 g salt\n[a]\n1 g oil") == "3: there's already a recipe for a"
expect refusal("[A]\n1 g @mayonaise") == "2: there's no recipe for mayonaise"
expect refusal("[A]\n1 g b\n[B]\n1 g oil") == "2: b is a recipe, so write @b"

expect refusal("[Slaw]\n1 g our own mayo\n[Mayo]\n1 g egg\n[Describing words]\nour own")
  == "2: our own mayo looks like a recipe, so write @Mayo or rename one of them"

expect refusal("[A]\n1 g @b\n[B]\n1 g @a") == "1: A contains itself"
expect refusal("[Other names]\na: b\nc: b") == "3: b is on an earlier line too"
expect refusal("\u{feff}[A]\r\n1 g salt\r\n") == "accepted"

test "an allergen is found at any depth, and only where it is" {
  book = Book.read("""
    [Allergens]
    milk: butter, not peanut butter
    fish: anchovies
    peanuts
    [Salad]
    9 g lettuce
    1 g @dressing
    [Dressing]
    9 g peanut butter
    1 g @sauce
    [Sauce]
    1 mg anchovy paste
    """)
  expect book.dishes.map(dish => book.allergens_in(dish)) == [[1, 2], [1, 2], [1]]
}

expect refusal("[Allergens]\negg\neggs: meringue") == "3: eggs is on an earlier line too"

expect refusal("[Allergens]\nmilk: cream,\n  parmesan")
  == "2: the list for milk is unfinished, and has to be on one line"

expect refusal("[Allergens]\nfish: garum\n[Garum]\n1 g sprats")
  == "3: Garum is listed for fish, but none of its ingredients is"

test "no text makes the reader panic" (before: Text, after: Text) {
  _ = refusal("{before}\n{soup}{after}")
  _ = refusal("{soup}\n[A]\n1{after}")
}

fn unmatched(allergens: Str) -> List<Text> {
  recipes = "[A]\n1 g cream\n1 g peanut butter\n1 g @relish\n[Relish]\n1 g sesame oil"
  copy Book.read("{recipes}\n[Other names]\nghee: samna\n[Allergens]\n{allergens}").unmatched
}

expect unmatched("milk - cream\nsesame seeds") == ["milk - cream", "sesame seeds"]
expect unmatched("milk: cream, ghee, butter, not peanut butter, not ice") == ["ghee", "butter"]
expect unmatched("milk: cream and parmesn, Curds & Whey") == ["parmesn", "Curds & Whey"]
expect unmatched("sesame: relish, tahini\nseeds: sesame, tahini") == ["relish", "tahini"]

const stir_fry =
  "[Stir-fry]\n300 g rice\n200 g peppers\n2 g black pepper\n[Other names]\nblack pepper: pepper"

test "peppers aren't taken for black pepper" {
  expect refusal(stir_fry)
    == "6: “peppers” on line 3 and “pepper” on line 6 differ only by a plural or an accent, so "
      + "rename one, or put both on one line of [Other names]"

  renamed = stir_fry.replace("peppers", "bell peppers")
  expect not can_complete(renamed, "rice, black pepper")
  expect can_complete(renamed, "rice, bell peppers, pepper")
}

test "two spellings are one food only if she says so, or they differ just in case" {
  eggs = "[A]\n300 g rice\n20 g egg\n[B]\n30 g eggs"
  expect refusal(eggs).starts_with("5: “egg” on line 3 and “eggs” on line 5")
  expect refusal("{eggs}\n[Other names]\negg: eggs") == "accepted"
  expect refusal("[A]\n1 g pâté\n1 g pate").starts_with("3: “pâté” on line 2 and “pate” on line 3")
  expect refusal("[A]\n1 g Salt\n1 g salt") == "accepted"
}

// These are all one name in a statement. Those in a row differ only in case, punctuation, spacing
// or how an accent is encoded, and the rows differ by a plural or an accent.
const variants: List<List<Text>> = [
  ["chef's pate", "Chefs  PATE", "chef’s-pate"],
  ["chef's pates", "CHEF'S PATES"],
  ["chef's pâté", "Chef's PÂTÉ", "chef's pa\u{302}te\u{301}"],
  ["chef's pâte"],
]

// A file, and the line and row of each of those spellings that it has.
data Spelled { text: Text = "", uses: List<(Int, Int, Text)> = [] }

fn Spelled.add(edit self, before: Str, row: Int, after: Str) {
  name = sim.one_of(variants[row])
  @text.add(before)
  @uses.push((@text.count("\n") + 1, row, name))
  @text.add(name + after)
}

test "a file loads just when she has put any two different spellings on one line of other names" (
  is_recipe: Bool,
  is_name_first: Bool,
) {
  var file = Spelled { text: "[Allergens]\nmeat: pork, chéf's pates\n" }
  rows = List.filled_by(variants.size, row => row)
  joined = rows.filter(_ => Sim.below(2) == 1)
  for at, row in joined {
    opening = if is_name_first { "[Other names]\n" } else { "[Other names]\nterrine: " }
    file.add(
      if at == 0 { opening } else if at == 1 and is_name_first { ": " } else { ", " },
      row,
      "",
    )
  }

  for dish in 0..1 + Sim.below(2) {
    file.add("\n[Dish {dish}]\n1 g {if is_recipe { "@" } else { "" }}", sim.one_of(rows), "")
  }

  if is_recipe { file.add("\n[", sim.one_of(rows), "]\n1 g pork") }

  used = Set.of(file.uses.map(use => use.1))
  message = refusal(file.text)
  if used.size == 1 or used.all(row => joined.has(row)) {
    expect message == "accepted"
  } else {
    expect file.uses.any(((line, row, name)) => file.uses.any(((other_line, other_row, other)) => {
      row != other_row
        and not (joined.has(row) and joined.has(other_row))
        and message.contains("“{name}” on line {line} and “{other}” on line {other_line} ")
    }))
  }
}

expect refusal("[Egg]\n1 g a\n[Eggs]\n1 g b").starts_with("3: “Egg” on line 1 and “Eggs” on line 3")

expect refusal("[Other names]\na: egg\nb: eggs")
  .starts_with("3: “egg” on line 2 and “eggs” on line 3")

expect refusal("[A]\n1 g salt & pepper\n1 g salt and pepper") == "accepted"

test "a recipe can't make more than went in" {
  expect refusal(samples.soup(each("makes 2 kg", "makes 1920.000001 g")))
    == "6: soup can't make more than what stays in the pot, so list the water that's taken up"
}

test "\"makes\" needs a weight above zero, and nothing else" {
  line = each("makes 0 g", "makes lots", "makes", "makes -1 g", "makes 4", "makes 1 kg 400 g")
  expect refusal(samples.soup(line)).starts_with("6: expected just a weight above zero")
}

expect refusal(samples.soup("makes 1 kg\nMakes 1 kg")) == "7: line 6 already says what soup makes"
expect refusal("[A]\nmakes 1 g") == "1: A is empty"

expect refusal("[A]\nmakes 3 g\n2 g water\n2 g bones (strained out)")
  .starts_with("2: A can't make more")

test "water can't be strained out, under any of its names" {
  expect refusal(samples.soup("").replace("water", "water (strained out)"))
    == "2: water can't be strained out, so say what soup makes instead"
  expect refusal("[A]\n1 g rice\n1 g aqua (strained out)\n[Other names]\naqua: Water")
    .starts_with("3: aqua can't be strained out")
  expect refusal("[A]\n1 g rice\n1 g rose water (strained out)") == "accepted"
}

test "something has to stay in the pot" {
  expect refusal("[Tea]\n5 g bay leaves (strained out){each("", "\nmakes 5 g")}")
    == "2: everything in Tea, which begins on line 1, is strained out"
}

expect refusal("[A]\n1 g rice\n1 g (strained out)") == "3: a name is missing"
expect refusal("[A]\n1 g rice\n1 g (strained out) bones") == "3: a name can't contain '('"

const hot_smoked = "[Smoked chilli sauce]\n9 g chillies\n1 g mustard\n{samples.four_allergens}"
  + "[Describing words]\nhot, hot smoked, organic"

expect refusal("[Stew]\n800 g beans\n50 g hot smoked chilli sauce\n{hot_smoked}")
  == "3: hot smoked chilli sauce looks like a recipe, so write @Smoked chilli sauce or rename one "
    + "of them"

expect refusal("[Rice]\n1 g organic rice\n{hot_smoked}") == "accepted"

expect can_complete(
  "[Stew]\n800 g beans\n20 g smoked paprika\n5 g paprika\n{hot_smoked}",
  "beans, hot smoked paprika, paprika",
)

expect refusal(
  "[Curry]\n800 g rice\n50 g spice mixes\n[Spice mix]\n50 g cumin\n5 g mustard\n{samples.four_allergens}"
).starts_with("4: “spice mixes” on line 3 and “Spice mix” on line 4 differ only by a plural")

expect can_complete("[Curry]\n800 g rice\n50 g spice mix", "rice, spice mixes")

fn some_letters(count: Int) -> Text {
  List.filled_by(count, _ => "{Char(u8(Int('a') + Sim.below(26)))}").join("")
}

type Length = Int where 0 <= it <= 6

test "\"es\" after x, ch or sh makes a plural of a word of any length" (length: Length) {
  // A word that ends in "e", such as "axe" or "quiche", has the same plural.
  word = some_letters(length) + sim.one_of<Text>(["x", "ch", "sh"])
  pattern = sim.one_of<Text>(["_", "spice _", "_ paste"])
  (one, many) = (pattern.replace("_", word + each("", "e")), pattern.replace("_", "{word}es"))
  (in_file, typed) = each((one, many), (many, one))
  expect can_complete("[Jar]\n1 g {in_file}", typed)
  expect refusal("[Jar]\n1 g {typed}\n[{in_file}]\n1 g salt").contains("differ only by a plural")
}

const hoi_sin = "[Hoi sin sauce]\n50 g soya beans\n20 g sugar\n{samples.four_allergens}"
  + "[Describing words]\nour own"

expect refusal("[Duck]\n50 g hoisin sauce\n{hoi_sin}")
  == "3: “hoisin sauce” on line 2 and “Hoi sin sauce” on line 3 differ only in their spaces, "
    + "plurals or accents, so rename one, or put both on one line of [Other names]"

expect refusal("[Duck]\n50 g our own hoisin sauce\n{hoi_sin}")
  == "2: our own hoisin sauce looks like a recipe, so write @Hoi sin sauce or rename one of them"

test "corn flour and cornflour aren't ranked apart" {
  pie = "[Pie]\n50 g apples\n30 g corn flour\n30 g cornflour"
  expect refusal(pie).starts_with("4: “corn flour” on line 3 and “cornflour” on line 4 ")

  joined = "{pie}\n[Other names]\ncornflour: corn flour"
  expect can_complete(joined, "cornflour, apples") and not can_complete(joined, "apples, cornflour")

  hyphenated = pie.replace("cornflour", "corn-flour")
  expect can_complete(hyphenated, "corn flour, apples")
  expect not can_complete(hyphenated, "cornflour, apples")
}

test "no regular plural gets a recipe past the need for @" {
  (line, recipe) = each(
    ("stir fries", "Stir fry"),
    ("herb couscouses", "Herb couscous"),
    ("lemon fizzes", "Lemon fizz"),
    ("house XOs", "House XO"),
  )
  expect refusal("[A]\n1 g {line}\n[{recipe}]\n1 g mustard")
    .starts_with("3: “{line}” on line 2 and “{recipe}” on line 3 ")
}
