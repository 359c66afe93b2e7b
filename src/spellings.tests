// Reads files that have two spellings of a name, or of two names. Most of them are generated.
import sim
import ./book { Book }
import ./helpers { can_complete, refusal, to_fix }
import ./samples

// Those in a row differ only by a space, a plural or an accent. No two rows begin alike.
const forms: List<List<Text>> = [
  ["hoisin", "hoi sin", "hoisins"],
  ["peanut", "peanuts", "pea nuts"],
  ["chilli", "chillies", "chillis"],
  ["mix", "mixes"],
  ["fry", "fries"],
  ["brioche", "brioches"],
  ["couscous", "cous cous", "couscouses"],
  ["meatloaf", "meat loaves"],
  ["crème", "cremes"],
  ["ewe", "ewe’s", "ewes"],
  ["XO", "X O", "XOs"],
  ["sauce", "sauces"],
  ["spritz", "spritzes"],
  ["tomato", "tomatoes"],
]

type Row = Int where 0 <= it < 14
type Rows = List<Row> where 1 <= it.size <= 3

fn spelled(rows: [Row], gaps: [Text]) -> Text {
  var name = ""
  for at, row in rows {
    if at > 0 { name.add(sim.one_of(gaps)) }
    name.add(sim.one_of(forms[row]))
  }

  name
}

fn spaced(rows: [Row]) -> Text { spelled(rows, [" "]) }

fn spaced_anyhow(rows: [Row]) -> Text { spelled(rows, [" ", ""]) }

test "two spellings of a name are refused, unless they share a line of other names" (rows: Rows) {
  names = [spaced(rows), spaced_anyhow(rows)]
  (one, other) = each((names[0], names[1]), (names[1], names[0]))
  if one.replace("’", "") == other.replace("’", "") { return }

  file = "[A]\n1 g {one}\n[B]\n1 g {other}\n[Other names]\n"
  expect refusal(file + each("", "{one}: filler", "{one}: filler\n{other}: padding"))
    .starts_with("4: “{one}” on line 2 and “{other}” on line 4 ")

  book = Book.read("{file}filler: {one}, {other}")
  expect book.pantry.foods.count(food => not food.is_recipe()) == 1
}

const descriptions: List<Text> = ["", "our own ", "ourown ", "home made ", "our own homemade"]

test "a line with no @ loads just when it isn't a recipe, however it's spelled and described" (
  rows: Rows,
  other_rows: Rows?,
  is_other_name: Bool,
) {
  line_rows = other_rows else rows
  (recipe, name) =
    each((spaced(rows), spaced_anyhow(line_rows)), (spaced_anyhow(rows), spaced(line_rows)))
  heading = if is_other_name { "[Other names]\ndip: {recipe}\n[Dip]" } else { "[{recipe}]" }
  line = sim.one_of(descriptions) + name
  file = "[Jar]\n1 g {line}\n{heading}\n1 g mustard\n[Describing words]\nour own, homemade"
  expect (refusal(file) == "accepted") == (line_rows != rows)
}

test "names that differ by more than a space, a plural or an accent are different foods" {
  (one, other) = each(
    ("olive oil", "olive soil"),
    ("citrus oil", "citrus soil"),
    ("pasta", "paste"),
    ("pate", "pat"),
    ("pizza", "pizza S"),
    ("goose", "geese"),
  )
  expect refusal("[A]\n1 g {one}\n1 g {other}") == "accepted"
}

test "a recipe may have its own name as an ingredient, after describing words and in any spacing" {
  recipes = "[Corn flour]\n1 g {each("organic cornflour", "maize")}\n[Pie]\n1 g organic cornflour\n"
  lists = "[Describing words]\norganic\n[Other names]\nmaize: organic cornflour"
  expect refusal(recipes + lists) == "accepted"
}

const stir_fry =
  "[Stir-fry]\n300 g rice\n200 g peppers\n2 g black pepper\n[Other names]\nblack pepper: pepper"

test "peppers aren't taken for black pepper" {
  expect refusal(stir_fry)
    == "6: “peppers” on line 3 and “pepper” on line 6 differ only by a plural or an accent, so "
      + "rename one, or put both on one line of [Other names]"

  renamed = stir_fry.replace("peppers", "bell peppers")
  expect not can_complete(renamed, "rice, black pepper")
  expect can_complete(renamed, "rice, bell peppers, pepper")
}

test "two spellings are one food only if she says so, or they differ just in case" {
  eggs = "[A]\n300 g rice\n20 g egg\n[B]\n30 g eggs"
  expect refusal(eggs).starts_with("5: “egg” on line 3 and “eggs” on line 5")
  expect refusal("{eggs}\n[Other names]\negg: eggs") == "accepted"
  expect refusal("[A]\n1 g pâté\n1 g pate").starts_with("3: “pâté” on line 2 and “pate” on line 3")
  expect refusal("[A]\n1 g Salt\n1 g salt") == "accepted"
}

// These are all one name in a statement. Those in a row differ only in case, punctuation, spacing
// or how an accent is encoded, and the rows differ by a plural or an accent.
const variants: List<List<Text>> = [
  ["chef's pate", "Chefs  PATE", "chef’s-pate"],
  ["chef's pates", "CHEF'S PATES"],
  ["chef's pâté", "Chef's PÂTÉ", "chef's pa\u{302}te\u{301}"],
  ["chef's pâte"],
]

// A file, and the line and row of each of those spellings that it has.
data Spelled { text: Text = "", uses: List<(Int, Int, Text)> = [] }

fn Spelled.add(edit self, before: Str, row: Int, after: Str) {
  name = sim.one_of(variants[row])
  @text.add(before)
  @uses.push((@text.count("\n") + 1, row, name))
  @text.add(name + after)
}

test "a file loads just when she has put any two different spellings on one line of other names" (
  is_recipe: Bool,
  is_name_first: Bool,
) {
  var file = Spelled { text: "[Allergens]\nmeat: pork, chéf's pates\n" }
  rows = List.filled_by(variants.size, row => row)
  joined = rows.filter(_ => Sim.below(2) == 1)
  for at, row in joined {
    opening = if is_name_first { "[Other names]\n" } else { "[Other names]\nterrine: " }
    file.add(
      if at == 0 { opening } else if at == 1 and is_name_first { ": " } else { ", " },
      row,
      "",
    )
  }

  for dish in 0..1 + Sim.below(2) {
    file.add("\n[Dish {dish}]\n1 g {if is_recipe { "@" } else { "" }}", sim.one_of(rows), "")
  }

  if is_recipe { file.add("\n[", sim.one_of(rows), "]\n1 g pork") }

  used = Set.of(file.uses.map(use => use.1))
  message = refusal(file.text)
  if used.size == 1 or used.all(row => joined.has(row)) {
    expect message == "accepted"
  } else {
    expect file.uses.any(((line, row, name)) => file.uses.any(((other_line, other_row, other)) => {
      row != other_row
        and not (joined.has(row) and joined.has(other_row))
        and message.contains("“{name}” on line {line} and “{other}” on line {other_line} ")
    }))
  }
}

expect refusal("[Egg]\n1 g a\n[Eggs]\n1 g b").starts_with("3: “Egg” on line 1 and “Eggs” on line 3")

expect refusal("[Other names]\na: egg\nb: eggs")
  .starts_with("3: “egg” on line 2 and “eggs” on line 3")

expect refusal("[A]\n1 g salt & pepper\n1 g salt and pepper") == "accepted"

expect refusal(
  "[Curry]\n800 g rice\n50 g spice mixes\n[Spice mix]\n50 g cumin\n5 g mustard\n{samples.four_allergens}"
).starts_with("4: “spice mixes” on line 3 and “Spice mix” on line 4 differ only by a plural")

expect can_complete("[Curry]\n800 g rice\n50 g spice mix", "rice, spice mixes")

fn some_letters(count: Int) -> Text {
  List.filled_by(count, _ => "{Char(u8(Int('a') + Sim.below(26)))}").join("")
}

type Length = Int where 0 <= it <= 6

test "\"es\" after x, ch or sh makes a plural of a word of any length" (length: Length) {
  // A word that ends in "e", such as "axe" or "quiche", has the same plural.
  word = some_letters(length) + sim.one_of<Text>(["x", "ch", "sh"])
  pattern = sim.one_of<Text>(["_", "spice _", "_ paste"])
  (one, many) = (pattern.replace("_", word + each("", "e")), pattern.replace("_", "{word}es"))
  (in_file, typed) = each((one, many), (many, one))
  expect can_complete("[Jar]\n1 g {in_file}", typed)
  expect refusal("[Jar]\n1 g {typed}\n[{in_file}]\n1 g salt").contains("differ only by a plural")
}

const hoi_sin = "[Hoi sin sauce]\n50 g soya beans\n20 g sugar\n{samples.four_allergens}"
  + "[Describing words]\nour own"

expect refusal("[Duck]\n50 g hoisin sauce\n{hoi_sin}")
  == "3: “hoisin sauce” on line 2 and “Hoi sin sauce” on line 3 differ only in their spaces, "
    + "plurals or accents, so rename one, or put both on one line of [Other names]"

expect refusal("[Duck]\n50 g our own hoisin sauce\n{hoi_sin}")
  == "2: our own hoisin sauce looks like a recipe, so write @Hoi sin sauce or rename one of them"

test "corn flour and cornflour aren't ranked apart" {
  pie = "[Pie]\n50 g apples\n30 g corn flour\n30 g cornflour"
  expect refusal(pie).starts_with("4: “corn flour” on line 3 and “cornflour” on line 4 ")

  joined = "{pie}\n[Other names]\ncornflour: corn flour"
  expect can_complete(joined, "cornflour, apples") and not can_complete(joined, "apples, cornflour")

  hyphenated = pie.replace("cornflour", "corn-flour")
  expect can_complete(hyphenated, "corn flour, apples")
  expect not can_complete(hyphenated, "cornflour, apples")
}

test "no regular plural gets a recipe past the need for @" {
  (line, recipe) = each(
    ("stir fries", "Stir fry"),
    ("herb couscouses", "Herb couscous"),
    ("lemon fizzes", "Lemon fizz"),
    ("house XOs", "House XO"),
  )
  expect refusal("[A]\n1 g {line}\n[{recipe}]\n1 g mustard")
    .starts_with("3: “{line}” on line 2 and “{recipe}” on line 3 ")
}

test "a hyphen counts as a space, so corn-flour is refused beside cornflour" {
  expect refusal("[Pie]\n30 g corn-flour\n30 g cornflour")
    .starts_with("3: “corn-flour” on line 2 and “cornflour” on line 3 ")
}

test "a statement can't call a stir fry \"stir fries\"" {
  bowl = "[Bowl]\n500 g rice\n50 g stir fry"
  expect can_complete(bowl, "rice, stir fry")
  expect to_fix(bowl, "rice, stir fries")
    == ["“stir fries” isn't a name in your recipes.", "Add stir fry to the list for Bowl."]
}
