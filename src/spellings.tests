// Generates two spellings of a name, or of two names, and reads a file that has both.
import sim
import ./book { Book }
import ./helpers { refusal }

// Those in a row differ only by a space, a plural or an accent. No two rows begin alike.
const forms: List<List<Text>> = [
  ["hoisin", "hoi sin", "hoisins"],
  ["peanut", "peanuts", "pea nuts"],
  ["chilli", "chillies", "chillis"],
  ["mix", "mixes"],
  ["fry", "fries"],
  ["brioche", "brioches"],
  ["couscous", "cous cous", "couscouses"],
  ["meatloaf", "meat loaves"],
  ["crème", "cremes"],
  ["ewe", "ewe’s", "ewes"],
  ["XO", "X O", "XOs"],
  ["sauce", "sauces"],
  ["spritz", "spritzes"],
  ["tomato", "tomatoes"],
]

type Row = Int where 0 <= it < 14
type Rows = List<Row> where 1 <= it.size <= 3

fn spelled(rows: [Row], gaps: [Text]) -> Text {
  var name = ""
  for at, row in rows {
    if at > 0 { name.add(sim.one_of(gaps)) }
    name.add(sim.one_of(forms[row]))
  }

  name
}

fn spaced(rows: [Row]) -> Text { spelled(rows, [" "]) }

fn spaced_anyhow(rows: [Row]) -> Text { spelled(rows, [" ", ""]) }

test "two spellings of a name are refused, unless they share a line of other names" (rows: Rows) {
  names = [spaced(rows), spaced_anyhow(rows)]
  (one, other) = each((names[0], names[1]), (names[1], names[0]))
  if one.replace("’", "") == other.replace("’", "") { return }

  file = "[A]\n1 g {one}\n[B]\n1 g {other}\n[Other names]\n"
  expect refusal(file + each("", "{one}: filler", "{one}: filler\n{other}: padding"))
    .starts_with("4: “{one}” on line 2 and “{other}” on line 4 ")

  book = Book.read("{file}filler: {one}, {other}")
  expect book.pantry.foods.count(food => not food.is_recipe()) == 1
}

const descriptions: List<Text> = ["", "our own ", "ourown ", "home made ", "our own homemade"]

test "a line with no @ loads just when it isn't a recipe, however it's spelled and described" (
  rows: Rows,
  other_rows: Rows?,
  is_other_name: Bool,
) {
  line_rows = other_rows else rows
  (recipe, name) =
    each((spaced(rows), spaced_anyhow(line_rows)), (spaced_anyhow(rows), spaced(line_rows)))
  heading = if is_other_name { "[Other names]\ndip: {recipe}\n[Dip]" } else { "[{recipe}]" }
  line = sim.one_of(descriptions) + name
  file = "[Jar]\n1 g {line}\n{heading}\n1 g mustard\n[Describing words]\nour own, homemade"
  expect (refusal(file) == "accepted") == (line_rows != rows)
}

test "names that differ by more than that are different foods" {
  (one, other) = each(
    ("olive oil", "olive soil"),
    ("citrus oil", "citrus soil"),
    ("pasta", "paste"),
    ("pate", "pat"),
    ("pizza", "pizza S"),
    ("goose", "geese"),
  )
  expect refusal("[A]\n1 g {one}\n1 g {other}") == "accepted"
}

test "a recipe may have its own name as an ingredient, after describing words and in any spacing" {
  recipes = "[Corn flour]\n1 g {each("organic cornflour", "maize")}\n[Pie]\n1 g organic cornflour\n"
  lists = "[Describing words]\norganic\n[Other names]\nmaize: organic cornflour"
  expect refusal(recipes + lists) == "accepted"
}
