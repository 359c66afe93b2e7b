// Describing words, in a statement and in the recipe file. The generated phrases and names are made
// of the same few words, so that they overlap in every way.
import sim
import ./book { Book }
import ./helpers { can_complete, refusal }
import ./samples

const vocabulary: List<Text> = ["hot", "smoked", "red"]

fn some_words(count: Int) -> List<Text> { List.filled_by(count, _ => sim.one_of(vocabulary)) }

type Count = Int where 2 <= it <= 6

fn some_phrases(count: Count) -> List<List<Text>> {
  List.filled_by(count, _ => some_words(1 + Sim.below(2)))
}

// Describing phrases one after another, and then any words, which may look like more of them.
fn some_name(phrases: [List<Text>]) -> List<Text> {
  List.filled_by(Sim.below(3), _ => sim.one_of(phrases)).flat_map(phrase => phrase)
    + some_words(Sim.below(3))
    + ["paste"]
}

fn is_made_of(start: [Text], phrases: [List<Text>]) -> Bool {
  start.is_empty() or phrases.any(phrase => {
    start.first_items(phrase.size) == phrase and is_made_of(start[phrase.size..], phrases)
  })
}

// Returns some of a name's endings, longest first, and whether describing phrases lead up to each.
fn some_endings(name: [Text], phrases: [List<Text>]) -> List<(Text, Bool)> {
  List
    .filled_by(name.size, at => (name[at..].join(" "), is_made_of(name[..at], phrases)))
    .filter(_ => Sim.below(2) == 1)
}

fn section(phrases: [List<Text>]) -> Text {
  "[Describing words]\n{phrases.map(phrase => phrase.join(" ")).join(", ")}\n"
}

test "a statement's name is the longest food that comes after nothing but describing words" (
  count: Count,
) {
  phrases = some_phrases(count)
  name = some_name(phrases)
  foods = some_endings(name, phrases)
  lines = foods.map(food => "1 g {food.0}\n").join("")
  book = Book.read("[Jar]\n1 g salt\n{lines}{section(phrases)}")
  expect book.find(words.split(name.join(" "))).map(food => copy book.name(food))
    == foods.first_where(food => food.1)?.0
}

test "a line with no @ is refused just when it's a recipe after nothing but describing words" (
  count: Count,
) {
  phrases = some_phrases(count)
  name = some_name(phrases)
  sauces = some_endings(name, phrases)
  recipes = sauces.map(sauce => "[{sauce.0}]\n1 g salt\n").join("")
  refused_at: Int? = {
    _ = Book.read("[Jar]\n1 g {name.join(" ")}\n{recipes}{section(phrases)}")
    none
  } catch mistake {
    mistake.line_number
  }

  expect refused_at == if sauces.any(sauce => sauce.1) { 2 } else { none }
}

test "an ingredient holds the allergens of each name that comes after nothing but describing words" (
  count: Count,
) {
  phrases = some_phrases(count)
  name = some_name(phrases)
  endings = some_endings(name, phrases)
  listed = endings.map(ending => "lupin {ending.0.count(" ")}")
  other_names = endings.map(ending => "{ending.0}: lupin {ending.0.count(" ")} flour\n").join("")
  book = Book.read(
    "[Jar]\n1 g {name.join(" ")}\n[Allergens]\n{listed.join("\n")}\n[Other names]\n{other_names}"
      + section(phrases)
  )
  held = book.allergens_in(book.dishes[0])
  for id, (_, is_described) in endings { expect held.has(id) == is_described }
}

expect refusal("[Slaw]\n1 g our own mayo\n[Mayo]\n1 g egg\n[Describing words]\nour own")
  == "2: our own mayo looks like a recipe, so write @Mayo or rename one of them"

const hot_smoked = "[Smoked chilli sauce]\n9 g chillies\n1 g mustard\n{samples.four_allergens}"
  + "[Describing words]\nhot, hot smoked, organic"

expect refusal("[Stew]\n800 g beans\n50 g hot smoked chilli sauce\n{hot_smoked}")
  == "3: hot smoked chilli sauce looks like a recipe, so write @Smoked chilli sauce or rename one "
    + "of them"

expect refusal("[Rice]\n1 g organic rice\n{hot_smoked}") == "accepted"

expect can_complete(
  "[Stew]\n800 g beans\n20 g smoked paprika\n5 g paprika\n{hot_smoked}",
  "beans, hot smoked paprika, paprika",
)

test "a recipe is found after a describing word that has no space, but not after any other word" {
  recipes = "[Salad]\n50 g _\n[Corn]\n1 g maize\n[Describing words]\nsweet"
  expect refusal(recipes.replace("_", "sweetcorn"))
    == "2: sweetcorn looks like a recipe, so write @Corn or rename one of them"
  expect refusal(recipes.replace("_", "baby corn")) == "accepted"
}
