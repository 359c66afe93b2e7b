// A Session runs the view with no terminal.
import sim
import ./book { Book }
import ./samples

const down = "\x1b[B"
const escape = "\x1b"

type Screen { app: App, session: ui.Session }

fn Screen.new(recipes: Str = samples.recipes, size: (Size, Size) = (100, 30)) -> Screen {
  book = Frozen.of(Book.read(recipes))
  app = App { labels: book.dishes.map(dish => Label.new(book, dish, "")) }
  Screen { app, session: ui.Session.new(size) }
}

// Opens the first dish, and pastes a statement.
fn Screen.with_statement(text: Str) -> Screen {
  var screen = Screen.new()
  _ = screen.press("\r\x1b[200~{text}\x1b[201~")
  screen
}

fn Screen.frame(edit self) -> tui.Frame {
  @session.render((edit provider) => with ui.View = edit provider { show(edit @app) })
}

// Returns the text on the screen afterward.
fn Screen.press(edit self, keys: Str) -> Text {
  @session.send_keys(keys)
  @frame().text()
}

fn Screen.text_where(edit self, is_wanted: fn(Style) -> Bool) -> List<Text> {
  @frame().runs().flat_map(row => row.filter(run => is_wanted(run.style)).map(run => run.text))
}

test "the first screen lists each recipe with its allergens" {
  var screen = Screen.new()
  lines = screen.press("").lines().map(line => line.words().list().join(" "))
  expect lines.any(line => line.contains("Chicken Caesar milk, egg, fish, mustard Not started"))
  expect screen.press("{down}{down}\r").contains("Add rapeseed oil to the list for")
}

test "the statement is checked as it's typed, and letters aren't taken as commands" {
  var screen = Screen.new()
  shown = screen.press("\rsalt, chicken, lettuce, cq")
  expect shown.contains("↕ salt")
    and shown.contains("✓ chicken")
    and shown.contains("✗ parmesan MILK")
  expect shown.contains("Move “salt” to just after chicken.")
  expect screen.text_where(style => style.underline and style.color is :red).first_items(3)
    == ["salt", "lettuce", "cq"]
}

test "allergens are emphasized in the statement" {
  var screen = Screen.with_statement(samples.caesar)
  expect screen.text_where(style => style.bold and style.color is :yellow).first_items(5)
    == ["egg", "mustard", "milk", "fish", "milk"]
}

test "a hidden allergen keeps the label a draft until it's named" {
  var screen = Screen.with_statement(samples.caesar.replace(" (fish)", ""))
  expect screen.press("\r").contains("These allergens are missing: fish.")
  expect screen.press("\t\t\r (fish)").contains("Draft, all correct")
  expect screen.press("\r").contains("The label is complete.")
  expect screen.press(escape).contains("Complete")
  expect screen.press("\r ").contains("Draft, all correct")
}

test "a sauce is flattened and regrouped from the recipe, and each step can be undone" {
  var screen = Screen.with_statement(samples.caesar)
  expect screen.press("\tf").contains("Choose a sauce first: chicken is a single ingredient.")

  shown = screen.press("{down}{down}f")
  expect shown.contains("≡ Caesar dressing") and shown.contains("Draft, all correct")
  expect shown.lines().any(line => line.contains("✓ parmesan") and line.contains(" 24 g"))
  flat = copy screen.app.label().text()
  expect flat.count("parmesan") == 1

  expect screen.press("g").contains("Regrouped Caesar dressing.")
  expect screen.app.label().text().count("parmesan") == 2
  _ = screen.press("u")
  expect screen.app.label().text() == flat
  _ = screen.press("u")
  expect screen.app.label().text() == samples.caesar
}

test "no keys make the screen fail, or complete a wrong label" (choices: List<u8>) {
  var screen = Screen.with_statement(samples.caesar)
  for choice in choices.first_items(25) {
    events = screen.session.active_events()
    screen.session.send_event(events[choice % events.size])
    _ = screen.frame()
    for label in screen.app.labels {
      expect not label.is_complete or label.text().contains("anchovies (fish)")
    }
  }
}

// Returns whatever the screen has in quotes.
fn quoted(shown: Str) -> Set<Text> {
  Set.of(shown.split_text("“").list()[1..].map(part => copy part.cut_text("”").0))
}

// Each is how her list spells a name, and an ingredient that it's found in. The first three are
// allergens, which may also be listed under each other.
const listed_and_used: List<(Text, Text)> = [
  ("lupin", "lupin flour"),
  ("Mustard", "mustardseed"),
  ("celery", "wild celery"),
  ("oats", "oat bran"),
  ("crème", "double creme"),
  ("prawns", "shrimp paste"),
  ("anchovies", "garum"),
]

// The names after an allergen's colon, and the ingredient that it makes an exception for.
data AllergenLine { sources: List<Int>, exception: Int }

fn holds(lines: [AllergenLine], allergen: Int, ingredient: Int) -> Bool {
  var reached = Set.of([allergen])
  for _ in lines {
    for id, line in lines {
      if reached.has(id) { reached.extend(line.sources) }
    }
  }

  reached.has(ingredient) and lines[allergen].exception != ingredient
}

test "just the entries of the allergen list that match no ingredient are named" (
  is_used: [Bool; 7],
) {
  used = List.filled_by(is_used.size, at => at).filter(at => is_used[at])
  var file =
    "[Other names]\nprawns: shrimp\ngarum: anchovy sauce\n[Jar]\n1 g @base\n[Base]\n1 g rice\n"
  for at in used { file.add("1 g {listed_and_used[at].1}\n") }

  lines = List.filled_by(3, _ => AllergenLine {
    sources: List.filled_by(Sim.below(4), _ => Sim.below(is_used.size)),
    exception: Sim.below(is_used.size - 1),
  })

  file.add("[Allergens]\n")
  var expected = Set<Text>()
  for id, line in lines {
    sources = line.sources.map(at => listed_and_used[at].0).join(", ")
    file.add("{listed_and_used[id].0}: {sources}, not {listed_and_used[line.exception].1}\n")
    holders = used.filter(at => holds(lines, id, at))
    if holders.is_empty() { _ = expected.add(listed_and_used[id].0) }
    for source in line.sources {
      if not holders.any(at => at == source or (source < lines.size and holds(lines, source, at))) {
        _ = expected.add(listed_and_used[source].0)
      }
    }
  }

  var screen = Screen.new(file)
  expect quoted(screen.press(sim.one_of(["", down, "x", "\t"]))) == expected
}

test "every unmatched entry can be read, however many there are and however small the screen is" {
  (count, size) = (each(1, 40, 300), each((100, 30), (80, 24), (40, 10)))
  entries = List.filled_by(count, number => "spare{number}")
  var screen = Screen.new("[Jar]\n1 g milk\n[Allergens]\nmilk: {entries.join(", ")}", size)
  var seen = quoted(screen.press("\t"))
  for _ in 0..count / 2 { seen.add_all(quoted(screen.press(down))) }
  expect seen == Set.of(entries)
  expect screen.press("").contains("Jar")
}

test "the keys go back to the recipes after the unmatched entries have had them" {
  var screen = Screen.new()
  expect screen.press("{down}\t{down}\r").starts_with(" Caesar dressing")
  _ = screen.press(escape)
  expect screen.press("{down}\r").starts_with(" Mayonnaise")
}

test "a bad heading is under \"To fix\", with what's allowed" {
  var screen = Screen.new("[Eggless pie]\n1 g egg\n[Allergens]\negg", (400, 20))
  (heading, advice) = each(
    ("Our best", "only be “Ingredients”, or a name of the dish, as in “Eggless pie” or"),
    ("Eggless pie", "denies the egg in the jar. Use “Ingredients”"),
  )
  shown = screen.press("\r{heading}: egg\r")
  expect shown.contains(advice) and shown.contains("Not complete: 1 thing to fix.")
}

// Flattens the brine in a statement, and returns the screen and the statement afterward.
fn with_brine_flattened(text: Str) -> (Text, Text) {
  var screen = Screen.new("""
    [Ham]
    300 g pork
    100 g @brine
    20 g salt
    [Brine]
    90 g water
    10 g salt
    [Other names]
    salt: sea salt
    [Describing words]
    organic
    """)
  shown = screen.press("\r{text}\t{down}f")
  (shown, screen.app.label().text())
}

test "flattening doesn't call all of the salt organic, or none of it" {
  text = each("pork, brine (water, salt), organic salt", "pork, brine (water, organic salt), salt")
  (shown, after) = with_brine_flattened(text)
  expect after == text
  expect shown.lines().any(line => line.contains("“organic salt”") and line.contains("“salt”"))
}

expect with_brine_flattened("pork, brine (water, organic sea salt), organic salt").1
  == "pork, water, organic salt"

test "flattening asks for the brackets to be fixed before a sign, and leaves the text" {
  var screen = Screen.new(samples.dressed_lentils)
  text = "lentils, dressing (vinegar, salt <5%"
  expect screen.press("\r{text}\t{down}f").contains("Fix the brackets and commas first.")
  expect screen.app.label().text() == text
}

test "flattening keeps a repeat's list in her own brackets, and one undo takes it all back" {
  var screen = Screen.new(samples.lentils("945 g", "5 g"))
  list = `{(90%) rapeseed oil; chillies (10%)}`
  text = "Ingredients: Lentils; dressing [vinegar; chilli oil {list}]; chilli oil 0.5%."
  expect screen.press("\r{text}\t{down}fc").contains("The label is complete.")
  expect screen.app.label().text() == "Ingredients: Lentils; vinegar; chilli oil 1.5% {list}."
  _ = screen.press("u")
  expect screen.app.label().text() == text
}

test "\"To fix\" gives a share in grams per 100 g where that's needed or was used" {
  var screen = Screen.new(samples.ketchup("1480 g"), (200, 20))
  (typed, advice) = each(
    ("148%", "Write (148 g per 100 g) after tomatoes, in place of 148%."),
    ("(48g per 100g)", "Change 48 g per 100 g to 148 g per 100 g for tomatoes."),
  )
  shown = screen.press("\rtomatoes {typed}, sugar\r")
  expect shown.contains(advice) and shown.contains("Not complete: 1 thing to fix.")
}

test "\"To fix\" says that water boils away" {
  var screen = Screen.new(samples.soup("makes 920 g"), (200, 20))
  shown = screen.press("\rcarrots 65%, onions, butter (milk), water\r")
  expect shown.contains("“water” boils away in soup, so leave it out.")
  expect shown.contains("Not complete: 1 thing to fix.")
}

// Returns the recipe panel's lines for a statement, with single spaces between their words.
fn recipe_panel(recipes: Str, text: Str) -> List<Text> {
  var screen = Screen.new(recipes, (80, 24))
  screen.press("\r{text}")
    .lines()
    .filter(line => line.count("│") == 4)
    .map(line => line.split_text("│").list()[1].words().list().join(" "))
    .filter(line => not line.is_empty())
}

test "the recipe panel shows the water that's left, and what the dish makes" {
  expect recipe_panel(samples.soup("makes 1.4 kg"), "carrots")
    == ["✓ carrots 600 g", "✗ water 480 g", "✗ onions 300 g", "✗ butter MILK 20 g", "Makes 1400 g"]
}

test "the recipe panel shows what's strained out of a sauce" {
  expect recipe_panel(samples.risotto, "stock (water, bones, celery), rice") == [
    "✓ stock CELERY 1000 g",
    "✓ water 1000 g",
    "✓ bones (strained out) 750 g",
    "✓ celery (strained out) CELERY 50 g",
    "✓ rice 800 g",
    "Makes 1800 g",
  ]
}

test "a row is partly strained out if it combines some that is with some that isn't" {
  recipes = samples.stew.replace("1200 g beef", "1200 g beef\n10 g celery")
  expect recipe_panel(recipes, "beef, water, bones, celery") == [
    "✓ beef 1200 g",
    "✓ water 1000 g",
    "✓ bones (strained out) 750 g",
    "✓ celery (partly strained out) CELERY 60 g",
    "≡ stock CELERY flattened",
    "Makes 2000 g",
  ]
}

test "all that's in a strained sauce is strained out with it, and boiled water isn't counted" {
  recipes = samples.stew.replace("@stock", "@stock (strained out)").replace("2 kg", "1 kg")
  expect recipe_panel(recipes, each("beef, water, bones", "beef, stock (water)"))
      .count(line => line.contains("(strained out)"))
    == 4
}

test "a long name leaves room for its note and its allergens" {
  name = "outer leaves and trimmings of celery"
  expect recipe_panel("[A]\n9 g water\n1 g {name} (strained out)\n[Allergens]\ncelery", "water")
    == ["✓ water 9 g", "✗ {name} 1 g", "(strained out) CELERY", "Makes 9 g"]
}

test "the recipe panel ticks a sauce that's rightly named alone, and says why" {
  (oil, typed, row) = each(
    ("15 g", "chilli oil", "✓ chilli oil under 2% 15 g"),
    ("15 g", "chilli oil 1%", "! chilli oil under 2% 15 g"),
    ("15 g", "chilli oil (rapeseed oil, chillies)", "✓ chilli oil 15 g"),
    ("15 g", "", "✗ chilli oil 15 g"),
    ("25 g", "chilli oil", "! chilli oil 25 g"),
  )
  expect recipe_panel(samples.chilli_beans(oil: oil), "beans, tomatoes, butter (milk), {typed}")[3]
    == row
}

test "a small sauce isn't ticked while it hides an allergen" {
  text = "Chicken, Caesar dressing (Worcestershire sauce)"
  expect recipe_panel(samples.recipes, text).has("! Worcestershire sauce FISH 6 g")
}

expect recipe_panel("[A]\n99 g rice\n1 g @b (strained out)\n[b]\n1 g thyme", "rice, b")[1]
  == "✓ b under 2% (strained out) 1 g"
