// A Session runs the view with no terminal.
import ./book { Book }
import ./samples

const down = "\x1b[B"
const escape = "\x1b"

type Screen { app: App, session: ui.Session }

fn Screen.new() -> Screen {
  book = Frozen.of(Book.read(samples.recipes))
  app = App { labels: book.dishes.map(dish => Label.new(book, dish, "")) }
  Screen { app, session: ui.Session.new((100, 30)) }
}

// Opens the first dish, and pastes a statement.
fn Screen.with_statement(text: Str) -> Screen {
  var screen = Screen.new()
  _ = screen.press("\r\x1b[200~{text}\x1b[201~")
  screen
}

fn Screen.frame(edit self) -> tui.Frame {
  @session.render((edit provider) => with ui.View = edit provider { show(edit @app) })
}

// Returns the text on the screen afterward.
fn Screen.press(edit self, keys: Str) -> Text {
  @session.send_keys(keys)
  @frame().text()
}

fn Screen.text_where(edit self, is_wanted: fn(Style) -> Bool) -> List<Text> {
  @frame().runs().flat_map(row => row.filter(run => is_wanted(run.style)).map(run => run.text))
}

test "the first screen lists each recipe with its allergens" {
  var screen = Screen.new()
  lines = screen.press("").lines().map(line => line.words().list().join(" "))
  expect lines.any(line => line.contains("Chicken Caesar milk, egg, fish, mustard Not started"))
  expect screen.press("{down}{down}\r").contains("Add rapeseed oil to the list for")
}

test "the statement is checked as it's typed, and letters aren't taken as commands" {
  var screen = Screen.new()
  shown = screen.press("\rsalt, chicken, lettuce, cq")
  expect shown.contains("↕ salt")
    and shown.contains("✓ chicken")
    and shown.contains("✗ parmesan MILK")
  expect shown.contains("Move “salt” to just after chicken.")
  expect screen.text_where(style => style.underline and style.color is :red).first_items(3)
    == ["salt", "lettuce", "cq"]
}

test "allergens are emphasized in the statement" {
  var screen = Screen.with_statement(samples.caesar)
  expect screen.text_where(style => style.bold and style.color is :yellow).first_items(5)
    == ["egg", "mustard", "milk", "fish", "milk"]
}

test "a hidden allergen keeps the label a draft until it's named" {
  var screen = Screen.with_statement(samples.caesar.replace(" (fish)", ""))
  expect screen.press("\r").contains("These allergens are missing: fish.")
  expect screen.press("\t\t\r (fish)").contains("Draft, all correct")
  expect screen.press("\r").contains("The label is complete.")
  expect screen.press(escape).contains("Complete")
  expect screen.press("\r ").contains("Draft, all correct")
}

test "a sauce is flattened and regrouped from the recipe, and each step can be undone" {
  var screen = Screen.with_statement(samples.caesar)
  expect screen.press("\tf").contains("Choose a sauce first: chicken is a single ingredient.")

  shown = screen.press("{down}{down}f")
  expect shown.contains("≡ Caesar dressing") and shown.contains("Draft, all correct")
  expect shown.lines().any(line => line.contains("✓ parmesan") and line.contains(" 24 g"))
  flat = copy screen.app.label().text()
  expect flat.count("parmesan") == 1

  expect screen.press("g").contains("Regrouped Caesar dressing.")
  expect screen.app.label().text().count("parmesan") == 2
  _ = screen.press("u")
  expect screen.app.label().text() == flat
  _ = screen.press("u")
  expect screen.app.label().text() == samples.caesar
}

test "no keys make the screen fail, or complete a wrong label" (choices: List<u8>) {
  var screen = Screen.with_statement(samples.caesar)
  for choice in choices.first_items(25) {
    events = screen.session.active_events()
    screen.session.send_event(events[choice % events.size])
    _ = screen.frame()
    for label in screen.app.labels {
      expect not label.is_complete or label.text().contains("anchovies (fish)")
    }
  }
}
