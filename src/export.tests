import html as entities
import ./chef { Chef }
import ./helpers { label_for }
import ./kitchen { Kitchen }

fn draft_for(ingredient: Str, text: Str) -> Label {
  allergens = "[Allergens]\nmilk: butter, not coconut milk\nnuts: pecans, not coconut milk\ntree nuts: pecans\n卵"
  label_for("[Fish & chips]\n2 g coconut milk\n1 g {ingredient}\n{allergens}", text)
}

fn complete_label(ingredient: Str, text: Str) -> Label {
  var label = draft_for(ingredient, text)
  expect label.mark_complete()
  label
}

test "only the allergens change, and they stand out in any style" {
  (ingredient, typed, exported) = each(
    ("butter", "Coconut milk and butter (milk). ", "Coconut milk and butter (MILK).\n"),
    ("butter", "COCONUT MILK, BUTTER (milk)", "COCONUT MILK, BUTTER (*MILK*)\n"),
    (
      "butter",
      "Ingredients: COCONUT MILK and BUTTER (milk)",
      "Ingredients: COCONUT MILK and BUTTER (*MILK*)\n",
    ),
    ("UHT milk", "coconut milk, UHT milk", "coconut milk, UHT MILK\n"),
    ("tree nuts", "coconut milk, tree nuts", "coconut milk, TREE NUTS\n"),
    ("卵", "coconut milk, 卵", "coconut milk, *卵*\n"),
  )
  expect plain_text(complete_label(ingredient, typed)) == exported
}

test "the page has allergens in bold, and nothing typed becomes markup" {
  page = html(draft_for("butter", "<i>: coconut milk & butter (milk)"))
  expect page.text().contains(">&lt;i&gt;: coconut milk &amp; butter (<b>milk</b>)</p>")
  expect page.text().contains("<title>Fish &amp; chips</title>")
}

// Returns the page's paragraph as a reader sees it, with what's bold between ‹ and ›.
fn read_page(page: Html) -> Text {
  (_, some(rest)) = page.text().cut_text(`pre-line">`) else panic("the page has a paragraph")
  paragraph = (rest.strip_suffix("</p>\n") else panic("nothing follows the paragraph"))
    .replace("<b>", "‹")
    .replace("</b>", "›")
  expect not paragraph.contains("<")
  entities.unescape(paragraph)
}

// Replaces each allergen in a model's text.
fn with_allergens(marked: Str, change: fn(Str) -> Text) -> Text {
  var text = ""
  for part in marked.split_text("›") {
    (before, allergen) = part.cut_text("‹")
    text.add(before)
    if allergen is some(name) { text.add(change(name)) }
  }

  text
}

test "both exports are the statement, with just its allergens emphasized" (
  recipes: Kitchen,
  uses_capitals: Bool,
  saves_room: Bool,
) {
  cook = Chef { kitchen: recipes, uses_capitals, saves_room }
  draft = cook.write()
  var label = cook.label(draft.text())
  expect label.mark_complete()
  expect read_page(html(label)) == draft.marked()

  is_in_capitals =
    uses_capitals and with_allergens(draft.list.marked(), _ => "").chars.any(unicode.is_upper)
  has_small_letters = with_allergens(draft.marked(), _ => "").chars.any(unicode.is_lower)
  mark = if is_in_capitals or not has_small_letters { "*" } else { "" }
  expected = with_allergens(draft.marked(), name => "{mark}{unicode.upper(name)}{mark}")
  expect plain_text(label) == "{expected.trim()}\n"

  // This goes by the recipes, and not by what the chef meant to write.
  for (ingredient, allergen) in [
    (kitchen.egg, "EGG"),
    (kitchen.tahini, "SESAME"),
    (kitchen.tahini, "TREE"),
  ] {
    is_in_jar = recipes.holds(kitchen.dish, ingredient)
    expect unicode.upper(read_page(html(label))).contains("‹{allergen}") == is_in_jar
    expect not is_in_jar or plain_text(label).contains("{mark}{allergen}")
  }
}

test "a heading with any characters reaches the page unchanged" (heading: Text) {
  // The others would end the heading, and read_page has its own use for the last two.
  typed = heading.chars
    .filter(char => not `:,;()[]{}‹›`.contains("{char}"))
    .map(char => "{char}")
    .join("")
  expect read_page(html(draft_for("milk", "{typed}: coconut milk, milk")))
    == "{typed}: coconut milk, ‹milk›"
}
