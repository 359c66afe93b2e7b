import ./advice
import ./export
import ./label { Label }
import ./samples { chilli_beans, lentils }

fn label_for(recipes: Str, text: Str) -> Label {
  book = Frozen.of(Book.read(recipes))
  Label.new(book, book.dishes[0], text)
}

// Returns what's under "To fix". The label has to complete just when that's nothing.
fn to_fix(recipes: Str, text: Str) -> List<Text> {
  var label = label_for(recipes, text)
  expect label.mark_complete() == label.report.findings.is_empty()
  label.report.findings.map(finding => advice.for_finding(label.book, label.dish, text, finding))
}

const pot = "beans, tomatoes, butter (milk), chilli oil"
const list_the_oil = "List what's in “chilli oil” in brackets, or flatten it."

test "a sauce that's under 2% may be named alone" {
  ending = each("", " 1.5%", " (rapeseed oil, chillies)")
  var label = label_for(chilli_beans(), pot + ending)
  expect label.mark_complete()
  expect export.plain_text(label) == "beans, tomatoes, butter (MILK), chilli oil{ending}\n"
}

test "its name, its order, its percentage and any list are checked as ever" {
  (text, advice) = each(
    ("{pot} (rapeseed oil)", "Add chillies to the list for chilli oil."),
    ("{pot} 1%", "Change 1% to 2% for chilli oil."),
    ("beans, tomatoes, chilli oil, butter (milk)", "Move “chilli oil” to just after butter."),
    ("beans, tomatoes, butter (milk)", "Add chilli oil to the list for bean pot."),
    ("beans, tomatoes, butter (milk), rapeseed oil", "Add chillies to the list for bean pot."),
  )
  expect to_fix(chilli_beans(), text) == [advice]
}

expect to_fix(chilli_beans("595 g", "20 g"), pot) == [list_the_oil]
expect to_fix(chilli_beans("595.001 g", "19.999 g"), pot) == []
expect to_fix(chilli_beans(makes: "makes 750 g"), pot) == [list_the_oil]
expect to_fix(chilli_beans(makes: "makes 751 g"), pot) == []

test "a sauce inside another goes by its share of the jar" {
  expect to_fix(lentils(), "lentils, dressing (vinegar, chilli oil)") == []
  expect to_fix(lentils(), "lentils, dressing")
    == ["List what's in “dressing” in brackets, or flatten it."]
}

test "a sauce that comes to 2% needs its list wherever it's named" {
  (inner, outer) = (each("", " (rapeseed oil, chillies)"), each("", " (rapeseed oil, chillies)"))
  text = "lentils, dressing (vinegar, chilli oil{inner}), chilli oil{outer}"
  expect to_fix(lentils("938 g", "12 g"), text)
    == List<Text>.filled([inner, outer].count(list => list.is_empty()), list_the_oil)
  expect to_fix(lentils("945 g", "5 g"), text) == []
}
