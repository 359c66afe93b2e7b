// A sign beside a share changes what it says, so it's never allowed.
import ./advice
import ./book { Book }
import ./label { Label }
import ./rewrite
import ./samples

fn label_for(recipes: Str, text: Str) -> Label {
  book = Frozen.of(Book.read(recipes))
  Label.new(book, book.dishes[0], text)
}

fn to_fix(label: Label) -> List<Text> {
  label.report.findings.map(
    finding => advice.for_finding(label.book, label.dish, label.text(), finding)
  )
}

fn remove(sign: Str) -> Text { "“{sign}”: Remove this sign, since a share has to be exact." }

const bean_pot = samples.chilli_beans("601 g", "14 g")

expect label_for(bean_pot, "beans, tomatoes - 35%, butter (milk), chilli oil 1.4%").mark_complete()

test "a share with a sign can't be completed, and she's told only to remove the sign" {
  (ending, sign) = each(
    (", chilli oil <2%", "<"),
    (", chilli oil <1%", "<"),
    (", chilli oil (<1%)", "<"),
    (", ~1% chilli oil", "~"),
    (", chilli oil 1%+", "+"),
    (" ≥4%, chilli oil", "≥"),
  )
  var label = label_for(bean_pot, "beans, tomatoes - 35%, butter (milk){ending}")
  expect not label.mark_complete()
  expect to_fix(label) == [remove(sign)]
}

// Returns the statement that results, or why there's none.
fn flattened(text: Str) -> Text {
  label =
    label_for("[Salad]\n720 g lentils\n280 g @dressing\n[dressing]\n955 g vinegar\n45 g salt", text)
  change = rewrite.flatten(label.book, label.report, label.report.rows[1]) catch refusal {
    return advice.for_refusal("dressing", refusal)
  }

  change.applied_to(text)
}

expect flattened("lentils, dressing (vinegar, salt <5%)")
  == "Remove the sign beside the share first."

expect flattened("lentils, dressing (vinegar, salt 5%)") == "lentils, vinegar, salt 1%"
