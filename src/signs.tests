// A sign beside a share changes what it says, so it's never allowed.
import sim
import ./advice
import ./helpers { can_complete, label_for, to_fix }
import ./rewrite
import ./samples

fn remove(sign: Str) -> Text { "“{sign}”: Remove this sign, since a share has to be exact." }

const bean_pot = samples.chilli_beans("601 g", "14 g")

expect can_complete(bean_pot, "beans, tomatoes - 35%, butter (milk), chilli oil 1.4%")

test "a share with a sign can't be completed, and she's told only to remove the sign" {
  (ending, sign) = each(
    (", chilli oil <2%", "<"),
    (", chilli oil <1%", "<"),
    (", chilli oil (<1%)", "<"),
    (", ~1% chilli oil", "~"),
    (", chilli oil 1%+", "+"),
    (" ≥4%, chilli oil", "≥"),
  )
  text = "beans, tomatoes - 35%, butter (milk){ending}"
  expect not can_complete(bean_pot, text) and to_fix(bean_pot, text) == [remove(sign)]
}

const salad = samples.dressed_lentils

test "a minus sign beside a share has to be removed, but a dash doesn't" {
  expect to_fix(salad, "lentils, dressing (vinegar, salt \u{2212}5%)") == [remove("\u{2212}")]
  expect can_complete(salad, "lentils, dressing (vinegar, salt \u{2013}5%)")
}

// Returns the statement that results, or why there's none.
fn flattened(text: Str) -> Text {
  label = label_for(salad, text)
  change = rewrite.flatten(label.book, label.report, label.report.rows[1]) catch refusal {
    return advice.for_refusal("dressing", refusal)
  }

  change.applied_to(text)
}

expect flattened("lentils, dressing (vinegar, salt <5%)")
  == "Remove the sign beside the share first."

expect flattened("lentils, dressing (vinegar, salt 5%)") == "lentils, vinegar, salt 1%"

const signs: List<Text> = ["<", ">", "≤", "≥", "~", "≈", "+", "±", "≠", "×", "＜", "⩽"]
const other_marks: List<Text> = [" ", "\n", "\u{a0}", "\u{200b}", "-", "–", "—", "*", "="]

// Every place for a share, with marks on each side of it at ‹ and ›.
const places: List<Text> = [
  "Ingredients:‹60% ›beans, tomatoes, butter (milk), chilli oil",
  "beans, tomatoes ‹35%›, butter (milk), chilli oil",
  "beans, tomatoes ‹(35 %)›; butter (milk), chilli oil",
  "beans, tomatoes, butter ‹3,5%› (milk), chilli oil",
  "beans, tomatoes, butter (milk)‹4%› and chilli oil",
  "beans, tomatoes, butter (milk) & ‹1%› chilli oil",
  "beans, tomatoes, butter (milk), chilli oil ‹(1.4 g per 100 g)›.",
  "beans, tomatoes, butter (milk), chilli oil (‹90%› rapeseed oil, chillies)",
  "beans, tomatoes, butter (milk), chilli oil (rapeseed oil, chillies ‹10%›)",
]

// A share's own brackets have never been allowed to hold other marks.
const places_in_brackets: List<Text> = [
  "beans, tomatoes (‹35%›), butter (milk), chilli oil",
  "beans, tomatoes, butter [‹3.5 g per 100 g›] (milk), chilli oil",
  "beans, tomatoes, butter (milk), chilli oil (‹1%›) (rapeseed oil, chillies)",
]

type Marks = List<Bool> where it.size <= 3

fn some_marks(are_signs: Marks) -> List<Text> {
  are_signs.map(is_sign => sim.one_of(if is_sign { signs } else { other_marks }))
}

test "a true share passes, and can be rewritten, just when no mark beside it is a sign" (
  signs_before: Marks,
  signs_after: Marks,
) {
  (before, after) = (some_marks(signs_before), some_marks(signs_after))
  typed_signs = (before + after).filter(mark => signs.has(mark))
  place = sim.one_of(if typed_signs.is_empty() { places } else { places + places_in_brackets })
  text = place.replace("‹", before.join("")).replace("›", after.join(""))
  expect to_fix(bean_pot, text) == typed_signs.map(sign => remove(sign))

  var label = label_for(bean_pot, text)
  expect label.mark_complete() == typed_signs.is_empty()
  expect label.report.rows.all(row => row.mark is :correct) == typed_signs.is_empty()

  oil = label.report.rows[3]
  if typed_signs.is_empty() {
    _ = rewrite.flatten(label.book, label.report, oil)
  } else {
    expect rewrite.flatten(label.book, label.report, oil) fails _
    expect rewrite.regroup(label.book, label.report, oil) fails _
  }
}

test "a sign that's beside no share passes" {
  text = each(
    "Bean pot +: 60% beans, tomatoes, butter (milk), chilli oil",
    "beans+, 35% tomatoes, butter (milk), chilli oil",
    "beans, +tomatoes 35%, butter (milk), chilli oil",
    "beans, tomatoes, butter+ (milk) 4% & +chilli oil",
  )
  expect can_complete(bean_pot, text)
}
