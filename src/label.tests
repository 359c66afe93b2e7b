import ./helpers { can_complete, label_for }
import ./samples

fn missing(label: Label) -> List<Text> {
  label.missing_allergens().map(allergen => label.book.allergens[allergen].name)
}

test "a correct label can be marked complete, until it's changed" {
  var label = label_for(samples.recipes, samples.caesar)
  expect not label.is_complete and label.mark_complete()
  label.set_text(samples.caesar)
  expect label.is_complete
  label.set_text("{samples.caesar} ")
  expect not label.is_complete
}

test "an allergen two sauces down has to be named" {
  var label =
    label_for(samples.recipes, samples.caesar.replace(each(" (fish)", "anchovies (fish), "), ""))
  expect missing(label) == ["fish"] and not label.mark_complete()
}

test "an allergen isn't declared by a heading, or by something that doesn't hold it" {
  var label = label_for(samples.recipes, "Fish and egg: chicken (milk), mustard")
  expect missing(label) == ["milk", "egg", "fish", "mustard"] and not label.mark_complete()
}

test "a mistake in the order keeps a label from being complete, though no allergen is missing" {
  var label = label_for(samples.recipes, samples.caesar.replace("tamarind, salt", "salt, tamarind"))
  expect missing(label) == [] and not label.mark_complete()
}

fn pilaf(name: Str, fat: Str) -> Text {
  "[{name}]\n200 g rice\n20 g {fat}\n[Allergens]\nmilk: butter\npeanuts"
}

test "a heading can only be \"Ingredients\" or the dish's name" {
  (heading, is_allowed) = each(
    ("", true),
    ("INGREDIENTS:", true),
    ("Pilaf:", true),
    ("Pilaf ingredients:", true),
    ("Milk-free:", false),
    ("Tofu and carrots:", false),
    ("Contains milk. Ingredients:", false),
  )
  expect can_complete(pilaf("Pilaf", "butter"), "{heading} rice, butter (milk)") == is_allowed
}

expect not can_complete(pilaf("Milk-free pilaf", "butter"), "Milk-free pilaf: rice, butter (milk)")
expect can_complete(pilaf("Milk-free pilaf", "oil"), "Milk-free pilaf: rice, oil")
