import ./samples

fn caesar_label(text: Str) -> Label {
  book = Frozen.of(Book.read(samples.recipes))
  Label.new(book, book.dishes[0], text)
}

fn missing(label: Label) -> List<Text> {
  label.missing_allergens().map(allergen => label.book.allergens[allergen].name)
}

test "a correct label can be marked complete, until it's changed" {
  var label = caesar_label(samples.caesar)
  expect not label.is_complete and label.mark_complete()
  label.set_text(samples.caesar)
  expect label.is_complete
  label.set_text("{samples.caesar} ")
  expect not label.is_complete
}

test "an allergen two sauces down has to be named" {
  var label = caesar_label(samples.caesar.replace(each(" (fish)", "anchovies (fish), "), ""))
  expect missing(label) == ["fish"] and not label.mark_complete()
}

test "an allergen isn't declared by a heading, or by something that doesn't hold it" {
  var label = caesar_label("Fish and egg: chicken (milk), mustard")
  expect missing(label) == ["milk", "egg", "fish", "mustard"] and not label.mark_complete()
}

test "any other mistake also keeps a label from being complete" {
  var label = caesar_label(samples.caesar.replace("tamarind, salt", "salt, tamarind"))
  expect missing(label) == [] and not label.mark_complete()
}

fn can_complete(dish: Str, fat: Str, text: Str) -> Bool {
  book =
    Frozen.of(Book.read("[{dish}]\n200 g rice\n20 g {fat}\n[Allergens]\nmilk: butter\npeanuts"))
  var label = Label.new(book, book.dishes[0], text)
  label.mark_complete()
}

test "a heading can only be \"Ingredients\" or the dish's name" {
  (heading, is_allowed) = each(
    ("", true),
    ("INGREDIENTS:", true),
    ("Pilaf:", true),
    ("Pilaf ingredients:", true),
    ("Milk-free:", false),
    ("Tofu and carrots:", false),
    ("Contains milk. Ingredients:", false),
  )
  expect can_complete("Pilaf", "butter", "{heading} rice, butter (milk)") == is_allowed
}

expect not can_complete("Milk-free pilaf", "butter", "Milk-free pilaf: rice, butter (milk)")
expect can_complete("Milk-free pilaf", "oil", "Milk-free pilaf: rice, oil")
