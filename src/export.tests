import ./book { Book }

fn label_for(ingredient: Str, text: Str) -> Label {
  allergens = "[Allergens]\nmilk: butter, not coconut milk\nnuts: pecans, not coconut milk\ntree nuts: pecans\n卵"
  book = Frozen.of(Book.read("[Fish & chips]\n2 g coconut milk\n1 g {ingredient}\n{allergens}"))
  var label = Label.new(book, book.dishes[0], text)
  expect label.mark_complete()
  label
}

test "only the allergens change, and they stand out in any style" {
  (ingredient, typed, exported) = each(
    ("butter", "Coconut milk and butter (milk). ", "Coconut milk and butter (MILK).\n"),
    ("butter", "COCONUT MILK, BUTTER (milk)", "COCONUT MILK, BUTTER (*MILK*)\n"),
    ("tree nuts", "coconut milk, tree nuts", "coconut milk, TREE NUTS\n"),
    ("卵", "coconut milk, 卵", "coconut milk, *卵*\n"),
  )
  expect plain_text(label_for(ingredient, typed)) == exported
}

test "the page has allergens in bold, and nothing typed becomes markup" {
  page = html(label_for("butter", "<i>: coconut milk & butter (milk)"))
  expect page.text().contains(">&lt;i&gt;: coconut milk &amp; butter (<b>milk</b>)</p>")
  expect page.text().contains("<title>Fish &amp; chips</title>")
}
