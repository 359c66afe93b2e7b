import ./book { Book }
import ./samples

fn small(recipes: Str) -> List<Text> {
  book = Book.read(recipes)
  small_sauces(book.pantry, book.dishes[0]).map(sauce => copy book.name(sauce)).sorted()
}

test "a share is exact, and 2% isn't under" {
  expect small(samples.chilli_beans("595 g", "20 g")) == []
  expect small(samples.chilli_beans("595000.000001 mg", "20 g")) == ["chilli oil"]
}

test "a share is of what the dish makes" {
  expect small(samples.chilli_beans("600 g", "15 g", "makes 750 g")) == []
  expect small(samples.chilli_beans("600 g", "15 g", "makes 751 g")) == ["chilli oil"]
}

test "a share has all of the sauce, at any depth" {
  expect small(samples.lentils("945 g", "5 g")) == ["chilli oil"]
  expect small(samples.lentils("940 g", "10 g")) == []
}

test "what's strained out or reduced counts as it went in" {
  expect small("[A]\n100 g rice\n2 g @b (strained out)\n[b]\n1 g thyme") == []
  expect small("[A]\n99 g rice\n1 g @b\n[b]\n2 g @c\nmakes 1 g\n[c]\n1 g plums") == ["b"]
}
