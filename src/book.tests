import ./helpers { refusal }
import ./samples

const soup = """
  # A recipe can use one that comes later.
  [Tomato soup]
  1.5 kg tomatoes
  500 g  @stock
  10 g   sea salt

  [Vegetable stock]
  1 kg water
  5 g  salt

  [Other names]
  salt: sea salt, flaky salt
  vegetable stock: stock

  [Describing words]
  organic, vine ripened
  """

fn found(name: Str) -> Text? {
  book = Book.read(soup)
  copy book.name(try book.find(words.split(name)))
}

test "recipes are listed in the order of the file, and share their ingredients" {
  book = Book.read(soup)
  expect book.dishes.map(dish => book.name(dish)) == ["Tomato soup", "Vegetable stock"]
  expect book.pantry.foods.count(food => not food.is_recipe()) == 3
}

expect found("TOMATO") == "tomatoes"
expect found("Flaky salt") == "salt"
expect found("organic vine-ripened tomatoes") == "tomatoes"
expect found("organic stock") == "Vegetable stock"
expect found("smoked salt") is none
expect found("organic") is none

expect refusal("1 g salt") == "1: expected a heading, such as [Tomato soup]"
expect refusal("[A]\n2 eggs").starts_with("2: expected a weight above zero")
expect refusal("[A]\n2 g") == "2: a name is missing"
expect refusal("[A]\n2 g flour (00)") == "2: a name can't contain '('"
expect refusal("[A]\n[B]\n1 g salt") == "1: A is empty"
expect refusal("[A]\n1 g salt\n[a]\n1 g oil") == "3: there's already a recipe for a"
expect refusal("[A]\n1 g @mayonaise") == "2: there's no recipe for mayonaise"
expect refusal("[A]\n1 g b\n[B]\n1 g oil") == "2: b is a recipe, so write @b"

expect refusal("[A]\n1 g @b\n[B]\n1 g @a") == "1: A contains itself"
expect refusal("[Other names]\na: b\nc: b") == "3: b is on an earlier line too"
expect refusal("\u{feff}[A]\r\n1 g salt\r\n") == "accepted"

test "an allergen is found at any depth, and only where it is" {
  book = Book.read("""
    [Allergens]
    milk: butter, not peanut butter
    fish: anchovies
    peanuts
    [Salad]
    9 g lettuce
    1 g @dressing
    [Dressing]
    9 g peanut butter
    1 g @sauce
    [Sauce]
    1 mg anchovy paste
    """)
  expect book.dishes.map(dish => book.allergens_in(dish)) == [[1, 2], [1, 2], [1]]
}

expect refusal("[Allergens]\nfish: garum\n[Garum]\n1 g sprats")
  == "3: Garum is listed for fish, but none of its ingredients is"

test "no text makes the reader panic" (before: Text, after: Text) {
  _ = refusal("{before}\n{soup}{after}")
  _ = refusal("{soup}\n[A]\n1{after}")
}

test "a recipe can't make more than went in" {
  expect refusal(samples.soup(each("makes 2 kg", "makes 1920.000001 g")))
    == "6: soup can't make more than what stays in the pot, so list the water that's taken up"
}

test "\"makes\" needs a weight above zero, and nothing else" {
  line = each("makes 0 g", "makes lots", "makes", "makes -1 g", "makes 4", "makes 1 kg 400 g")
  expect refusal(samples.soup(line)).starts_with("6: expected just a weight above zero")
}

expect refusal(samples.soup("makes 1 kg\nMakes 1 kg")) == "7: line 6 already says what soup makes"
expect refusal("[A]\nmakes 1 g") == "1: A is empty"

expect refusal("[A]\nmakes 3 g\n2 g water\n2 g bones (strained out)")
  .starts_with("2: A can't make more")

test "water can't be strained out, under any of its names" {
  expect refusal(samples.soup("").replace("water", "water (strained out)"))
    == "2: water can't be strained out, so say what soup makes instead"
  expect refusal("[A]\n1 g rice\n1 g aqua (strained out)\n[Other names]\naqua: Water")
    .starts_with("3: aqua can't be strained out")
  expect refusal("[A]\n1 g rice\n1 g rose water (strained out)") == "accepted"
}

test "something has to stay in the pot" {
  expect refusal("[Tea]\n5 g bay leaves (strained out){each("", "\nmakes 5 g")}")
    == "2: everything in Tea, which begins on line 1, is strained out"
}

expect refusal("[A]\n1 g rice\n1 g (strained out)") == "3: a name is missing"
expect refusal("[A]\n1 g rice\n1 g (strained out) bones") == "3: a name can't contain '('"
