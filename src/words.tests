test "spellings of one name have one key" {
  (one, other) = each(
    ("Extra-Virgin  olive\noil", "extra virgin olive oil"),
    ("crème fraîche", "CREME FRAICHE"),
    ("sweet & sour", "sweet and sour"),
    ("goat’s cheese", "goats cheese"),
    ("mi\u{ad}lk*", "milk"),
    ("eggs", "egg"),
    ("tomatoes", "tomato"),
    ("anchovies", "anchovy"),
    ("chillies", "chilli"),
    ("peaches", "peach"),
    ("brioches", "brioche"),
    ("olives", "olive"),
    ("bay leaves", "bay leaf"),
    ("loaves", "loaf"),
    ("walnut halves", "walnut half"),
    ("octopuses", "octopus"),
  )
  expect key(one) == key(other)
}

test "different foods have different keys" {
  (one, other) = each(("pasta", "paste"), ("peanuts", "pea nuts"), ("bass", "bas"), ("can", "cane"))
  expect key(one) != key(other)
}

test "each form of a name overlooks more than the last" {
  name = "Crème-Brûlées"
  expect spelling(name) == "cre\u{300}me bru\u{302}le\u{301}es"
  expect (plain(name), key(name), outline(name)) == ("creme brulees", "creme brulee", "crmbrul")
}

test "only an outline overlooks a missing space" {
  expect spelling("corn-flour") == spelling("Corn flour")
  expect key("cornflour") != key("corn flour") and outline("cornflour") == outline("corn flour")
}

expect key("rye roe soy") == "rye roe soy"
expect key(" -* ") == ""
expect plain("Chef’s Entrées") == "chefs entrees"
expect split("œuf, 'milk").map(word => (word.span.start, word.span.end)) == [(0, 4), (7, 11)]

test "each word can be cut out of the text" (text: Text) {
  for word in split(text) { expect key(word.span.cut_from(text)) == word.key }
}
