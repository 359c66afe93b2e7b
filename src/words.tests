test "spellings of one name have one key" {
  (one, other) = each(
    ("Extra-Virgin  olive\noil", "extra virgin olive oil"),
    ("crème fraîche", "CREME FRAICHE"),
    ("sweet & sour", "sweet and sour"),
    ("goat’s cheese", "goats cheese"),
    ("mi\u{ad}lk*", "milk"),
    ("eggs", "egg"),
    ("tomatoes", "tomato"),
    ("anchovies", "anchovy"),
    ("chillies", "chilli"),
    ("peaches", "peach"),
    ("brioches", "brioche"),
    ("olives", "olive"),
    ("bay leaves", "bay leaf"),
    ("loaves", "loaf"),
    ("walnut halves", "walnut half"),
    ("octopuses", "octopus"),
  )
  expect key(one) == key(other)
}

test "different foods have different keys" {
  (one, other) = each(("pasta", "paste"), ("peanuts", "pea nuts"), ("bass", "bas"), ("can", "cane"))
  expect key(one) != key(other)
}

expect key("rye roe soy") == "rye roe soy"
expect key(" -* ") == ""
expect plain("Chef’s Entrées") == "chefs entrees"
expect split("œuf, 'milk").map(word => (word.span.start, word.span.end)) == [(0, 4), (7, 11)]

test "each word can be cut out of the text" (text: Text) {
  for word in split(text) { expect key(word.span.cut_from(text)) == word.key }
}
