fn parsed(text: Str) -> Statement { parse(text, [words.split("sweet and sour sauce")]) }

// Shows what was understood, with | between the items.
fn outline(text: Str) -> Text {
  statement = parsed(text)
  expect statement.slips == []
  outline_list(text, statement, main_list)
}

fn outline_list(text: Str, statement: Statement, list: Size) -> Text {
  statement.lists[list]
    .map(item => {
      var shown = copy item.name_span.cut_from(text)
      if item.percent is some(percent) {
        shown.add("={percent.number.cut_from(text)}{if percent.form is :grams { "g" } else { "" }}")
      }

      if item.sublist is some(inner) { shown.add("<{outline_list(text, statement, inner)}>") }
      shown
    })
    .join("|")
}

fn slips(text: Str) -> List<(Slip, Size)> {
  parsed(text).slips.map(((slip, span)) => (slip, span.start))
}

expect outline("") == ""
expect outline("Ingredients: Rice,\n  red onion*; salt.") == "Rice|red onion*|salt"
expect outline(`a (b [c, d], e {f})*, g`) == "a<b<c|d>|e<f>>|g"
expect outline("a (b & c) and d, and e") == "a<b|c>|d|e"
expect outline("rice and Sweet & Sour Sauce and salt") == "rice|Sweet & Sour Sauce|salt"
expect outline("a 45%, b (2,5 %) (c), 1.5% d, E330,5% e") == "a=45|b=2,5<c>|d=1.5|E330|e=5"
expect outline("butter (contains: milk)") == "butter<contains: milk>"

test "each sublist is found with its own brackets, and not those of a share" {
  text = "a (5%) [ (90%) b (c), d (10%) ], e (f"
  expect parsed(text).bracketed.map((list, span) => (list, span.cut_from(text))).sorted()
    == [(1, "[ (90%) b (c), d (10%) ]"), (2, "(c)")]
}

test "grams per 100 g may be in any brackets, with or without a space before each g" {
  (open, close) = each(("(", ")"), ("[ ", " ]"), (`{`, `}`), ("(\n", "\n)"))
  unit = each(" g per 100 g", "g per 100g", "g per 100 g", " G PER 100G", "\ng  per\n100 g")
  share = "{open}14,8{unit}{close}"
  expect outline("a {share}, b{share} (c), d (e) {share}") == "a=14,8g|b=14,8g<c>|d=14,8g<e>"
}

test "what only resembles grams per 100 g isn't read as a share" {
  text = each(
    "1 g per 10 g",
    "1 g per 1000 g",
    "1 kg per 100 g",
    "1 gper 100 g",
    "1 g per100 g",
    "1 g per 100",
    "1 g per 100 grams",
    "g per 100 g",
    "1 é",
  )
  expect outline("a ({text})") == "a<{text}>"
}

expect outline("a 1 g per 100 g") == "a 1 g per 100 g"

expect slips("(1 g per 100 g) a") == [(:early_grams, 0)]
expect slips("a 1% (1 g per 100 g)") == [(:second_percent, 5)]
expect slips("a (b") == [(:unclosed, 2)]
expect slips("a)") == [(:unopened, 1)]
expect slips("a (b]") == [(:unopened, 4)]
expect slips("a (b) c") == [(:missing_comma, 6)]
expect slips("a,, b,") == [(:missing_name, 2), (:missing_name, 5)]
expect slips("and a (), (b)") == [(:missing_name, 0), (:missing_name, 6), (:missing_name, 10)]
expect slips("a (b) (c)") == [(:second_sublist, 6)]
expect slips("a (<.5%)") == [(:signed_share, 3)] and slips("a (*5%)") == [(:missing_name, 3)]
expect outline("a ( .5% ), b (.5 g per 100 g)") == "a=.5|b=.5g"
expect slips("a 1% 2%") == [(:second_percent, 5)]

test "brackets can nest to any depth" { expect slips("a(".repeat(50_000)).size == 50_001 }

const pieces: List<Text> = [
  "é",
  " ",
  ",",
  "(",
  ")",
  "]",
  "5%",
  "5g per 100 g",
  "&",
  "*",
  "≤",
  ".",
  ":",
  "\u{a0}",
]

test "the items of any text are in order, and don't overlap" (choices: List<u8>, rest: Text) {
  text = choices.map(choice => pieces[choice % pieces.size]).join("") + rest
  for list in parsed(text).lists {
    for at, item in list {
      expect item.span.cut_from(text).contains(item.name_span.cut_from(text))
      expect at == 0 or list[at - 1].span.end <= item.span.start
    }
  }
}
