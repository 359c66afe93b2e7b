fn parsed(text: Str) -> Statement { parse(text, [words.split("sweet and sour sauce")]) }

// Shows what was understood, with | between the items.
fn outline(text: Str) -> Text {
  statement = parsed(text)
  expect statement.slips == []
  outline_list(text, statement, main_list)
}

fn outline_list(text: Str, statement: Statement, list: Size) -> Text {
  statement.lists[list]
    .map(item => {
      var shown = copy item.name_span.cut_from(text)
      if item.percent is some(number) { shown.add("={number.cut_from(text)}") }
      if item.sublist is some(inner) { shown.add("<{outline_list(text, statement, inner)}>") }
      shown
    })
    .join("|")
}

fn slips(text: Str) -> List<(Slip, Size)> {
  parsed(text).slips.map(((slip, span)) => (slip, span.start))
}

expect outline("") == ""
expect outline("Ingredients: Rice,\n  red onion*; salt.") == "Rice|red onion*|salt"
expect outline(`a (b [c, d], e {f})*, g`) == "a<b<c|d>|e<f>>|g"
expect outline("a (b & c) and d, and e") == "a<b|c>|d|e"
expect outline("rice and Sweet & Sour Sauce and salt") == "rice|Sweet & Sour Sauce|salt"
expect outline("a 45%, b (2,5 %) (c), 1.5% d, E330,5% e") == "a=45|b=2,5<c>|d=1.5|E330|e=5"
expect outline("butter (contains: milk)") == "butter<contains: milk>"

expect slips("a (b") == [(:unclosed, 2)]
expect slips("a)") == [(:unopened, 1)]
expect slips("a (b]") == [(:unopened, 4)]
expect slips("a (b) c") == [(:missing_comma, 6)]
expect slips("a,, b,") == [(:missing_name, 2), (:missing_name, 5)]
expect slips("and a (), (b)") == [(:missing_name, 0), (:missing_name, 6), (:missing_name, 10)]
expect slips("a (b) (c)") == [(:second_sublist, 6)]
expect slips("a 1% 2%") == [(:second_percent, 5)]

test "brackets can nest to any depth" { expect slips("a(".repeat(50_000)).size == 50_001 }

const pieces: List<Text> = ["é", " ", ",", "(", ")", "]", "5%", "&", "*", ".", ":", "\u{a0}"]

test "the items of any text are in order, and don't overlap" (choices: List<u8>, rest: Text) {
  text = choices.map(choice => pieces[choice % pieces.size]).join("") + rest
  for list in parsed(text).lists {
    for at, item in list {
      expect item.span.cut_from(text).contains(item.name_span.cut_from(text))
      expect at == 0 or list[at - 1].span.end <= item.span.start
    }
  }
}
