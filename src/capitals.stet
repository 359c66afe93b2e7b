// Keeps a list's opening capital at its start, whichever item comes first once it's rewritten.
import unicode
import ./plan { Plan }
import ./statement { Item }

// Gives the opening capital, if the list has one, to the text of its new first item.
pub fn with_opening(plan: Plan, first: Str) -> Text {
  if is_sentence(plan) { with_first_letter(first, unicode.title_char) } else { first }
}

// Takes the opening capital off the text of one of her items, if that's the only reason it has one.
pub fn without_opening(plan: Plan, item: Item, take text: Text) -> Text {
  was_first = item.span.start == plan.replaced().span.start
  if was_first and is_sentence(plan) and not has_own_capital(plan, item) {
    return with_first_letter(text, unicode.lower_char)
  }

  text
}

// Returns whether she began the list with a capital, and doesn't give one to every item.
fn is_sentence(plan: Plan) -> Bool {
  items = plan.typed.values().map(item => item.span.cut_from(plan.report.text))
  items.first() is some(first)
    and starts_with(first, unicode.is_upper)
    and items.any(item => starts_with(item, unicode.is_lower))
}

// "Rice" loses its capital when it no longer comes first, but "Dijon mustard" and "WHEAT flour"
// don't.
fn has_own_capital(plan: Plan, item: Item) -> Bool {
  first_word = item.name[0].span.cut_from(plan.report.text)
  plan.book.vocabulary.has_capital(item.name) or first_word.char_list()[1..].any(unicode.is_upper)
}

fn starts_with(text: Str, is_wanted: fn(Char) -> Bool) -> Bool {
  text.chars.first() is some(char) and is_wanted(char)
}

fn with_first_letter(text: Str, change: fn(Char) -> Char) -> Text {
  first = text.chars.first() else return text
  "{change(first)}{text[first.utf8_size()..]}"
}
