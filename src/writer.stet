// Writes a planned list in the chef's own words and separators, as far as she has typed them, and
// otherwise in the words of the recipe file.
import ./allergen_wording
import ./capitals
import ./figures
import ./foods { FoodId, Portion }
import ./grouping
import ./plan { Plan }
import ./statement
import ./words { Span }

pub type Writer {
  plan: read Plan,
  // What she puts between two items, and before the last one.
  separator: Text,
  last_separator: Text,
}

// `kept` is where each of her items that's in the new text came from.
pub data NewList { text: Text, kept: List<Span> }

pub fn Writer.new(plan: Plan) -> Writer {
  items = plan.report.statement.lists[plan.replaced().list]
  var gaps = List<Str>()
  for at in 1..items.size {
    gaps.push(plan.report.text[items[at - 1].span.end..items[at].span.start])
  }

  // The shortest is the one least likely to be a place where she just broke the line.
  separator = gaps.filter(gap => not has_and(gap)).min_by(gap => gap.size) else ", "
  last_separator = if gaps.last() is some(gap) and has_and(gap) { gap } else { separator }
  Writer { plan, separator, last_separator }
}

fn has_and(gap: Str) -> Bool { not words.key(gap).is_empty() }

// Writes the whole of the planned list.
pub fn Writer.list(self) -> NewList {
  whole = @plan.replaced().whole
  var items = List<Text>(), written = List<Portion>()
  portions = @plan.parts_of(whole)
  for portion in portions {
    if portion.food == @plan.regrouped {
      parts = @plan.parts_of(portion)
      items.push("{@plan.book.name(portion.food)} {@bracketed(portion, parts)}")
      written.append(parts)
    } else {
      items.push(@wording(portion, whole, portions.size))
      written.push(portion)
    }
  }

  items[0] = capitals.with_opening(@plan, items[0])
  kept = written.filter_map(portion => @plan.typed.get(portion.food)?.span)
  NewList { text: @join(items), kept }
}

// Writes the brackets for a sauce whose parts are among the planned list's items.
pub fn Writer.bracketed(self, sauce: Portion, parts: [Portion]) -> Text {
  items = parts.map(portion => @wording(portion, sauce, parts.size))
  "({@separated(items)})"
}

// Writes the brackets for a sauce whose parts she hasn't typed.
pub fn Writer.untyped_brackets(self, sauce: FoodId, flattened: Set<FoodId> = Set()) -> Text {
  pantry = @plan.book.pantry
  parts = pantry.heaviest_first(grouping.list_parts(pantry, foods.whole_dish(sauce), flattened))
  "({@separated(parts.map(part => @untyped_wording(part.food)))})"
}

// `list_size` is the number of items in the list that's being written for `whole`.
fn Writer.wording(self, portion: Portion, whole: Portion, list_size: Size) -> Text {
  item = @plan.typed.get(portion.food) else return @untyped_wording(portion.food)
  (part, all) = (@plan.book.pantry.weight(portion), @plan.book.pantry.weight(whole))
  text = figures.restated(@plan.report.text, item, part, all, list_size)
  capitals.without_opening(@plan, item, text)
}

// A sauce is only named, so that she still chooses how to list its parts, unless the plan says that
// it needs its list.
fn Writer.untyped_wording(self, food: FoodId) -> Text {
  book = @plan.book
  if not book.is_recipe(food) { return allergen_wording.name_with_allergens(book, food) }
  if not @plan.lists_needed.has(food) { return book.name(food) }

  // Any sauce inside this one that needs a list too is flattened into these brackets. If each had
  // its own, sauces that are shared at every level would multiply.
  "{book.name(food)} {@untyped_brackets(food, flattened: @plan.lists_needed)}"
}

fn Writer.join(self, items: [Text]) -> Text {
  [.., next_to_last, last] = items else return @separated(items)
  if @last_separator == @separator { return @separated(items) }

  // "salt and pepper" would be read as one item if something in the dish has that name.
  ending = next_to_last + @last_separator + last
  joined_names = @plan.book.joined_names(@plan.report.dish())
  if statement.parse(ending, joined_names).lists[statement.main_list].size != 2 {
    return @separated(items)
  }

  @separated(items[..items.size - 1]) + @last_separator + last
}

fn Writer.separated(self, items: [Text]) -> Text {
  var text = ""
  for at, item in items {
    if at > 0 { text.add(@separator) }

    // "flour 00,40% oil" would be read as 0.4%.
    if text.bytes is [.., '0'..='9', ','] and item.bytes is ['0'..='9', ..] { text.add(" ") }
    text.add(item)
  }

  text
}
