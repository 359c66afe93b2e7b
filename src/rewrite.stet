// Flattens or regroups a sauce by rewriting the list that it's in. The text is the only record of
// how a label is grouped, so undoing the edit undoes the grouping too.
import big { Nat }
import unicode
import ./allergens { AllergenId }
import ./book { Book }
import ./check { Finding, Report, Row }
import ./foods { FoodId, Portion }
import ./grouping
import ./merging { Clash, DroppedList, Merge }
import ./statement { Item }
import ./weights { Form }
import ./words { Span }

pub type Refusal =
  | not_a_sauce
  | already_flattened
  | not_flattened
  | bad_punctuation
  | signed_share
  // Rewriting the list would drop these words.
  | would_lose(Text)
  | would_merge(Clash)

pub data Edit { span: Span, replacement: Text }

pub fn Edit.applied_to(self, text: Str) -> Text {
  "{text[..@span.start]}{@replacement}{text[@span.end..]}"
}

// Replaces a sauce with its parts, merged into the list that it was in.
pub fn flatten(book: Book, report: Report, row: Row) -> Edit {
  if not book.is_recipe(row.food) { fail Refusal.not_a_sauce }
  if row.mark is :flattened { fail Refusal.already_flattened }

  var writer = Writer.new(book, report, row.listing)
  _ = writer.flattened.add(row.food)
  if report.listings.find_where(listing => listing.list == row.item?.sublist) is some(inner) {
    // If the two lists group another sauce differently, the outer one has its way.
    writer.flattened.extend(
      report.listings[inner].flattened.filter(sauce => not writer.typed.has(sauce))
    )
    writer.learn_wording(inner)
  } else if row.item is some(item) and is_small_and_alone(report, row.food, item) {
    writer.learn_lists_needed(row.food)
  }

  merge = Merge.new(book, report, row.listing, writer.flattened, writer.typed)
  dropped = merge.dropped_lists().filter(list => report.survey.small.has(list.sauce))
  if dropped.is_empty() { return writer.edit_for(row.listing, regrouped: none) }
  if merge.clash() is some(clash) { fail Refusal.would_merge(clash) }
  flatten_keeping(book, report, row, dropped)
}

// Copies each list to the repeat that will be kept, and then flattens the statement that results.
fn flatten_keeping(book: Book, report: Report, row: Row, dropped: [DroppedList]) -> Edit {
  var lists = Map<Size, Text>()
  for list in dropped {
    _ = lists.get_or_insert_by(list.kept.span.end, () => bracketed_parts(book, report, list))
  }

  copying = with_lists(report, row.listing, lists)
  copied = check.check(book, report.listings[0].whole.food, copying.applied_to(report.text))
  same_row = copied.rows.first_where(
    other => other.listing == row.listing and other.food == row.food
  ) else panic("only lists inside the row's own have changed")
  Edit { span: copying.span, replacement: flatten(book, copied, same_row).replacement }
}

// Returns a repeat's brackets as she typed them, or as they'd be regrouped.
fn bracketed_parts(book: Book, report: Report, dropped: DroppedList) -> Text {
  listing = report.listings[dropped.listing]
  if listing.whole.food == dropped.sauce {
    start = report.text.bytes[..listing.span.start].find_last_where(byte => byte is '(' | '[' | '{')
    end = report.text[listing.span.end..].find_in(ascii_set(`)]}`))
    (some(opening), some(closing)) = (start, end) else panic("the punctuation has been checked")
    return report.text[opening..listing.span.end + closing + 1]
  }

  (writer, sauce) = (Writer.new(book, report, dropped.listing), foods.whole_dish(dropped.sauce))
  writer.bracketed(sauce, writer.sorted_parts(sauce))
}

// Gathers a flattened sauce's share of each ingredient back into brackets, or writes the list of a
// small one that's named alone.
pub fn regroup(book: Book, report: Report, row: Row) -> Edit {
  if not book.is_recipe(row.food) { fail Refusal.not_a_sauce }
  if row.item is some(item) and is_small_and_alone(report, row.food, item) {
    return write_list(book, report, row, item)
  }

  if row.mark is not :flattened { fail Refusal.not_flattened }

  var writer = Writer.new(book, report, row.listing)
  _ = writer.flattened.swap_remove(row.food)
  writer.edit_for(row.listing, regrouped: row.food)
}

fn is_small_and_alone(report: Report, sauce: FoodId, item: Item) -> Bool {
  item.sublist is none and report.survey.small.has(sauce)
}

fn write_list(book: Book, report: Report, row: Row, item: Item) -> Edit {
  var writer = Writer.new(book, report, row.listing)
  writer.learn_lists_needed(row.food)
  list = writer.stock_list(row.food, flattened: Set())
  with_lists(report, row.listing, Map.of_pairs([(item.span.end, "({list})")]))
}

// Adds lists to the items in a listing, at any depth. Each is keyed by where its item ends.
fn with_lists(report: Report, listing: Size, lists: Map<Size, Text>) -> Edit {
  span = report.listings[listing].span
  var replacement = "", done = span.start
  for end in lists.keys().sorted() {
    replacement.add("{report.text[done..end]} {lists[end]}")
    done = end
  }

  Edit { span, replacement: replacement + report.text[done..span.end] }
}

// Writes lists in the chef's own words, as far as she has typed them.
type Writer {
  book: read Book,
  report: read Report,
  // Where in the text the list that's being replaced begins.
  start: Size,
  flattened: Set<FoodId>,
  typed: Map<FoodId, Item> = Map(),
  // The sauces that are written with a list, if she hasn't typed them.
  lists_needed: Set<FoodId> = Set(),
  // What she puts between two items, and before the last one.
  separator: Text,
  last_separator: Text,
}

fn Writer.new(book: Book, report: Report, listing: Size) -> Writer {
  slips = report.statement.slips
  if slips.any(((slip, _)) => slip is not :signed_share) { fail Refusal.bad_punctuation }
  if not slips.is_empty() { fail Refusal.signed_share }

  items = report.statement.lists[report.listings[listing].list]
  var gaps = List<Str>()
  for at in 1..items.size {
    gaps.push(report.text[items[at - 1].span.end..items[at].span.start])
  }

  // The shortest is the one least likely to be a place where she just broke the line.
  separator = gaps.filter(gap => not has_and(gap)).min_by(gap => gap.size) else ", "
  last_separator = if gaps.last() is some(gap) and has_and(gap) { gap } else { separator }
  flattened = Set.of(report.listings[listing].flattened)
  start = report.listings[listing].span.start
  var writer = Writer { book, report, start, flattened, separator, last_separator }
  writer.learn_wording(listing)
  writer
}

fn has_and(gap: Str) -> Bool { not words.key(gap).is_empty() }

// If a food is typed twice, its first wording is kept.
fn Writer.learn_wording(edit self, listing: Size) {
  belonging = Set.of(@report.rows.filter(row => row.listing == listing).map(row => row.food))
  for item in @report.statement.lists[@report.listings[listing].list] {
    food = @book.find(item.name) else continue
    if belonging.has(food) and not @typed.has(food) { @typed[food] = item }
  }
}

// A sauce that's named alone has left nothing out, so what's written for its parts mustn't either.
fn Writer.learn_lists_needed(edit self, sauce: FoodId) {
  @lists_needed = grouping.foods_within(@book.pantry, sauce).filter(food => {
    @book.is_recipe(food) and @report.survey.fault_in(@book, food) is not none
  })
}

fn Writer.edit_for(self, listing: Size, regrouped: FoodId?) -> Edit {
  (whole, span) = (@report.listings[listing].whole, @report.listings[listing].span)
  var items = List<Text>(), written = List<Portion>()
  portions = @sorted_parts(whole)
  for portion in portions {
    if portion.food == regrouped {
      parts = @sorted_parts(portion)
      items.push("{@book.name(portion.food)} {@bracketed(portion, parts)}")
      written.append(parts)
    } else {
      items.push(@wording(portion, whole, portions.size))
      written.push(portion)
    }
  }

  @refuse_loss(span, written.filter_map(portion => @typed.get(portion.food)?.span))
  @refuse_clash(listing, regrouped)
  if @is_sentence() { items[0] = with_first_letter(items[0], unicode.title_char) }
  Edit { span, replacement: @join(items) }
}

// A repeat can be dropped, but not words that the recipes don't account for, however deep they are
// in its brackets. Nor can an ingredient, or an allergen in one, that what's kept doesn't have.
fn Writer.refuse_loss(self, replaced: Span, kept: [Span]) {
  for finding in @report.findings {
    if @marks_own_words(finding)
        and replaced.covers(finding.span)
        and not kept.any(item => item.covers(finding.span)) {
      fail Refusal.would_lose(finding.span.cut_from(@report.text))
    }
  }

  var declared = Map<FoodId, Set<AllergenId>>(), dropped = List<(FoodId, Span)>()
  for row in @report.rows {
    span = row.item?.span else continue
    if @book.is_recipe(row.food) or not replaced.covers(span) { continue }
    if kept.any(item => item.covers(span)) {
      declared.get_or_insert(row.food, Set()).add_all(@allergens_named_in(span))
    } else {
      dropped.push((row.food, span))
    }
  }

  for (food, span) in dropped {
    if declared.get(food) is some(named) and named.has_all(@allergens_named_in(span)) { continue }
    fail Refusal.would_lose(span.cut_from(@report.text))
  }
}

fn Writer.refuse_clash(self, listing: Size, regrouped: FoodId?) {
  // A regrouped sauce's parts keep the wording that they have in the list.
  var flattened = copy @flattened
  if regrouped is some(sauce) { _ = flattened.add(sauce) }
  if Merge.new(@book, @report, listing, flattened, @typed).clash() is some(clash) {
    fail Refusal.would_merge(clash)
  }
}

fn Writer.allergens_named_in(self, span: Span) -> Set<AllergenId> {
  Set.of(
    @report.mentions.filter(mention => span.covers(mention.span)).map(mention => mention.allergen)
  )
}

fn Writer.marks_own_words(self, finding: Finding) -> Bool {
  match finding.problem {
    :unknown_name | :stray(_, _) | :boiled_away(_) | :false_note(_) => true
    // A repeat's brackets aren't checked, so anything may be in them.
    :repeated(_) => @report.statement.lists.any(list => {
      list.any(item => item.name_span == finding.span and item.sublist is not none)
    })
    else => false
  }
}

fn Writer.join(self, items: [Text]) -> Text {
  [.., next_to_last, last] = items else return @separated(items)

  // "salt and pepper" would be read as one item if something in the dish has that name.
  ending = next_to_last + @last_separator + last
  joined_names = @book.joined_names(@report.listings[0].whole.food)
  if statement.parse(ending, joined_names).lists[statement.main_list].size != 2
      or @last_separator == @separator {
    return @separated(items)
  }

  @separated(items[..items.size - 1]) + @last_separator + last
}

fn Writer.separated(self, items: [Text]) -> Text {
  var text = ""
  for at, item in items {
    if at > 0 { text.add(@separator) }

    // "flour 00,40% oil" would be read as 0.4%.
    if text.bytes is [.., '0'..='9', ','] and item.bytes is ['0'..='9', ..] { text.add(" ") }
    text.add(item)
  }

  text
}

// Ties stay in the order that she typed them.
fn Writer.sorted_parts(self, whole: Portion) -> List<Portion> {
  var portions = grouping.list_parts(@book.pantry, whole, @flattened)
  portions.sort_by(portion => @typed.get(portion.food)?.span.start else @report.text.size)
  @book.pantry.heaviest_first(portions)
}

fn Writer.bracketed(self, sauce: Portion, parts: [Portion]) -> Text {
  items = parts.map(portion => @wording(portion, sauce, parts.size))
  "({@separated(items)})"
}

// `list_size` is the number of items in the list that's being written for `whole`.
fn Writer.wording(self, portion: Portion, whole: Portion, list_size: Size) -> Text {
  item = @typed.get(portion.food) else return @untyped_wording(portion.food)
  written = @with_share(item, @book.pantry.weight(portion), @book.pantry.weight(whole), list_size)
  if item.span.start == @start and @is_sentence() and not @keeps_capital(item) {
    return with_first_letter(written, unicode.lower_char)
  }

  written
}

// The list has no others inside it, since sauces that are shared at every level would multiply.
fn Writer.untyped_wording(self, food: FoodId) -> Text {
  if not @lists_needed.has(food) { return stock_wording(@book, food) }
  "{@book.name(food)} ({@stock_list(food, flattened: @lists_needed)})"
}

// Lists a sauce's parts in the words of the recipe file.
fn Writer.stock_list(self, sauce: FoodId, flattened: Set<FoodId>) -> Text {
  parts = grouping.list_parts(@book.pantry, foods.whole_dish(sauce), flattened)
  @separated(@book.pantry.heaviest_first(parts).map(part => @untyped_wording(part.food)))
}

// Returns an item's text, with any share brought up to date.
fn Writer.with_share(self, item: Item, part: Nat, whole: Nat, list_size: Size) -> Text {
  (text, start, end) = (@report.text[..], item.span.start, item.span.end)
  percent = item.percent else return text[start..end]
  typed = percent.number.cut_from(text)
  if percent.form.allows(part, whole, list_size) {
    figure = weights.percent_like(typed, percent.form, part, whole)
    return text[start..percent.number.start] + figure + text[percent.number.end..end]
  }

  // The percentage takes with it the space that was between it and the name.
  grams = " ({weights.percent_like(typed, :grams, part, whole)}{Form.grams.unit})"
  (dropped, name_end) = (percent.span, item.name_span.end)
  if dropped.start < name_end {
    text[start..dropped.start]
      + text[dropped.end..name_end].trim_start()
      + grams
      + text[name_end..end]
  } else {
    text[start..name_end]
      + grams
      + text[name_end..dropped.start].trim_end()
      + text[dropped.end..end]
  }
}

// "Rice" loses its capital when it no longer comes first, but "Dijon mustard" and "WHEAT flour"
// don't.
fn Writer.keeps_capital(self, item: Item) -> Bool {
  first_word = item.name[0].span.cut_from(@report.text)
  @book.vocabulary.has_capital(item.name) or first_word.char_list()[1..].any(unicode.is_upper)
}

// Returns whether she began the list with a capital, and doesn't give one to every item.
fn Writer.is_sentence(self) -> Bool {
  items = @typed.values().map(item => item.span.cut_from(@report.text))
  items.first() is some(first)
    and starts_with(first, unicode.is_upper)
    and items.any(item => starts_with(item, unicode.is_lower))
}

// For what she has left out. A sauce is only named, so she still chooses how to list its parts.
fn stock_wording(book: Book, food: FoodId) -> Text {
  name = book.name(food)
  if book.is_recipe(food) { return name }

  unnamed = book.allergens_in(food)
    .filter(allergen => check.mentions_in(book, words.split(name), allergen).is_empty())
    .map(allergen => book.allergens[allergen].name)
  if unnamed.is_empty() { name } else { "{name} ({unnamed.join(", ")})" }
}

fn starts_with(text: Str, is_wanted: fn(Char) -> Bool) -> Bool {
  text.chars.first() is some(char) and is_wanted(char)
}

fn with_first_letter(text: Str, change: fn(Char) -> Char) -> Text {
  first = text.chars.first() else return text
  "{change(first)}{text[first.utf8_size()..]}"
}
