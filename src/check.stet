// Checks a typed statement against a dish's recipes.
import big { Nat }
import ./allergens { AllergenId }
import ./book { Book }
import ./foods { FoodId, Portion }
import ./grouping
import ./order
import ./statement { Item, Slip, Statement }
import ./weights
import ./words { Span, Word }

pub type Problem =
  | punctuation(Slip)
  | unknown_name
  | stray(food: FoodId, recipe: FoodId)
  | repeated(FoodId)
  | omitted(food: FoodId, recipe: FoodId)
  | no_sublist(FoodId)
  | belongs_before(food: FoodId, lighter: FoodId)
  | belongs_after(food: FoodId, heavier: FoodId)
  | wrong_percent(food: FoodId, actual: Text)
  | unnamed_allergen(food: FoodId, allergen: AllergenId)
  // Something is in an ingredient's brackets other than one of its allergens.
  | false_note(FoodId)

// An omission has an empty span, at the end of its list.
pub data Finding { problem: Problem, span: Span }

// A place where the statement gives an allergen's name, for a food that holds it.
pub data Mention { allergen: AllergenId, span: Span }

// One of the statement's lists, and the portion of a recipe that it describes.
pub data Listing { whole: Portion, list: Size, span: Span, flattened: List<FoodId>, depth: Size }

pub type Mark = correct | omitted | misplaced | faulty | flattened

// Something that a list should name, or a sauce that's flattened into it and so has no weight.
pub data Row { listing: Size, food: FoodId, weight: Nat?, item: Item?, mark: Mark }

pub data Report {
  text: Text,
  statement: Statement,
  listings: List<Listing> = [],
  // Heaviest first, with each sauce followed by its sublist.
  rows: List<Row> = [],
  // In the order of the text.
  findings: List<Finding> = [],
  mentions: List<Mention> = [],
}

// An item that names a portion which belongs in its list.
type Match { item: Item, portion: Portion }

pub spec fn is_in_text_order(mentions: [Mention]) -> Bool {
  every i in 0..mentions.size {
    every j in 0..i { mentions[j].span.start <= mentions[i].span.start }
  }
}

pub fn check(book: Book, dish: FoodId, text: Str) -> Report {
  claim is_in_text_order(result.mentions)

  var report = Report { text, statement: statement.parse(text, book.joined_names) }
  report.findings =
    report.statement.slips.map(((slip, span)) => Finding { problem: :punctuation(slip), span })
  report.check_list(
    book,
    foods.whole_dish(dish),
    statement.main_list,
    depth: 0,
    empty_at: text.size,
  )
  report.findings.sort_by(finding => finding.span.start)
  report.mentions.sort_by(mention => mention.span.start)
  report
}

fn Report.add(edit self, take problem: Problem, span: Span) {
  @findings.push(Finding { problem, span })
}

// `empty_at` is where in the text the list is, if it has no items.
fn Report.check_list(
  edit self,
  book: Book,
  whole: Portion,
  list: Size,
  depth: Size,
  empty_at: Size,
) {
  items = @statement.lists[list].filter(item => not item.name.is_empty())
  named = Set.of(items.filter_map(item => book.find(item.name)))
  flattened = grouping.flattened_by(book.pantry, whole.food, named)
  portions = book.pantry.heaviest_first(grouping.list_parts(book.pantry, whole, Set.of(flattened)))

  listing = @listings.size
  end = items.last()?.span.end else empty_at
  span = Span { start: items.first()?.span.start else empty_at, end }
  @listings.push(Listing { whole, list, span, flattened, depth })
  matches = @match_items(book, whole.food, items, portions)
  misplaced = @check_order(book, matches.values())

  for portion in portions {
    (food, weight) = (portion.food, book.pantry.weight(portion))
    if matches.get(food) is some(found) {
      mark: Mark = if misplaced.has(food) { :misplaced } else { :correct }
      @check_item(book, Row { listing, food, weight, item: found.item, mark }, found)
    } else {
      @add(:omitted(food, whole.food), Span { start: end, end })
      @rows.push(Row { listing, food, weight, item: none, mark: :omitted })
    }
  }

  for food in flattened {
    @rows.push(Row { listing, food, weight: none, item: none, mark: :flattened })
  }
}

// Returns the matches in the order that they were typed.
fn Report.match_items(
  edit self,
  book: Book,
  recipe: FoodId,
  items: [Item],
  portions: [Portion],
) -> Map<FoodId, Match> {
  var matches = Map<FoodId, Match>()
  for item in items {
    food = book.find(item.name) else {
      @add(:unknown_name, item.name_span)
      continue
    }

    if matches.has(food) {
      @add(:repeated(food), item.name_span)
    } else if portions.first_where(portion => portion.food == food) is some(portion) {
      matches[food] = Match { item, portion }
    } else {
      @add(:stray(food, recipe), item.name_span)
    }
  }

  matches
}

// Returns the foods that have to move.
fn Report.check_order(edit self, book: Book, matches: [Match]) -> Set<FoodId> {
  amounts = matches.map(found => book.pantry.weight(found.portion))
  stays = order.in_place(amounts)
  staying = List.filled_by(stays.size, at => at).filter(at => stays[at])

  var misplaced = Set<FoodId>()
  for at, found in matches {
    if stays[at] { continue }
    food = found.portion.food
    heavier_count = staying.partition_point(other => amounts[other].compare(amounts[at]) >= 0)
    problem: Problem = if heavier_count == 0 {
      :belongs_before(food, matches[staying[0]].portion.food)
    } else {
      :belongs_after(food, matches[staying[heavier_count - 1]].portion.food)
    }

    @add(problem, found.item.name_span)
    _ = misplaced.add(food)
  }

  misplaced
}

// Adds the item's row, and then those of its sublist.
fn Report.check_item(edit self, book: Book, take row: Row, found: Match) {
  (item, food, depth) = (found.item, row.food, @listings[row.listing].depth)
  findings_before = @findings.size
  if book.is_recipe(food) and item.sublist is none { @add(:no_sublist(food), item.name_span) }
  @check_allergens(book, food, item)
  @check_percent(book, found, @listings[row.listing].whole)
  if @findings.size > findings_before and row.mark is :correct { row.mark = :faulty }
  @rows.push(row)

  if book.is_recipe(food) and item.sublist is some(list) {
    @check_list(book, found.portion, list, depth + 1, empty_at: item.span.end)
  }
}

// A percentage is of the recipe whose list it's in, rounded to as many places as were typed.
fn Report.check_percent(edit self, book: Book, found: Match, whole: Portion) {
  number = found.item.percent else return
  typed = number.cut_from(@text)
  actual = weights.percent_like(typed, book.pantry.weight(found.portion), book.pantry.weight(whole))
  if actual != typed { @add(:wrong_percent(found.portion.food, actual), number) }
}

// An ingredient has to name each of its allergens, as "whole milk" and "butter (milk)" do. A sauce
// leaves that to its sublist.
fn Report.check_allergens(edit self, book: Book, food: FoodId, item: Item) {
  held = book.allergens_in(food)
  var mentions = held.flat_map(allergen => mentions_in(book, item.name, allergen))
  if not book.is_recipe(food) {
    if item.sublist is some(list) { mentions.append(@check_notes(book, food, list)) }
    for allergen in held {
      if not mentions.any(mention => mention.allergen == allergen) {
        @add(:unnamed_allergen(food, allergen), item.name_span)
      }
    }
  }

  @mentions.append(mentions)
}

// Checks what's in an ingredient's brackets, such as "milk" or "from wheat and soya".
fn Report.check_notes(edit self, book: Book, food: FoodId, list: Size) -> List<Mention> {
  var mentions = List<Mention>()
  for note in @statement.lists[list].filter(note => not note.name.is_empty()) {
    name = if note.name[0].plain is "contains" | "from" { note.name[1..] } else { note.name[..] }
    held = book.allergens_in(food)
    allergen = held.first_where(id => words.key(book.allergens[id].name) == words.key_of(name))
    if allergen is some(id) and note.sublist is none and note.percent is none {
      mentions.append(mentions_in(book, name, id))
    } else {
      @add(:false_note(food), note.span)
    }
  }

  mentions
}

// Only whole words count, so "shellfish" doesn't declare fish. Nor does "gluten-free" declare
// gluten.
pub fn mentions_in(book: Book, name: [Word], allergen: AllergenId) -> List<Mention> {
  phrase = words.split(book.allergens[allergen].name)
  var mentions = List<Mention>()
  for at, word in name {
    if not words.begins_with(name[at..], phrase) { continue }
    if name.get(at + phrase.size) is some(next) and next.key == "free" { continue }
    span = Span { start: word.span.start, end: name[at + phrase.size - 1].span.end }
    mentions.push(Mention { allergen, span })
  }

  mentions
}
