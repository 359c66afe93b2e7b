// Checks a typed statement against a dish's recipes.
import big { Nat }
import ./allergen_wording { Mention, mentions_in }
import ./allergens { AllergenId }
import ./alone { Survey }
import ./book { Book }
import ./foods { FoodId, Portion }
import ./grouping
import ./heading
import ./order
import ./rules
import ./statement { Item, Slip, Statement }
import ./tokens
import ./weights { Form }
import ./words { Span }

pub type Problem =
  | punctuation(Slip)
  | bad_heading(heading.Fault)
  | unknown_name
  | stray(food: FoodId, recipe: FoodId)
  | boiled_away(recipe: FoodId)
  | repeated(FoodId)
  | omitted(food: FoodId, recipe: FoodId)
  | no_sublist(food: FoodId, fault: alone.Fault)
  | belongs_before(food: FoodId, lighter: FoodId)
  | belongs_after(food: FoodId, heavier: FoodId)
  | wrong_percent(food: FoodId, form: Form, actual: Text)
  // It has "%", which a share of its size can't.
  | needs_grams(food: FoodId, actual: Text)
  | unnamed_allergen(food: FoodId, allergen: AllergenId)
  // Something is in an ingredient's brackets other than one of its allergens.
  | false_note(FoodId)

// An omission has an empty span, at the end of its list.
pub data Finding { problem: Problem, span: Span }

// One of the statement's lists, and the portion of a recipe that it describes.
pub data Listing {
  whole: Portion,
  list: Size,
  span: Span,
  flattened: List<FoodId>,
  depth: Size,
  // How many items it should have.
  size: Size,
}

pub type Mark = correct | omitted | misplaced | faulty | flattened

// Something that a list should name, or a sauce that's flattened into it and so has no weight.
pub data Row {
  listing: Size,
  food: FoodId,
  weight: Nat?,
  item: Item?,
  mark: Mark,
  // It's a sauce that has no list, and needs none.
  is_rightly_alone: Bool = false,
}

pub data Report {
  text: Text,
  statement: Statement,
  survey: Survey,
  listings: List<Listing> = [],
  // Heaviest first, with each sauce followed by its sublist.
  rows: List<Row> = [],
  // In the order of the text.
  findings: List<Finding> = [],
  mentions: List<Mention> = [],
}

// The main list comes first, and describes the dish.
pub fn Report.dish(self) -> FoodId { @listings[0].whole.food }

// An item that names a portion which belongs in its list.
type Match { item: Item, portion: Portion }

pub spec fn is_in_text_order(mentions: [Mention]) -> Bool {
  every i in 0..mentions.size {
    every j in 0..i { mentions[j].span.start <= mentions[i].span.start }
  }
}

pub fn check(book: Book, dish: FoodId, text: Str) -> Report {
  claim result.text == text and result.statement == statement.parse(text, book.joined_names(dish))
  claim is_in_text_order(result.mentions)
  claim result.survey.is_sound(book, dish)
  claim if result.findings.is_empty() {
    result.statement.slips.is_empty()
      and heading.fault_in(book, dish, text) is none
      and rules.is_right(
        book,
        result.statement,
        result.survey,
        statement.main_list,
        foods.whole_dish(dish),
      )
  }

  parsed = statement.parse(text, book.joined_names(dish))
  var report = Report { text, survey: alone.survey(book, dish, parsed), statement: parsed }
  report.findings =
    report.statement.slips.map(((slip, span)) => Finding { problem: :punctuation(slip), span })
  if heading.fault_in(book, dish, text) is some(fault) {
    report.add(:bad_heading(fault), Span { start: 0, end: tokens.heading_end(text) })
  }

  report.check_list(
    book,
    foods.whole_dish(dish),
    statement.main_list,
    depth: 0,
    empty_at: text.size,
  )
  report.findings.sort_by(finding => finding.span.start)
  report.mentions.sort_by(mention => mention.span.start)
  report
}

fn Report.add(edit self, take problem: Problem, span: Span) {
  @findings.push(Finding { problem, span })
}

// A list's items that have names, and the portions that they should be, heaviest first.
pub data Expected { items: List<Item>, flattened: List<FoodId>, portions: List<Portion> }

// This is never none. It's optional so that rules.stet can call it.
pub fn expect_list(book: Book, typed: [Item], whole: Portion) -> Expected? {
  claim result is not none
  claim if result is some(expected) {
    expected.items == typed.filter(item => not item.name.is_empty())
      and grouping.has_no_repeats(expected.portions)
      and grouping.keep_all_of(book.pantry, expected.portions, whole.food)
      and (if whole.lots.value() > 0 { grouping.are_inside(expected.portions, whole.food) })
      and every ingredient: FoodId {
        grouping.total(book.pantry, expected.portions, ingredient)
          == grouping.amount(book.pantry, whole, ingredient)
      }
  }

  items = typed.filter(item => not item.name.is_empty())
  named = Set.of(items.filter_map(item => book.find(item.name)))
  flattened = grouping.flattened_by(book.pantry, whole.food, named)
  portions = book.pantry.heaviest_first(grouping.list_parts(book.pantry, whole, Set.of(flattened)))
  Expected { items, flattened, portions }
}

// `empty_at` is where in the text the list is, if it has no items.
fn Report.check_list(
  edit self,
  book: Book,
  whole: Portion,
  list: Size,
  depth: Size,
  empty_at: Size,
) {
  claim @text == old @text
    and identical(@statement, old @statement)
    and identical(@survey, old @survey)
  claim @findings.size >= (old @findings).size
  claim if @findings.size == (old @findings).size and whole.lots.value() > 0 {
    rules.is_right(book, @statement, @survey, list, whole)
  }

  Expected { items, flattened, portions } =
    expect_list(book, @statement.lists[list], whole) else panic("there's always a list to expect")

  listing = @listings.size
  end = items.last()?.span.end else empty_at
  span = Span { start: items.first()?.span.start else empty_at, end }
  @listings.push(Listing { whole, list, span, flattened, depth, size: portions.size })
  matches = @match_items(book, whole.food, flattened, items, portions)
  misplaced = @check_order(book, matches.values())

  spec is_matched = @findings.size == (old @findings).size
  prove if is_matched { rules.is_heaviest_first(book, items, portions) }
  spec matched_count = @findings.size
  for at, portion in portions {
    invariant @text == old @text
      and identical(@statement, old @statement)
      and identical(@survey, old @survey)
    invariant @findings.size >= matched_count
    invariant if @findings.size == (old @findings).size and whole.lots.value() > 0 {
      every done in portions[..at] {
        matches.get(done.food) is some(found)
          and rules.has_right_brackets(book, @statement, @survey, found.item, done)
      }
    }

    (food, weight) = (portion.food, book.pantry.weight(portion))
    if matches.get(food) is some(found) {
      mark: Mark = if misplaced.has(food) { :misplaced } else { :correct }
      @check_item(book, Row { listing, food, weight, item: found.item, mark }, found)
    } else {
      @add(:omitted(food, whole.food), Span { start: end, end })
      @rows.push(Row { listing, food, weight, item: none, mark: :omitted })
    }
  }

  spec is_clean = @findings.size == (old @findings).size and whole.lots.value() > 0
  prove if is_clean { rules.names_each_once(book, items, portions) }
  prove if is_clean {
    every portion in portions {
      every item in items {
        if book.find(item.name) == portion.food {
          rules.has_right_brackets(book, @statement, @survey, item, portion)
        }
      }
    }
  }

  prove if is_clean { rules.is_heaviest_first(book, items, portions) }
  prove if is_clean { grouping.are_inside(portions, whole.food) }
  prove expect_list(book, @statement.lists[list], whole) is some(again)
    and identical(again.items, items)
    and identical(again.portions, portions)
  prove if is_clean { rules.is_right(book, @statement, @survey, list, whole) } by {
    rules.makes_it_right(book, @statement, @survey, list, whole, items, portions)
  }

  for food in flattened {
    @rows.push(Row { listing, food, weight: none, item: none, mark: :flattened })
  }
}

// Each item, in order, has been matched with the portion that it names.
spec fn are_matched(
  book: Book,
  items: [Item],
  portions: [Portion],
  matches: Map<FoodId, Match>,
) -> Bool {
  matches.size == items.size and every at, entry in matches.entry_list() {
    identical(entry.value.item, items[at])
      and book.find(items[at].name) == entry.key
      and entry.value.portion.food == entry.key
      and any portion in portions { identical(portion, entry.value.portion) }
  }
}

// Returns the matches in the order that they were typed.
fn Report.match_items(
  edit self,
  book: Book,
  recipe: FoodId,
  flattened: [FoodId],
  items: [Item],
  portions: [Portion],
) -> Map<FoodId, Match> {
  claim @findings.size >= (old @findings).size
  claim if @findings.size == (old @findings).size { are_matched(book, items, portions, result) }

  var matches = Map<FoodId, Match>()
  for at, item in items {
    invariant if @findings.size == (old @findings).size {
      are_matched(book, items[..at], portions, matches)
    }

    food = book.find(item.name) else {
      @add(:unknown_name, item.name_span)
      continue
    }

    if matches.has(food) {
      @add(:repeated(food), item.name_span)
    } else if portions.first_where(portion => portion.food == food) is some(portion) {
      matches[food] = Match { item, portion }
    } else {
      @add(stray_problem(book, food, recipe, flattened), item.name_span)
    }
  }

  matches
}

// Says why a food doesn't belong in a recipe's list.
fn stray_problem(book: Book, food: FoodId, recipe: FoodId, flattened: [FoodId]) -> Problem {
  for cooked in [recipe] + flattened {
    if book.pantry.foods[cooked].boils_away(food) { return :boiled_away(cooked) }
  }

  :stray(food, recipe)
}

// Returns the foods that have to move.
fn Report.check_order(edit self, book: Book, matches: [Match]) -> Set<FoodId> {
  claim @findings.size >= (old @findings).size
  claim (@findings.size == (old @findings).size) == every i in 0..matches.size {
    every j in 0..i {
      book.pantry.exact_weight(matches[j].portion) >= book.pantry.exact_weight(matches[i].portion)
    }
  }

  amounts = matches.map(found => book.pantry.weight(found.portion))
  stays = order.in_place(amounts)
  staying = List.filled_by(stays.size, at => at).filter(at => stays[at])

  var misplaced = Set<FoodId>()
  for at, found in matches {
    invariant (@findings.size == (old @findings).size) == every done in 0..at { stays[done] }

    if stays[at] { continue }
    food = found.portion.food
    heavier_count = staying.partition_point(other => amounts[other].compare(amounts[at]) >= 0)
    problem: Problem = if heavier_count == 0 {
      :belongs_before(food, matches[staying[0]].portion.food)
    } else {
      :belongs_after(food, matches[staying[heavier_count - 1]].portion.food)
    }

    @add(problem, found.item.name_span)
    _ = misplaced.add(food)
  }

  misplaced
}

// Adds the item's row, and then those of its sublist.
fn Report.check_item(edit self, book: Book, take row: Row, found: Match) {
  claim @text == old @text
    and identical(@statement, old @statement)
    and identical(@survey, old @survey)
  claim @findings.size >= (old @findings).size
  claim if @findings.size == (old @findings).size and found.portion.lots.value() > 0 {
    rules.has_right_brackets(book, @statement, @survey, found.item, found.portion)
  }

  (item, food, depth) = (found.item, found.portion.food, @listings[row.listing].depth)
  findings_before = @findings.size
  if book.is_recipe(food) and item.sublist is none {
    match @survey.fault_in(book, food) {
      some(fault) => @add(:no_sublist(food, fault), item.name_span)
      none => row.is_rightly_alone = true
    }
  }

  @check_allergens(book, food, item)

  // No figure is right beside a sign, so none is suggested until that's gone.
  has_sign = item.percent is some(percent) and not percent.signs.is_empty()
  if not has_sign { @check_percent(book, found, row.listing) }
  if (has_sign or @findings.size > findings_before) and row.mark is :correct { row.mark = :faulty }
  @rows.push(row)

  if book.is_recipe(food) and item.sublist is some(list) {
    @check_list(book, found.portion, list, depth + 1, empty_at: item.span.end)
  }
}

// A percentage is of what its list's recipe makes, rounded to as many places as were typed. It's
// wrong if those are too few to tell it from none or all.
fn Report.check_percent(edit self, book: Book, found: Match, listing: Size) {
  percent = found.item.percent else return
  (part, all) = (book.pantry.weight(found.portion), book.pantry.weight(@listings[listing].whole))
  typed = percent.number.cut_from(@text)
  if not percent.form.allows(part, all, @listings[listing].size) {
    return @add(
      :needs_grams(found.portion.food, weights.percent_like(typed, :grams, part, all)),
      percent.number,
    )
  }

  actual = weights.percent_like(typed, percent.form, part, all)
  if actual != typed {
    @add(:wrong_percent(found.portion.food, percent.form, actual), percent.number)
  }
}

// An ingredient has to name each of its allergens, as "whole milk" and "butter (milk)" do. A sauce
// leaves that to its sublist.
fn Report.check_allergens(edit self, book: Book, food: FoodId, item: Item) {
  held = book.allergens_in(food)
  var mentions = held.flat_map(allergen => mentions_in(book, item.name, allergen))
  if not book.is_recipe(food) {
    if item.sublist is some(list) { mentions.append(@check_notes(book, food, list)) }
    for allergen in held {
      if not mentions.any(mention => mention.allergen == allergen) {
        @add(:unnamed_allergen(food, allergen), item.name_span)
      }
    }
  }

  @mentions.append(mentions)
}

// Checks what's in an ingredient's brackets, such as "milk" or "from wheat and soya".
fn Report.check_notes(edit self, book: Book, food: FoodId, list: Size) -> List<Mention> {
  claim @findings.size >= (old @findings).size
  claim if @findings.size == (old @findings).size {
    @statement.lists.get(list) is some(notes) and rules.are_allergens_of(book, food, notes)
  }

  var mentions = List<Mention>()
  notes = copy @statement.lists[list]
  for note in notes {
    if note.name.is_empty() { continue }
    if allergen_wording.noted_allergen(book, food, note) is some(id) {
      mentions.append(mentions_in(book, allergen_wording.noted_name(note), id))
    } else {
      @add(:false_note(food), note.span)
    }
  }

  mentions
}
