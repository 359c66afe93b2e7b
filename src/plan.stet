// Decides what a rewritten list will have in it, and which of the chef's items stands for each
// food. writer.stet turns that into text.
import ./book { Book }
import ./check { Listing, Report }
import ./foods { FoodId, Portion }
import ./grouping
import ./statement { Item }

pub type Plan {
  pub readonly book: read Book,
  pub readonly report: read Report,
  // The list that's being replaced, as a position in the report's listings.
  pub readonly listing: Size,
  // The sauces that are replaced by their parts.
  pub readonly flattened: Set<FoodId>,
  // A sauce that was flattened, and whose parts go back into brackets.
  pub readonly regrouped: FoodId? = none,
  // Her wording for each food, if she has typed any.
  pub readonly typed: Map<FoodId, Item> = Map(),
  // The sauces that are written with a list, if she hasn't typed them.
  pub readonly lists_needed: Set<FoodId> = Set(),
}

// Plans a list with its sauces grouped as they are now.
pub fn Plan.new(book: Book, report: Report, listing: Size) -> Plan {
  var plan = Plan { book, report, listing, flattened: Set.of(report.listings[listing].flattened) }
  plan.learn_wording(listing)
  plan
}

pub fn Plan.flattening(book: Book, report: Report, listing: Size, sauce: FoodId) -> Plan {
  var plan = Plan.new(book, report, listing)
  _ = plan.flattened.add(sauce)
  item = plan.typed.get(sauce) else return plan
  if report.listings.find_where(other => other.list == item.sublist) is some(inner) {
    // If the two lists group another sauce differently, the outer one has its way.
    plan.flattened.extend(report.listings[inner].flattened.filter(part => not plan.typed.has(part)))
    plan.learn_wording(inner)
  } else if report.survey.small.has(sauce) {
    plan.learn_lists_needed(sauce)
  }

  plan
}

pub fn Plan.regrouping(book: Book, report: Report, listing: Size, sauce: FoodId) -> Plan {
  var plan = Plan.new(book, report, listing)
  _ = plan.flattened.swap_remove(sauce)
  plan.regrouped = sauce
  plan
}

// Plans the list for a small sauce that's named alone.
pub fn Plan.writing_out(book: Book, report: Report, listing: Size, sauce: FoodId) -> Plan {
  var plan = Plan.new(book, report, listing)
  plan.learn_lists_needed(sauce)
  plan
}

// If a food is typed twice, its first wording is kept.
fn Plan.learn_wording(edit self, listing: Size) {
  belonging = Set.of(@report.rows.filter(row => row.listing == listing).map(row => row.food))
  for item in @report.statement.lists[@report.listings[listing].list] {
    food = @book.find(item.name) else continue
    if belonging.has(food) and not @typed.has(food) { @typed[food] = item }
  }
}

// A sauce that's named alone has left nothing out, so what's written for its parts mustn't either.
fn Plan.learn_lists_needed(edit self, sauce: FoodId) {
  @lists_needed = grouping.foods_within(@book.pantry, sauce).filter(food => {
    @book.is_recipe(food) and @report.survey.fault_in(@book, food) is not none
  })
}

pub fn Plan.replaced(self) -> read Listing { @report.listings[@listing] }

// Returns what's listed for some of a recipe, heaviest first. Ties stay in the order that she typed
// them.
pub fn Plan.parts_of(self, whole: Portion) -> List<Portion> {
  var portions = grouping.list_parts(@book.pantry, whole, @flattened)
  portions.sort_by(portion => @typed.get(portion.food)?.span.start else @report.text.size)
  @book.pantry.heaviest_first(portions)
}
