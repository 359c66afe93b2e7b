// Finds the repeats that a rewritten list would merge though they differ, in their describing words
// or in whether they have a list.
//
// Repeats needn't be side by side, since a sauce may be grouped in one list and flattened in the
// other. So this goes down through the recipes, and compares the item that stands for each part now
// with the one that would stand for it afterward.
import ./book { Book }
import ./check { Listing, Report }
import ./foods { FoodId }
import ./plan { Plan }
import ./statement { Item }

// The wording that would be kept for a food, and the one that would be merged into it.
pub data Clash { kept: Text, merged: Text }

// `listing` is the repeat's own list, or the one that it's flattened into.
pub data DroppedList { sauce: FoodId, kept: Item, listing: Size }

// How one list words what's in it. A food may be typed several times, or not at all.
type Wording { flattened: Set<FoodId> = Set(), items: Map<FoodId, List<Item>> = Map() }

// A food, and the positions of the wordings that have it before and after.
type Change { food: FoodId, before: Size, after: Size }

// The first wordings are those of the report's listings.
pub type Merge {
  book: read Book,
  report: read Report,
  wordings: List<Wording>,
  changes: List<Change>,
}

pub fn Merge.new(plan: Plan) -> Merge {
  (book, report, listing) = (plan.book, plan.report, plan.listing)

  // A regrouped sauce's parts keep the wording that they have in the list.
  var flattened = copy plan.flattened
  if plan.regrouped is some(sauce) { _ = flattened.add(sauce) }

  var wordings = report.listings.map(typed => wording_of(book, report, typed))
  (unwritten, rewritten) = (wordings.size, wordings.size + 1)
  wordings.push(Wording {})
  wordings.push(Wording {
    flattened,
    items: Map.of_pairs(plan.typed.map((food, item) => (food, [item]))),
  })

  // Each is a recipe, and the wordings that have its parts before and after.
  var waiting: List<(FoodId, Size, Size)> = [
    (report.listings[listing].whole.food, listing, rewritten),
  ]
  var seen = Set.of(waiting), changes = List<Change>()
  while waiting.pop() is some((recipe, before, after)) {
    for part in book.pantry.foods[recipe].parts {
      // A flattened sauce's describing words go with its name.
      if not wordings[after].flattened.has(part.food) {
        changes.push(Change { food: part.food, before, after })
      }

      if not book.is_recipe(part.food) { continue }
      inner_before = wordings[before].inside(report, part.food, before) else unwritten
      inner_after = wordings[after].inside(report, part.food, after) else unwritten

      // Brackets that are kept as they are merge nothing.
      inner = (part.food, inner_before, inner_after)
      if inner_before != inner_after and seen.add(inner) { waiting.push(inner) }
    }
  }

  Merge { book, report, wordings, changes }
}

pub fn Merge.clash(self) -> Clash? {
  for change in @changes {
    kept = @wordings[change.after].names(@book, @report, change.food)[0]
    for merged in @wordings[change.before].names(@book, @report, change.food) {
      if merged == kept { continue }
      if @book.vocabulary.description(merged) != @book.vocabulary.description(kept) {
        return Clash { kept, merged }
      }
    }
  }

  none
}

// Returns each small sauce that would be kept with no list, though a repeat of it has its parts.
pub fn Merge.dropped_lists(self) -> List<DroppedList> {
  @changes.filter_map(change => {
    kept = (try @wordings[change.after].items.get(change.food))[0]
    if kept.sublist is not none or not @report.survey.small.has(change.food) { return none }
    listing = try @wordings[change.before].inside(@report, change.food, change.before)
    DroppedList { sauce: change.food, kept, listing }
  })
}

fn wording_of(book: Book, report: Report, listing: Listing) -> Wording {
  var wording = Wording { flattened: Set.of(listing.flattened) }
  for item in report.statement.lists[listing.list] {
    if book.find(item.name) is some(food) { wording.items.get_or_insert(food, []).push(item) }
  }

  wording
}

// Returns each name that a food has in the list. If she hasn't named it, she has claimed no more
// than the recipe does.
fn Wording.names(self, book: Book, report: Report, food: FoodId) -> List<Text> {
  items = @items.get(food) else return [book.name(food)]
  items.map(item => copy item.name_span.cut_from(report.text))
}

// Returns the position of the wording that has a sauce's parts, given this one's own.
fn Wording.inside(self, report: Report, sauce: FoodId, position: Size) -> Size? {
  if @flattened.has(sauce) { return position }
  sublist = try (try @items.get(sauce))[0].sublist
  report.listings.find_where(listing => listing.list == sublist)
}
