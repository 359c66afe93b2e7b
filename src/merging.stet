// Finds the repeats that a rewritten list would merge though their describing words differ.
//
// Repeats needn't be side by side, since a sauce may be grouped in one list and flattened in the
// other. So this goes down through the recipes, and compares the item that stands for each part now
// with the one that would stand for it afterward.
import ./book { Book }
import ./check { Listing, Report }
import ./foods { FoodId }
import ./statement { Item }

// The wording that would be kept for a food, and the one that would be merged into it.
pub data Clash { kept: Text, merged: Text }

// How one list words what's in it. A food may be typed several times, or not at all.
type Wording { flattened: Set<FoodId> = Set(), items: Map<FoodId, List<Item>> = Map() }

// `flattened` and `kept` are the sauces and items of the list that would replace `listing`.
pub fn find_clash(
  book: Book,
  report: Report,
  listing: Size,
  flattened: Set<FoodId>,
  kept: Map<FoodId, Item>,
) -> Clash? {
  var wordings = report.listings.map(typed => wording_of(book, report, typed))
  (unwritten, rewritten) = (wordings.size, wordings.size + 1)
  wordings.push(Wording {})
  wordings.push(Wording {
    flattened,
    items: Map.of_pairs(kept.map((food, item) => (food, [item]))),
  })

  // Each is a recipe, and the wordings that have its parts before and after.
  var waiting: List<(FoodId, Size, Size)> = [
    (report.listings[listing].whole.food, listing, rewritten),
  ]
  var seen = Set.of(waiting)
  while waiting.pop() is some((recipe, before, after)) {
    for part in book.pantry.foods[recipe].parts {
      // A flattened sauce's describing words go with its name.
      if not wordings[after].flattened.has(part.food) {
        kept_name = wordings[after].names(book, report, part.food)[0]
        for merged in wordings[before].names(book, report, part.food) {
          if book.description(merged) != book.description(kept_name) {
            return Clash { kept: kept_name, merged }
          }
        }
      }

      if not book.is_recipe(part.food) { continue }
      inner_before = wordings[before].inside(report, part.food, before) else unwritten
      inner_after = wordings[after].inside(report, part.food, after) else unwritten

      // Brackets that are kept as they are merge nothing.
      inner = (part.food, inner_before, inner_after)
      if inner_before != inner_after and seen.add(inner) { waiting.push(inner) }
    }
  }

  none
}

fn wording_of(book: Book, report: Report, listing: Listing) -> Wording {
  var wording = Wording { flattened: Set.of(listing.flattened) }
  for item in report.statement.lists[listing.list] {
    if book.find(item.name) is some(food) { wording.items.get_or_insert(food, []).push(item) }
  }

  wording
}

// Returns each name that a food has in the list. If she hasn't named it, she has claimed no more
// than the recipe does.
fn Wording.names(self, book: Book, report: Report, food: FoodId) -> List<Text> {
  items = @items.get(food) else return [book.name(food)]
  items.map(item => copy item.name_span.cut_from(report.text))
}

// Returns the position of the wording that has a sauce's parts, given this one's own.
fn Wording.inside(self, report: Report, sauce: FoodId, position: Size) -> Size? {
  if @flattened.has(sauce) { return position }
  sublist = try (try @items.get(sauce))[0].sublist
  report.listings.find_where(listing => listing.list == sublist)
}
