// Works out how much of each row in the recipe panel is strained out.
import ./check { Listing, Report }
import ./foods { FoodId, Pantry }

pub type Strained = not_at_all | partly | wholly

// Returns one for each of the report's rows.
pub fn of_rows(pantry: Pantry, report: Report) -> List<Strained> {
  var listings = List<Map<FoodId, Strained>>(), rows = List<Strained>()
  for row in report.rows {
    // A sublist's first row comes straight after its sauce's.
    if row.listing == listings.size {
      listings.push(of_listing(pantry, report.listings[row.listing], rows.last() else :not_at_all))
    }

    rows.push(listings[row.listing][row.food])
  }

  rows
}

// Each flattened sauce comes after all that contain it, so its own answer is known by then.
fn of_listing(pantry: Pantry, listing: Listing, whole: Strained) -> Map<FoodId, Strained> {
  var found = Map.of_pairs([(listing.whole.food, whole)])
  for recipe in [listing.whole.food] + listing.flattened {
    counted = Set.of(pantry.foods[recipe].parts.map(part => part.food))
    for line in pantry.foods[recipe].lines {
      if not counted.has(line.food) { continue }
      strained: Strained = if line.is_strained { :wholly } else { found[recipe] }
      edit combined = found.get_or_insert(line.food, strained)
      if combined != strained { combined = :partly }
    }
  }

  found
}
