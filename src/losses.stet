// Finds what the chef would lose if a list were rewritten with only some of her items. A repeat can
// be dropped, but not words that the recipes don't account for, however deep they are in its
// brackets. Nor can an ingredient, or an allergen in one, that what's kept doesn't have.
import ./allergens { AllergenId }
import ./book { Book }
import ./check { Finding, Report }
import ./foods { FoodId }
import ./words { Span }

// Returns where something is that would be lost, if `replaced` kept only the items at `kept`.
pub fn find(book: Book, report: Report, replaced: Span, kept: [Span]) -> Span? {
  lost_words(report, replaced, kept) else lost_ingredient(book, report, replaced, kept)
}

fn lost_words(report: Report, replaced: Span, kept: [Span]) -> Span? {
  report.findings.first_where(finding => {
    marks_own_words(report, finding)
      and replaced.covers(finding.span)
      and not kept.any(item => item.covers(finding.span))
  })?.span
}

fn marks_own_words(report: Report, finding: Finding) -> Bool {
  match finding.problem {
    :unknown_name | :stray(_, _) | :boiled_away(_) | :false_note(_) => true
    // A repeat's brackets aren't checked, so anything may be in them.
    :repeated(_) => report.statement.lists.any(list => {
      list.any(item => item.name_span == finding.span and item.sublist is not none)
    })
    else => false
  }
}

fn lost_ingredient(book: Book, report: Report, replaced: Span, kept: [Span]) -> Span? {
  var declared = Map<FoodId, Set<AllergenId>>(), dropped = List<(FoodId, Span)>()
  for row in report.rows {
    span = row.item?.span else continue
    if book.is_recipe(row.food) or not replaced.covers(span) { continue }
    if kept.any(item => item.covers(span)) {
      declared.get_or_insert(row.food, Set()).add_all(allergens_named_in(report, span))
    } else {
      dropped.push((row.food, span))
    }
  }

  for (food, span) in dropped {
    named = declared.get(food) else return span
    if not named.has_all(allergens_named_in(report, span)) { return span }
  }

  none
}

fn allergens_named_in(report: Report, span: Span) -> Set<AllergenId> {
  Set.of(
    report.mentions.filter(mention => span.covers(mention.span)).map(mention => mention.allergen)
  )
}
