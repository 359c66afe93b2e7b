// Flattens or regroups a sauce by rewriting the list that it's in. The text is the only record of
// how a label is grouped, so undoing the edit undoes the grouping too.
import ./book { Book }
import ./check { Report, Row }
import ./foods { FoodId }
import ./losses
import ./merging { Clash, DroppedList, Merge }
import ./plan { Plan }
import ./statement { Item }
import ./words { Span }
import ./writer { Writer }

pub type Refusal =
  | not_a_sauce
  | already_flattened
  | not_flattened
  | bad_punctuation
  | signed_share
  // Rewriting the list would drop these words.
  | would_lose(Text)
  | would_merge(Clash)

pub data Edit { span: Span, replacement: Text }

pub fn Edit.applied_to(self, text: Str) -> Text {
  "{text[..@span.start]}{@replacement}{text[@span.end..]}"
}

// Replaces a sauce with its parts, merged into the list that it was in.
pub fn flatten(book: Book, report: Report, row: Row) -> Edit {
  if not book.is_recipe(row.food) { fail Refusal.not_a_sauce }
  if row.mark is :flattened { fail Refusal.already_flattened }

  refuse_bad_punctuation(report)
  prepared = with_lists_of_repeats(book, report, row)
  change = carry_out(Plan.flattening(book, prepared, row.listing, row.food))
  Edit { ..change, span: report.listings[row.listing].span }
}

// A small sauce that's named alone takes the list of a repeat that's about to be merged into it.
// This returns the statement as if she had typed those lists herself, so that they're written and
// guarded as any others are. A list that's taken may name a sauce alone too, hence the loop.
fn with_lists_of_repeats(book: Book, take report: Report, row: Row) -> Report {
  while not report.survey.small.is_empty() {
    lists = lists_to_take(Plan.flattening(book, report, row.listing, row.food))
    if lists.is_empty() { break }

    text = with_lists(report, row.listing, lists).applied_to(report.text)
    report = check.check(book, report.dish(), text)

    // A share that has moved may now be beside a sign that ends a name.
    refuse_bad_punctuation(report)
  }

  report
}

// Returns each list by where the item that takes it ends. If several repeats have one, it's the
// first one's.
fn lists_to_take(plan: Plan) -> Map<Size, Text> {
  merge = Merge.new(plan)
  var lists = Map<Size, Text>()
  for dropped in merge.dropped_lists() {
    _ = lists.get_or_insert_by(
      dropped.kept.span.end,
      () => brackets_of(plan.book, plan.report, dropped),
    )
  }

  if not lists.is_empty() { refuse_clash(merge) }
  lists
}

// Returns a repeat's brackets as she typed them, or as they'd be regrouped.
fn brackets_of(book: Book, report: Report, dropped: DroppedList) -> Text {
  listing = report.listings[dropped.listing]
  if listing.whole.food == dropped.sauce {
    return report.statement.bracketed[listing.list].cut_from(report.text)
  }

  (plan, sauce) = (Plan.new(book, report, dropped.listing), foods.whole_dish(dropped.sauce))
  Writer.new(plan).bracketed(sauce, plan.parts_of(sauce))
}

// Gathers a flattened sauce's share of each ingredient back into brackets, or writes the list of a
// small one that's named alone.
pub fn regroup(book: Book, report: Report, row: Row) -> Edit {
  if not book.is_recipe(row.food) { fail Refusal.not_a_sauce }
  if row.item is some(item) and item.sublist is none and report.survey.small.has(row.food) {
    return write_list(book, report, row, item)
  }

  if row.mark is not :flattened { fail Refusal.not_flattened }

  refuse_bad_punctuation(report)
  carry_out(Plan.regrouping(book, report, row.listing, row.food))
}

fn write_list(book: Book, report: Report, row: Row, item: Item) -> Edit {
  refuse_bad_punctuation(report)
  plan = Plan.writing_out(book, report, row.listing, row.food)
  list = Writer.new(plan).untyped_brackets(row.food)
  with_lists(report, row.listing, Map.of_pairs([(item.span.end, list)]))
}

// Writes the planned list, unless that would lose any of her words or change what they describe.
fn carry_out(plan: Plan) -> Edit {
  (list, span) = (Writer.new(plan).list(), plan.replaced().span)
  if losses.find(plan.book, plan.report, span, list.kept) is some(lost) {
    fail Refusal.would_lose(lost.cut_from(plan.report.text))
  }

  refuse_clash(Merge.new(plan))
  Edit { span, replacement: list.text }
}

fn refuse_clash(merge: Merge) {
  if merge.clash() is some(clash) { fail Refusal.would_merge(clash) }
}

fn refuse_bad_punctuation(report: Report) {
  slips = report.statement.slips
  if slips.any(((slip, _)) => slip is not :signed_share) { fail Refusal.bad_punctuation }
  if not slips.is_empty() { fail Refusal.signed_share }
}

// Adds lists to the items in a listing, at any depth. Each is keyed by where its item ends.
fn with_lists(report: Report, listing: Size, lists: Map<Size, Text>) -> Edit {
  span = report.listings[listing].span
  var replacement = "", done = span.start
  for end in lists.keys().sorted() {
    replacement.add("{report.text[done..end]} {lists[end]}")
    done = end
  }

  Edit { span, replacement: replacement + report.text[done..span.end] }
}
