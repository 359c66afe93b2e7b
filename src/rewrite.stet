// Flattens or regroups a sauce by rewriting the list that it's in. The text is the only record of
// how a label is grouped, so undoing the edit undoes the grouping too.
import ./book { Book }
import ./check { Report, Row }
import ./foods { FoodId }
import ./losses
import ./merging { Clash, DroppedList, Merge }
import ./plan { Plan }
import ./statement { Item }
import ./words { Span }
import ./writer { Writer }

pub type Refusal =
  | not_a_sauce
  | already_flattened
  | not_flattened
  | bad_punctuation
  | signed_share
  // Rewriting the list would drop these words.
  | would_lose(Text)
  | would_merge(Clash)

pub data Edit { span: Span, replacement: Text }

pub fn Edit.applied_to(self, text: Str) -> Text {
  "{text[..@span.start]}{@replacement}{text[@span.end..]}"
}

// Replaces a sauce with its parts, merged into the list that it was in.
pub fn flatten(book: Book, report: Report, row: Row) -> Edit {
  if not book.is_recipe(row.food) { fail Refusal.not_a_sauce }
  if row.mark is :flattened { fail Refusal.already_flattened }

  refuse_bad_punctuation(report)
  plan = Plan.flattening(book, report, row.listing, row.food)
  merge = Merge.new(plan)
  dropped = merge.dropped_lists().filter(list => report.survey.small.has(list.sauce))
  if dropped.is_empty() { return carry_out(plan) }
  if merge.clash() is some(clash) { fail Refusal.would_merge(clash) }
  flatten_keeping(book, report, row, dropped)
}

// Copies each list to the repeat that will be kept, and then flattens the statement that results.
fn flatten_keeping(book: Book, report: Report, row: Row, dropped: [DroppedList]) -> Edit {
  var lists = Map<Size, Text>()
  for list in dropped {
    _ = lists.get_or_insert_by(list.kept.span.end, () => bracketed_parts(book, report, list))
  }

  copying = with_lists(report, row.listing, lists)
  copied = check.check(book, report.dish(), copying.applied_to(report.text))
  same_row = copied.rows.first_where(
    other => other.listing == row.listing and other.food == row.food
  ) else panic("only lists inside the row's own have changed")
  Edit { span: copying.span, replacement: flatten(book, copied, same_row).replacement }
}

// Returns a repeat's brackets as she typed them, or as they'd be regrouped.
fn bracketed_parts(book: Book, report: Report, dropped: DroppedList) -> Text {
  listing = report.listings[dropped.listing]
  if listing.whole.food == dropped.sauce {
    start = report.text.bytes[..listing.span.start].find_last_where(byte => byte is '(' | '[' | '{')
    end = report.text[listing.span.end..].find_in(ascii_set(`)]}`))
    (some(opening), some(closing)) = (start, end) else panic("the punctuation has been checked")
    return report.text[opening..listing.span.end + closing + 1]
  }

  (plan, sauce) = (Plan.new(book, report, dropped.listing), foods.whole_dish(dropped.sauce))
  Writer.new(plan).bracketed(sauce, plan.parts_of(sauce))
}

// Gathers a flattened sauce's share of each ingredient back into brackets, or writes the list of a
// small one that's named alone.
pub fn regroup(book: Book, report: Report, row: Row) -> Edit {
  if not book.is_recipe(row.food) { fail Refusal.not_a_sauce }
  if row.item is some(item) and item.sublist is none and report.survey.small.has(row.food) {
    return write_list(book, report, row, item)
  }

  if row.mark is not :flattened { fail Refusal.not_flattened }

  refuse_bad_punctuation(report)
  carry_out(Plan.regrouping(book, report, row.listing, row.food))
}

fn write_list(book: Book, report: Report, row: Row, item: Item) -> Edit {
  refuse_bad_punctuation(report)
  plan = Plan.writing_out(book, report, row.listing, row.food)
  list = Writer.new(plan).untyped_brackets(row.food)
  with_lists(report, row.listing, Map.of_pairs([(item.span.end, list)]))
}

// Writes the planned list, unless that would lose any of her words or change what they describe.
fn carry_out(plan: Plan) -> Edit {
  (list, span) = (Writer.new(plan).list(), plan.replaced().span)
  if losses.find(plan.book, plan.report, span, list.kept) is some(lost) {
    fail Refusal.would_lose(lost.cut_from(plan.report.text))
  }

  if Merge.new(plan).clash() is some(clash) { fail Refusal.would_merge(clash) }
  Edit { span, replacement: list.text }
}

fn refuse_bad_punctuation(report: Report) {
  slips = report.statement.slips
  if slips.any(((slip, _)) => slip is not :signed_share) { fail Refusal.bad_punctuation }
  if not slips.is_empty() { fail Refusal.signed_share }
}

// Adds lists to the items in a listing, at any depth. Each is keyed by where its item ends.
fn with_lists(report: Report, listing: Size, lists: Map<Size, Text>) -> Edit {
  span = report.listings[listing].span
  var replacement = "", done = span.start
  for end in lists.keys().sorted() {
    replacement.add("{report.text[done..end]} {lists[end]}")
    done = end
  }

  Edit { span, replacement: replacement + report.text[done..span.end] }
}
