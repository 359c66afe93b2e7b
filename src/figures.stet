// Brings the share that an item gives up to date, when the item moves to another list.
import big { Nat }
import ./statement { Item }
import ./weights { Form }

// Returns an item's part of the text, with any share changed to `part / whole`. `list_size` is the
// number of items in its new list.
pub fn restated(text: Str, item: Item, part: Nat, whole: Nat, list_size: Size) -> Text {
  (start, end) = (item.span.start, item.span.end)
  percent = item.percent else return text[start..end]
  typed = percent.number.cut_from(text)
  if percent.form.allows(part, whole, list_size) {
    figure = weights.percent_like(typed, percent.form, part, whole)
    return text[start..percent.number.start] + figure + text[percent.number.end..end]
  }

  // The percentage takes with it the space that was between it and the name.
  grams = " ({weights.percent_like(typed, :grams, part, whole)}{Form.grams.unit})"
  (dropped, name_end) = (percent.span, item.name_span.end)
  if dropped.start < name_end {
    text[start..dropped.start]
      + text[dropped.end..name_end].trim_start()
      + grams
      + text[name_end..end]
  } else {
    text[start..name_end]
      + grams
      + text[name_end..dropped.start].trim_end()
      + text[dropped.end..end]
  }
}
