// A model of flattening and regrouping, on a list that's right to begin with.
import unicode
import ./kitchen { Kitchen, names }
import ./wording { Entry, Written }

// One list of a statement, and how much of which recipe it describes.
pub data Described { kitchen: Kitchen, recipe: Int, weight: Int, list: Written }

// Returns the sauces whose parts are in the list.
pub fn Described.flattened(self) -> List<Int> {
  var found = List<Int>()
  for sauce in reverse kitchen.sauces {
    if not @has(sauce) and @kitchen.pour(@recipe, @weight, found).has(sauce) { found.push(sauce) }
  }

  found
}

pub fn Described.sublist(self, at: Int) -> Described {
  entry = @list.entries[at]
  sauce = entry.food else panic("the list is right")
  weight = @kitchen.pour(@recipe, @weight, @flattened())[sauce]
  Described { kitchen: @kitchen, recipe: sauce, weight, list: entry.parts }
}

// The outer list decides how other sauces are grouped, and how a repeat is worded.
pub fn Described.flatten(self, at: Int) -> Written {
  inner = @sublist(at)
  flattened = @flattened() + [inner.recipe] + inner.flattened().filter(sauce => not @has(sauce))
  added = inner.list.entries.filter(entry => not @has(entry.food))
  @rewritten(@list.entries[..=at] + added + @list.entries[at + 1..], flattened, regrouped: none)
}

pub fn Described.regroup(self, sauce: Int) -> Written {
  @rewritten(@list.entries, @flattened().filter(other => other != sauce), regrouped: sauce)
}

fn Described.has(self, food: Int?) -> Bool { @list.entries.any(entry => entry.food == food) }

// `typed` has her wording for each food, in the order of the text.
fn Described.rewritten(
  self,
  take typed: List<Entry>,
  flattened: [Int],
  regrouped: Int?,
) -> Written {
  is_sentence =
    unicode.is_upper(initial(typed[0])) and typed.any(entry => unicode.is_lower(initial(entry)))
  if is_sentence { typed[0].has_opening_capital = false }

  // A short list may not show what she puts between items.
  (count, has_and) = (@list.entries.size, @list.last_separator != @list.separator)
  separator: Text = if count > 2 or (count == 2 and not has_and) { @list.separator } else { ", " }
  last_separator = if count > 1 and has_and { @list.last_separator } else { separator }

  if regrouped is some(sauce) {
    share = @kitchen.pour(@recipe, @weight, flattened)[sauce]
    entries = arranged(typed, @kitchen.pour(sauce, share, flattened), share)
    parts = Written { entries, separator, last_separator: separator }
    typed.push(Entry { food: sauce, name: names[sauce], parts })
  }

  var entries = arranged(typed, @kitchen.pour(@recipe, @weight, flattened), @weight)
  if is_sentence { entries[0].has_opening_capital = true }
  Written { ..@list, entries, separator, last_separator }
}

// Returns the entries that have a share, heaviest first and with new percentages.
fn arranged(typed: [Entry], shares: Map<Int, Int>, whole: Int) -> List<Entry> {
  var kept = List<(Int, Entry)>()
  for entry in typed {
    share = shares.get(entry.food else -1) else continue
    percent = entry.percent.map(old_one => old_one.of(share, whole, shares.size))

    // An entry that began with a digit had no capital, though its name may now come first.
    has_opening_capital = entry.has_opening_capital and entry.percent?.place != :before_name
    kept.push((share, Entry { ..entry, percent, has_opening_capital }))
  }

  kept.sorted_by(((share, _)) => -share).map(((_, entry)) => entry)
}

fn initial(entry: Entry) -> Char { wording.unmarked(entry.marked()).char_list()[0] }
