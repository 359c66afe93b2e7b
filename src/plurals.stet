// All that the program knows about English plurals. Every word here is plain (see words.stet).
//
// `singular` makes keys, and the rest have to keep in step with it, as plurals.tests checks:
// - `look_alike` holds for any two words with one key, or two foods could silently become one.
// - Words that look alike differ only in `changing_letters`, or they'd never be compared.
// - Where `singular` respells an ending, `plural_start` gives it back, or an allergen could be
//   missed inside a longer word.

// The letters that a plural may add or change.
pub const changing_letters = ascii_set("efisvy")

// Gives an English word and its plural one spelling, which needn't be the right one: "chilli" and
// "chillies" both become "chilly". Short words keep most endings, so that "roe" isn't cut to "ro".
pub fn singular(word: Str) -> Text {
  without_s = word.trim_suffix("s")
  if ["xe", "che", "she"].any(ending => without_s.ends_with(ending)) {
    return without_s.trim_suffix("e")
  }

  stem = if word.size > 3 and not word.ends_with("ss") { without_s } else { word }
  if stem.size <= 4 { return stem }

  if ["oe", "sse"].any(ending => stem.ends_with(ending)) { return stem.trim_suffix("e") }

  for ending in ["ie", "i"] {
    if stem.strip_suffix(ending) is some(root) { return "{root}y" }
  }

  // "octopus" has lost its s too.
  if stem.ends_with("use") and not stem.ends_with("ouse") { return stem.trim_suffix("se") }

  if ["leave", "loave", "halve"].any(ending => stem.ends_with(ending)) {
    return "{stem.trim_suffix("ve")}f"
  }

  stem
}

// Returns what a key's plural begins with, if that may not be the key itself. The key of "chillies"
// ends in a y, which "chillipowder" lacks. A short key that ends in y has none, or "soy" would be
// found in "soil".
pub fn plural_start(key: Str) -> Text? {
  if key.strip_suffix("f") is some(root) { return "{root}ves" }
  if key.size <= 4 { return none }
  "{try key.strip_suffix("y")}i"
}

// Returns whether two words have one key, or one is a regular plural of the other.
pub fn look_alike(one: Str, other: Str) -> Bool {
  singular(one) == singular(other) or is_plural_of(one, other) or is_plural_of(other, one)
}

// This covers the regular plurals that keys keep apart, such as "fries" and "fizzes".
fn is_plural_of(plural: Str, word: Str) -> Bool {
  if word.strip_suffix("y") is some(root) and plural == "{root}ies" { return true }
  match plural.strip_prefix(word) {
    some("s") => not word.ends_with("s")
    some("es") => word.bytes is [.., 's' | 'z' | 'o' | 'i']
    else => false
  }
}
