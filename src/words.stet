// Splits text into words, and decides when two spellings are the same name.
import unicode

// A range of bytes in a text.
pub data Span { start: Size, end: Size }

pub fn Span.cut_from(self, text: Str) -> Str { text[@start..@end] }

pub fn Span.covers(self, other: Span) -> Bool { @start <= other.start and other.end <= @end }

// `plain` is the word without capitals, accents or apostrophes, and `key` is that in the singular.
pub data Word { span: Span, plain: Text, key: Text }

pub fn Word.is_conjunction(self) -> Bool { @key is "and" | "or" }

pub fn split(text: Str) -> List<Word> {
  var found = List<Word>(), start = 0
  for (at, char) in unicode.char_indices(text) {
    if is_word_char(char) or (is_apostrophe(char) and at > start) { continue }
    add_word(edit found, text, Span { start, end: at })
    start = at + char.utf8_size()
    if char == '&' {
      found.push(Word { span: Span { start: at, end: start }, plain: "and", key: "and" })
    }
  }

  add_word(edit found, text, Span { start, end: text.size })
  found
}

// Two names have the same key if they differ only in case, accents, spacing, punctuation or
// plurals.
pub fn key(name: Str) -> Text { key_of(split(name)) }

pub fn key_of(phrase: [Word]) -> Text { phrase.map(word => word.key).join(" ") }

pub fn plain(name: Str) -> Text { plain_of(split(name)) }

pub fn plain_of(phrase: [Word]) -> Text { phrase.map(word => word.plain).join(" ") }

// Two names have the same spelling if they differ only in case, spacing or punctuation.
pub fn spelling(name: Str) -> Text {
  text = name.replace("&", " and ")
  split(text).map(word => letters_of(word.span.cut_from(text), keeps_accents: true)).join(" ")
}

// Returns what a key's plural begins with, if that may not be the key itself. The key of "chillies"
// ends in a y, which "chillipowder" lacks.
pub fn plural_stem(singular_key: Str) -> Text? {
  if singular_key.strip_suffix("f") is some(root) { return "{root}ves" }
  if singular_key.size <= 4 { return none }
  "{try singular_key.strip_suffix("y")}i"
}

// Returns what's on each side of every "and", "or" and slash. Initials, as in "M&Ms", are left out.
pub fn joined_parts(name: Str) -> List<Text> {
  split(name.replace("/", " or "))
    .split_where(word => word.is_conjunction())
    .map(part => plain_of(part))
    .filter(part => part.size > 2)
}

// Returns whether `text` begins with all the words of `phrase`.
pub fn begins_with(text: [Word], phrase: [Word]) -> Bool {
  if phrase.size > text.size { return false }
  for at, word in phrase {
    if text[at].key != word.key { return false }
  }

  true
}

fn is_word_char(char: Char) -> Bool {
  not char.is_space() and not unicode.is_punctuation_or_symbol(char)
}

fn is_apostrophe(char: Char) -> Bool { char is '\'' | '’' }

fn letters_of(word: Str, keeps_accents: Bool) -> Text {
  var letters = ""
  for char in unicode.nfkd(unicode.fold_full(word)).chars {
    if is_apostrophe(char) or unicode.is_default_ignorable(char) { continue }
    is_accent = char is '\u{300}'..='\u{36f}'
    if keeps_accents or not is_accent { letters.push_char(char) }
  }

  letters
}

fn add_word(edit found: List<Word>, text: Str, span: Span) {
  letters = letters_of(span.cut_from(text), keeps_accents: false)
  if not letters.is_empty() {
    found.push(Word { span, plain: letters, key: singular(letters) })
  }
}

// Gives an English word and its plural one spelling, which needn't be the right one: "chilli" and
// "chillies" both become "chilly". Short words keep most endings, so that "roe" isn't cut to "ro".
pub fn singular(word: Str) -> Text {
  without_s = word.trim_suffix("s")
  if ["xe", "che", "she"].any(ending => without_s.ends_with(ending)) {
    return without_s.trim_suffix("e")
  }

  stem = if word.size > 3 and not word.ends_with("ss") { without_s } else { word }
  if stem.size <= 4 { return stem }

  if ["oe", "sse"].any(ending => stem.ends_with(ending)) { return stem.trim_suffix("e") }

  for ending in ["ie", "i"] {
    if stem.strip_suffix(ending) is some(root) { return "{root}y" }
  }

  // "octopus" has lost its s too.
  if stem.ends_with("use") and not stem.ends_with("ouse") { return stem.trim_suffix("se") }

  if ["leave", "loave", "halve"].any(ending => stem.ends_with(ending)) {
    return "{stem.trim_suffix("ve")}f"
  }

  stem
}
