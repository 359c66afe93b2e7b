// Splits text into words, and decides when two spellings are the same name.
//
// A name is compared in one of four forms. Each overlooks all that the one before it does:
// - `spelling` overlooks case, apostrophes, "&" for "and", and which spaces or punctuation come
//   between two words. Names in the recipe file that have one spelling are one food.
// - `plain` also overlooks accents. It's for looking inside a name, as for an allergen, and for
//   naming a label's files.
// - `key` also overlooks most plurals. Foods and allergens are looked up by it.
// - `outline` also overlooks where the words are divided, and every letter that a plural may
//   change. That's too loose to decide anything, so it only gathers names for lookalikes.stet to
//   compare.
//
// So "corn-flour" is "Corn flour" in every form, but "cornflour" shares only its outline.
import unicode
import ./plurals

// A range of bytes in a text.
pub data Span { start: Size, end: Size }

pub fn Span.cut_from(self, text: Str) -> Str { text[@start..@end] }

pub fn Span.covers(self, other: Span) -> Bool { @start <= other.start and other.end <= @end }

// `plain` is the word without capitals, accents or apostrophes, and `key` is that in the singular.
pub data Word { span: Span, plain: Text, key: Text }

pub fn Word.is_conjunction(self) -> Bool { @key is "and" | "or" }

pub fn split(text: Str) -> List<Word> {
  var found = List<Word>(), start = 0
  for (at, char) in unicode.char_indices(text) {
    if is_word_char(char) or (is_apostrophe(char) and at > start) { continue }
    add_word(edit found, text, Span { start, end: at })
    start = at + char.utf8_size()
    if char == '&' {
      found.push(Word { span: Span { start: at, end: start }, plain: "and", key: "and" })
    }
  }

  add_word(edit found, text, Span { start, end: text.size })
  found
}

// "Crème-Brûlées" becomes "crème brûlées".
pub fn spelling(name: Str) -> Text {
  text = name.replace("&", " and ")
  split(text).map(word => letters_of(word.span.cut_from(text), keeps_accents: true)).join(" ")
}

// "Crème-Brûlées" becomes "creme brulees".
pub fn plain(name: Str) -> Text { plain_of(split(name)) }

pub fn plain_of(phrase: [Word]) -> Text { phrase.map(word => word.plain[..]).join(" ") }

// "Crème-Brûlées" becomes "creme brulee".
pub fn key(name: Str) -> Text { key_of(split(name)) }

pub fn key_of(phrase: [Word]) -> Text { phrase.map(word => word.key[..]).join(" ") }

const left_out_of_outlines = ascii_set_where(c => c == ' ' or plurals.changing_letters.has(c))

// "Crème-Brûlées" becomes "crmbrul".
pub fn outline(name: Str) -> Text { plain(name).split_in(left_out_of_outlines).join("") }

// Returns what's on each side of every "and", "or" and slash. Initials, as in "M&Ms", are left out.
pub fn joined_parts(name: Str) -> List<Text> {
  split(name.replace("/", " or "))
    .split_where(word => word.is_conjunction())
    .map(part => plain_of(part))
    .filter(part => part.size > 2)
}

// Returns whether `text` begins with all the words of `phrase`.
pub fn begins_with(text: [Word], phrase: [Word]) -> Bool {
  if phrase.size > text.size { return false }
  for at, word in phrase {
    if text[at].key != word.key { return false }
  }

  true
}

fn is_word_char(char: Char) -> Bool {
  not char.is_space() and not unicode.is_punctuation_or_symbol(char)
}

fn is_apostrophe(char: Char) -> Bool { char is '\'' | '’' }

fn letters_of(word: Str, keeps_accents: Bool) -> Text {
  var letters = ""
  for char in unicode.nfkd(unicode.fold_full(word)).chars {
    if is_apostrophe(char) or unicode.is_default_ignorable(char) { continue }
    is_accent = char is '\u{300}'..='\u{36f}'
    if keeps_accents or not is_accent { letters.push_char(char) }
  }

  letters
}

fn add_word(edit found: List<Word>, text: Str, span: Span) {
  letters = letters_of(span.cut_from(text), keeps_accents: false)
  if not letters.is_empty() {
    found.push(Word { span, plain: letters, key: plurals.singular(letters) })
  }
}
