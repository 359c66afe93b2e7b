// Cuts an ingredient statement into names, separators, brackets and percentages.
//
// A *delimiter* is a comma, a semicolon or a bracket. A *mark* is any other character that isn't
// part of a word, such as a space or a dash. A *sign* is a mathematical mark other than "=".
import unicode
import ./weights { Form }
import ./words { Span, Word }

// A share, such as "12%", "(12.5 %)" or "(148 g per 100 g)".
pub data Percent {
  span: Span,
  number: Span,
  form: Form,
  // The signs among the marks on either side of it, as in "<2%".
  signs: List<Span> = [],
}

pub type Kind =
  | name(List<Word>)
  | percent(Percent)
  | comma
  | conjunction
  // This has the bracket that would close it.
  | open(u8)
  | close(u8)
  // Marks with no word, such as an asterisk after a bracket.
  | symbols

pub data Token { kind: Kind, span: Span }

const digits = ascii_set("0123456789")
const spaces = ascii_set(" ")
const blanks = ascii_set(" \t\r\n")
const delimiters = ascii_set(`,;()[]{}`)

// `joined_names` are the names in which "and" isn't a separator.
pub fn split(text: Str, joined_names: [List<Word>]) -> List<Token> {
  var tokens = List<Token>(), start = heading_end(text), at = start
  while at < text.size {
    token = delimiter_or_share_at(text, start, at) else {
      at += 1
      continue
    }

    add_names(edit tokens, text, Span { start, end: at }, joined_names)
    (start, at) = (token.span.end, token.span.end)
    tokens.push(token)
  }

  add_names(edit tokens, text, Span { start, end: text.size }, joined_names)
  tokens
}

// A statement may begin with a heading such as "Ingredients:". Returns 0 if it doesn't.
pub fn heading_end(text: Str) -> Size {
  colon = text.find(':') else return 0
  if text[..colon].find_in(delimiters) is none { colon + 1 } else { 0 }
}

table closing_bracket(opening: u8) -> u8? {
  '('  => ')'
  '['  => ']'
  '{'  => '}'
  else => none
}

// `last_end` is where the delimiter, share or heading before this one ends.
fn delimiter_or_share_at(text: Str, last_end: Size, at: Size) -> Token? {
  if percent_at(text, at) is some(percent) {
    (_, before) = unicode.split_suffix_where(text[last_end..at], is_mark)
    signs = signs_in(text, at - before.size, skip_marks(text, percent.span.end))
    return Token { kind: :percent(Percent { ..percent, signs }), span: percent.span }
  }

  kind: Kind = match text[at] {
    ',' | ';' => :comma
    ')' | ']' | '}' => :close(text[at])
    else => :open(try closing_bracket(text[at]))
  }

  Token { kind, span: Span { start: at, end: at + 1 } }
}

fn percent_at(text: Str, at: Size) -> Percent? {
  closing = closing_bracket(text[at]) else return bare_percent_at(text, at)
  bracketed_percent_at(text, at, closing)
}

// A share's own brackets may hold nothing else but padding. If they hold a sign, as "(<1%)" does,
// it's read as a share all the same, so that the sign is the mistake and the brackets aren't a
// list.
fn bracketed_percent_at(text: Str, at: Size, closing: u8) -> Percent? {
  // A point is a mark, but the one in "(.5%)" begins the number.
  start = text[..skip_marks(text, at + 1)].trim_suffix(".").size
  inner = try (bare_percent_at(text, start) else grams_at(text, start))
  end = skip_marks(text, inner.span.end)
  if text.get(end) != closing { return none }

  padding = if inner.form is :grams { blanks } else { spaces }
  is_padded = text.skip(at + 1, padding) == start and text.skip(inner.span.end, padding) == end
  if not is_padded and signs_in(text, at, end).is_empty() { return none }
  Percent { ..inner, span: Span { start: at, end: end + 1 } }
}

fn is_mark(char: Char) -> Bool {
  // These are what's usually beside a share, and splitting words is slow.
  if u8.of(Int(char)) is some(byte) {
    if delimiters.has(byte) or digits.has(byte) { return false }
    if blanks.has(byte) { return true }
  }

  words.split("{char}").is_empty()
}

fn is_sign(char: Char) -> Bool { char != '=' and unicode.category(char) is :math_symbol }

fn skip_marks(text: Str, start: Size) -> Size {
  start + unicode.split_prefix_where(text[start..], is_mark).0.size
}

fn signs_in(text: Str, start: Size, end: Size) -> List<Span> {
  unicode.char_indices(text[start..end])
    .filter(((_, char)) => is_sign(char))
    .map(((at, char)) => Span { start: start + at, end: start + at + char.utf8_size() })
}

fn bare_percent_at(text: Str, start: Size) -> Percent? {
  number = try number_at(text, start)
  unit_at = text.skip(number.end, spaces)
  if text.get(unit_at) != '%' { return none }
  Percent { span: Span { start, end: unit_at + 1 }, number, form: :percent }
}

// Reads "148 g per 100 g". The blanks before each "g" are optional.
fn grams_at(text: Str, start: Size) -> Percent? {
  number = try number_at(text, start)
  var end = number.end
  for word in ["g", "per", "100", "g"] {
    at = text.skip(end, blanks)
    if at == end and word != "g" { return none }
    end = at + word.size
    if not (try text.slice(at, end)).equals_no_case_ascii(word) { return none }
  }

  Percent { span: Span { start, end }, number, form: :grams }
}

// A point before the digits is part of the number, so ".5%" isn't read as 5%.
fn number_at(text: Str, start: Size) -> Span? {
  if text.get(start - 1) is some(before) and (before.is_letter() or before is '0'..='9' | '.') {
    return none
  }

  var end = text.skip(start, digits)
  if end == start and text.get(start) != '.' { return none }
  if text.get(end) is some('.' | ',') and text.get(end + 1) is some('0'..='9') {
    end = text.skip(end + 1, digits)
  }

  if end == start { none } else { Span { start, end } }
}

// Adds the text between two delimiters or shares, which may be several names joined by "and".
fn add_names(edit tokens: List<Token>, text: Str, span: Span, joined_names: [List<Word>]) {
  var found = words.split(span.cut_from(text))
  for edit word in found {
    word.span = Span { start: span.start + word.span.start, end: span.start + word.span.end }
  }

  var start = span.start, first_word = 0, joined_end = 0
  for at, word in found {
    for name in joined_names {
      if words.begins_with(found[at..], name) { joined_end = max(joined_end, at + name.size) }
    }

    if word.key != "and" or at < joined_end { continue }
    add_name(edit tokens, text, Span { start, end: word.span.start }, found[first_word..at])
    tokens.push(Token { kind: :conjunction, span: word.span })
    (start, first_word) = (word.span.end, at + 1)
  }

  add_name(edit tokens, text, Span { start, end: span.end }, found[first_word..])
}

// The spaces around a name aren't part of it, and nor is a full stop after it.
fn add_name(edit tokens: List<Token>, text: Str, span: Span, name: [Word]) {
  (blank, rest) = unicode.split_prefix_where(span.cut_from(text), char => char.is_space())
  (kept, _) = unicode.split_suffix_where(rest, char => char.is_space() or char == '.')
  if kept.is_empty() { return }

  start = span.start + blank.size
  kind: Kind = if name.is_empty() { :symbols } else { :name(name) }
  tokens.push(Token { kind, span: Span { start, end: start + kept.size } })
}
