// How words on a label declare an allergen, or deny it. Which ingredients hold one is a looser
// question, which allergens.stet answers.
import ./allergens { AllergenId }
import ./book { Book }
import ./foods { FoodId }
import ./statement { Item }
import ./words { Span, Word }

// A place where the statement gives an allergen's name, for a food that holds it.
pub data Mention { allergen: AllergenId, span: Span }

// Returns each place where a name declares an allergen. Only whole words count, so "shellfish"
// doesn't declare fish. Nor does "gluten-free" declare gluten, or "non-dairy" dairy.
pub fn mentions_in(book: Book, name: [Word], allergen: AllergenId) -> List<Mention> {
  phrase = words.split(book.allergens[allergen].name)
  var mentions = List<Mention>()
  for at, word in name {
    if not words.begins_with(name[at..], phrase) { continue }
    if is_denied(name, at, at + phrase.size) { continue }
    span = Span { start: word.span.start, end: name[at + phrase.size - 1].span.end }
    mentions.push(Mention { allergen, span })
  }

  mentions
}

// Returns an ingredient's name, followed by any of its allergens that the name doesn't declare.
pub fn name_with_allergens(book: Book, ingredient: FoodId) -> Text {
  name = book.name(ingredient)
  unnamed = book.allergens_in(ingredient)
    .filter(allergen => mentions_in(book, words.split(name), allergen).is_empty())
    .map(allergen => book.allergens[allergen].name)
  if unnamed.is_empty() { name } else { "{name} ({unnamed.join(", ")})" }
}

// A note is an item in an ingredient's brackets. Returns which of the food's allergens it names, if
// it says nothing more.
pub fn noted_allergen(book: Book, food: FoodId, note: Item) -> AllergenId? {
  claim if result is some(id) {
    book.pantry.foods[food].allergens.has(id)
      and note.sublist is none
      and words.key(book.allergens[id].name) == words.key_of(noted_name(note))
  }

  if note.sublist is not none or note.percent is not none { return none }
  key = words.key_of(noted_name(note))
  book.allergens_in(food).first_where(id => words.key(book.allergens[id].name) == key)
}

pub fn noted_name(note: Item) -> [Word] {
  if note.name[0].plain is "contains" | "from" { note.name[1..] } else { note.name }
}

// Returns whether some words say that there's none of an allergen, under any of its own names.
pub fn denies(book: Book, text: [Word], allergen: AllergenId) -> Bool {
  book.allergens[allergen].own_names.any(name => denies_name(text, name))
}

fn denies_name(text: [Word], name: Str) -> Bool {
  (phrase, key) = (words.split(name), words.key(name))
  for at, word in text {
    if words.begins_with(text[at..], phrase) and is_denied(text, at, at + phrase.size) {
      return true
    }

    // The denial may be part of the same word, as in "eggless". `mentions_in` needn't look for
    // that, since part of a word declares nothing.
    if ["{key}less", "{key}free", "non{key}"].any(denial => word.plain == denial) { return true }
  }

  false
}

// Returns whether the rest of a name denies the words in `start..end`.
fn is_denied(name: [Word], start: Size, end: Size) -> Bool {
  ends_in_denial(name[..start]) or begins_with_denial(name[end..])
}

const denials: List<Text> = ["non", "no", "no added", "without", "free from", "free of"]

// The words before an allergen may deny it alone or second, as "no" and "no nuts or" do.
fn ends_in_denial(before: [Word]) -> Bool {
  is_second = before is [.., _, last] and last.is_conjunction()
  phrase = words.key_of(if is_second { before[..before.size - 2] } else { before })
  denials.any(denial => " {phrase}".ends_with(" {denial}"))
}

// So may those after it, as "-free", "and nut free" and "/nut-free" do.
fn begins_with_denial(after: [Word]) -> Bool {
  if after.first()?.key is some("free" | "less") { return true }
  rest = if after is [first, ..] and first.is_conjunction() { after[1..] } else { after }
  rest.get(1)?.key == "free" and rest.get(2)?.key != "range"
}
