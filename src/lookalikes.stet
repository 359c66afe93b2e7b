// Finds names that differ only in their spaces, plurals or accents, as "hoisin sauces" and "Hoi sin
// sauce" do. That's looser than having one key, so it only refuses a file, and never finds a food.
import ./plurals
import ./words

// Names that look alike have the same outline, so few others need comparing.
pub type Lookalikes { by_outline: Map<Text, List<Text>> = Map() }

pub fn Lookalikes.new() -> Lookalikes { Lookalikes {} }

pub fn Lookalikes.add(edit self, name: Str) {
  @by_outline.get_or_insert(words.outline(name), []).push(name)
}

// Returns the names that look like this one, in the order that they were added.
pub fn Lookalikes.of(self, name: Str) -> List<Text> {
  candidates = @by_outline.get(words.outline(name)) else return []
  candidates.filter(other => {
    words.key(other) == words.key(name)
      or rests_after(words.plain(name), words.plain(other)).has("")
  })
}

// Returns what may be left of a plain name, once a plain phrase is taken off its front. Each step
// matches the rest of a word on one side with the start of the other side's.
pub fn rests_after(name: Str, phrase: Str) -> List<Text> {
  var rests = List<Text>(), seen = Set<(Size, Size)>(), waiting: List<(Size, Size)> = [(0, 0)]
  while waiting.pop() is some((name_done, phrase_done)) {
    (in_name, in_phrase) = (name.skip(name_done, " "), phrase.skip(phrase_done, " "))
    if not seen.add((in_name, in_phrase)) { continue }

    (word, other) = (name[in_name..].cut(' ').0, phrase[in_phrase..].cut(' ').0)
    (word_end, other_end) = (in_name + word.size, in_phrase + other.size)
    if other.is_empty() {
      rests.push(name[in_name..])
    } else if word == other {
      // Neither lends its "s" to the next word, so "citrus oil" isn't "citrus soil".
      waiting.push((word_end, other_end))
    } else {
      for size in openings(word, other) { waiting.push((in_name + size, other_end)) }
      for size in openings(other, word) { waiting.push((word_end, in_phrase + size)) }
    }
  }

  rests
}

// Returns the size of each start of `letters` that's the word, in the singular or the plural.
fn openings(letters: Str, word: Str) -> List<Size> {
  var sizes = List<Size>()
  if letters.get(0) != word.get(0) { return sizes }
  for size in 1..=letters.size {
    // Once a start has a letter that the word can't have, so does every longer one.
    last = letters[size - 1]
    if not plurals.changing_letters.has(last) and not word.bytes.has(last) { break }

    start = letters.slice(0, size) else continue
    if plurals.look_alike(start, word) { sizes.push(size) }
  }

  sizes
}
