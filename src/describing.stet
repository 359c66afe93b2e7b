// The chef's describing words, such as "organic" or "our own", which may come before any name.
//
// There are two ways to pass over them, since a mistake costs something different in each case:
// - `possible_starts` matches whole words by their keys. It decides which food a name is, and a
//   guess there would put the wrong food on a label. So "sweetcorn" is never "sweet" and corn.
// - `loose_endings` also overlooks spaces and every regular plural. It only refuses a file, where a
//   miss would hide a recipe's allergens and a false match costs a rename. So "sweetcorn" does look
//   like "sweet" and a recipe called Corn.
import ./lookalikes
import ./synonyms { Synonyms }
import ./words { Word }

// Each phrase has at least one word.
pub type DescribingWords { phrases: List<List<Word>> }

pub fn DescribingWords.new(phrases: [Text]) -> DescribingWords {
  DescribingWords { phrases: phrases.map(phrase => words.split(phrase)) }
}

// Returns the position of each word that has nothing but describing phrases before it, in order.
// With "hot" and "hot smoked", that's all three in "hot smoked paprika".
pub fn DescribingWords.possible_starts(self, name: [Word]) -> List<Size> {
  var starts = List<Size>(), reached = List<Size>()
  for start in 0..name.size {
    if start > 0 and not reached.has(start) { continue }
    starts.push(start)
    reached.extend(@phrase_ends(name, start))
  }

  starts
}

// Returns each ending of a name that comes after what looks like one or more describing phrases.
// The endings are plain, and may begin in the middle of a word.
pub fn DescribingWords.loose_endings(self, name: Str) -> Set<Text> {
  var endings = Set<Text>(), waiting: List<Text> = [words.plain(name)]
  while waiting.pop() is some(ending) {
    for phrase in @phrases {
      if phrase[0].plain.get(0) != ending.get(0) { continue }
      for rest in lookalikes.rests_after(ending, words.plain_of(phrase)) {
        if endings.add(rest) { waiting.push(rest) }
      }
    }
  }

  endings
}

// Returns the keys of the phrases that make up a description, in every way of reading all of it.
pub fn DescribingWords.phrases_in(self, description: [Word]) -> Set<Text> {
  // A phrase counts only if others lead on from it to the end.
  var found = Set<Text>(), leading_on = Set.of([description.size])
  for start in reverse @possible_starts(description) {
    for end in @phrase_ends(description, start) {
      if not leading_on.has(end) { continue }
      _ = leading_on.add(start)
      _ = found.add(words.key_of(description[start..end]))
    }
  }

  found
}

// A describing word mustn't hide what's known of the name after it. So if tahini is also sesame
// paste, this returns "organic sesame paste" for an ingredient that's called "organic tahini".
pub fn DescribingWords.implied_names(self, names: [Text], synonyms: Synonyms) -> List<Text> {
  var found = Set<Text>(), seen = Set<Text>(), waiting = copy names
  while waiting.pop() is some(name) {
    typed = words.split(name)
    for start in @possible_starts(typed)[1..] {
      at = typed[start].span.start
      (description, rest) = (name[..at], name[at..])
      others = synonyms.all_names(rest).map(other => "{description}{other}")
      found.extend(others)

      // An other name may have describing words too.
      if seen.add(words.key(rest)) { waiting.extend(others) }
    }
  }

  found.keys()
}

// Returns where each describing phrase that begins at `start` ends.
fn DescribingWords.phrase_ends(self, name: [Word], start: Size) -> List<Size> {
  @phrases.filter_map(phrase => {
    if words.begins_with(name[start..], phrase) { start + phrase.size } else { none }
  })
}
