// The names that the chef may use in a statement, and which food each one stands for.
import unicode
import ./describing { DescribingWords }
import ./foods { FoodId }
import ./recipe_file { RecipeFile }
import ./words { Word }

pub type Vocabulary {
  pub readonly describing: DescribingWords,
  // Each food, by the key of each of its names.
  ids: Map<Text, FoodId> = Map(),
  joined: List<JoinedName> = [],
  // The keys of the names and describing words that the file begins with a capital.
  capitalized: Set<Text> = Set(),
}

// A name that has "and" in it. `food` is none for an allergen or a describing word.
type JoinedName { phrase: List<Word>, food: FoodId? }

// It has no foods until they're added.
pub fn Vocabulary.new(file: RecipeFile) -> Vocabulary {
  var vocabulary = Vocabulary { describing: DescribingWords.new(file.describing_words) }
  for phrase in file.describing_words + file.allergens.map(list => list.name) {
    vocabulary.note_if_joined(words.split(phrase), food: none)
  }

  for phrase in file.describing_words { vocabulary.note_if_capitalized(phrase) }
  for recipe in file.recipes { vocabulary.note_if_capitalized(recipe.name) }
  vocabulary
}

pub fn Vocabulary.add_food(edit self, food: FoodId, names: [Text]) {
  for name in names {
    phrase = words.split(name)
    @ids[words.key_of(phrase)] = food
    @note_if_joined(phrase, food)
    @note_if_capitalized(name)
  }
}

fn Vocabulary.note_if_joined(edit self, phrase: [Word], food: FoodId?) {
  if phrase.any(word => word.key == "and") { @joined.push(JoinedName { phrase, food }) }
}

fn Vocabulary.note_if_capitalized(edit self, name: Str) {
  if name.chars.first() is some(char) and unicode.is_upper(char) {
    _ = @capitalized.add(words.key(name))
  }
}

// Unlike `find`, this passes over no describing words.
pub fn Vocabulary.food_with_key(self, key: Str) -> FoodId? { @ids.get(key) }

// Finds the food that has this name, which may come after some describing words. If there are
// several, it's the one with the longest name. It never guesses, since "coconut milk" is close to
// "milk".
pub fn Vocabulary.find(self, name: [Word]) -> FoodId? {
  for start in @describing.possible_starts(name) {
    if @ids.get(words.key_of(name[start..])) is some(food) { return food }
  }

  none
}

// Returns the keys of the describing phrases that `find` passes over in a name, in every way of
// reading them.
pub fn Vocabulary.description(self, name: Str) -> Set<Text> {
  typed = words.split(name)
  starts = @describing.possible_starts(typed)
  food_start = starts.first_where(start => @ids.has(words.key_of(typed[start..]))) else return Set()
  @describing.phrases_in(typed[..food_start])
}

// Returns the names with "and" in them of these foods, and of any allergen or describing word.
pub fn Vocabulary.joined_names(self, among: Set<FoodId>) -> List<List<Word>> {
  @joined
    .filter(name => if name.food is some(food) { among.has(food) } else { true })
    .map(name => name.phrase)
}

// Returns whether the recipe file gives a capital to the start of this name, as in "British beef".
pub fn Vocabulary.has_capital(self, name: [Word]) -> Bool {
  for end in 1..=name.size {
    if @capitalized.has(words.key_of(name[..end])) { return true }
  }

  false
}
