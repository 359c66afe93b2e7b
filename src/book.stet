// The chef's recipes, and the names that she may use for what's in them.
import big { Nat }
import ./allergen_list
import ./allergens { Allergen, AllergenId }
import ./cooking
import ./describing { DescribingWords }
import ./foods { FoodId, Line, Pantry }
import ./grouping
import ./lookalikes { Lookalikes }
import ./recipe_file { Mistake, Recipe }
import ./spellings
import ./synonyms { Synonyms }
import ./vocabulary { Vocabulary }
import ./words { Word }

pub type Book {
  pub readonly pantry: Pantry,
  pub readonly allergens: List<Allergen>,
  pub readonly vocabulary: Vocabulary,
  // The recipes, in the order of the file.
  pub readonly dishes: List<FoodId> = [],
  // The entries of her allergen list that match no ingredient.
  pub readonly unmatched: List<Text> = [],
}
  // Each ingredient has been compared with every allergen on the list.
  claim every food in @pantry.foods {
    if not food.is_recipe() {
      every id, allergen in @allergens { food.allergens.has(id) == allergen.is_in(food.names) }
    }
  }

// What's known while a Book is read. The keys are those of names.
type Index {
  synonyms: Synonyms,
  recipes: Map<Text, Recipe> = Map(),
  recipe_names: Lookalikes = Lookalikes.new(),
  unfinished: Set<Text> = Set(),
  // The names, as written, that have already been compared with the recipes.
  checked: Set<Text> = Set(),
}

pub fn Book.read(text: Str) -> Book {
  file = recipe_file.parse(text)
  spellings.refuse_clashes(file)

  var index = Index { synonyms: Synonyms.read(file.other_names) }

  for recipe in file.recipes { index.add_recipe(recipe) }

  var book = Book {
    pantry: Pantry.new(),
    allergens: allergen_list.read(file.allergens, index.synonyms),
    vocabulary: Vocabulary.new(file),
  }

  for recipe in file.recipes {
    dish = book.add_recipe(recipe, edit index)
    book.dishes.push(dish)
  }

  book.unmatched =
    allergen_list.unmatched_entries(file.allergens, index.synonyms, book.allergens, book.pantry)
  book
}

pub fn Book.name(self, food: FoodId) -> Str { @pantry.foods[food].name }

pub fn Book.is_recipe(self, food: FoodId) -> Bool { @pantry.foods[food].is_recipe() }

// Returns the allergens that are anywhere in a food, in the order of the chef's list.
pub fn Book.allergens_in(self, food: FoodId) -> List<AllergenId> {
  @pantry.foods[food].allergens.keys().sorted()
}

// Returns the names in which "and" doesn't separate two items of a dish's label. Foods that aren't
// in the dish don't count, so "rice and peas" is two items on the label for Rice and peas.
pub fn Book.joined_names(self, dish: FoodId) -> List<List<Word>> {
  @vocabulary.joined_names(among: grouping.foods_within(@pantry, dish))
}

// Returns the food that a name in a statement stands for.
pub fn Book.find(self, name: [Word]) -> FoodId? { @vocabulary.find(name) }

fn Index.add_recipe(edit self, recipe: Recipe) {
  line_number = recipe.line_number
  if recipe.entries.is_empty() {
    fail Mistake { line_number, message: "{recipe.name} is empty" }
  }

  if @recipes.has(words.key(recipe.name)) {
    fail Mistake { line_number, message: "there's already a recipe for {recipe.name}" }
  }

  for name in @synonyms.all_names(recipe.name) {
    @recipes[words.key(name)] = recipe
    @recipe_names.add(name)
  }
}

// Adds a recipe after everything that's in it, unless it's there already.
fn Book.add_recipe(edit self, recipe: Recipe, edit index: Index) -> FoodId {
  key = words.key(recipe.name)
  if @vocabulary.food_with_key(key) is some(known) { return known }
  if not index.unfinished.add(key) {
    fail Mistake { line_number: recipe.line_number, message: "{recipe.name} contains itself" }
  }

  var lines = List<Line>()
  for entry in recipe.entries {
    part = @add_entry(entry, edit index)
    if entry.is_strained and @pantry.foods[part].is_water {
      message = "{entry.name} can't be strained out, so say what {recipe.name} makes instead"
      fail Mistake { line_number: entry.line_number, message }
    }

    lines.push(Line { food: part, nanograms: entry.nanograms, is_strained: entry.is_strained })
  }

  makes = finished_weight(recipe, lines)
  spec before = @pantry.foods
  food = @pantry.add_recipe(recipe.name, lines, makes)
  prove every at, added in @pantry.foods {
    added.is_recipe() or (at < before.size and identical(added, before[at]))
  }

  names = index.synonyms.all_names(recipe.name)
  @vocabulary.add_food(food, names)

  // A sauce's name leaves the label when it's flattened, so an ingredient has to carry the
  // allergen.
  for id, allergen in @allergens {
    if allergen.is_listed_for(names) and not @pantry.foods[food].allergens.has(id) {
      message = "{recipe.name} is listed for {allergen.name}, but none of its ingredients is"
      fail Mistake { line_number: recipe.line_number, message }
    }
  }

  food
}

fn finished_weight(recipe: Recipe, lines: [Line]) -> Nat {
  uncooked = cooking.uncooked_weight(lines)
  if uncooked.is_zero() {
    message =
      "everything in {recipe.name}, which begins on line {recipe.line_number}, is strained out"
    fail Mistake { line_number: recipe.entries[recipe.entries.size - 1].line_number, message }
  }

  makes = recipe.makes else return uncooked
  if makes.nanograms.compare(uncooked) > 0 {
    message =
      "{recipe.name} can't make more than what stays in the pot, so list the water that's taken up"
    fail Mistake { line_number: makes.line_number, message }
  }

  makes.nanograms
}

// A recipe has to be marked with @, so that a misspelled one can't pass for a plain ingredient and
// hide what's in it.
fn Book.add_entry(edit self, entry: recipe_file.Entry, edit index: Index) -> FoodId {
  (key, line_number) = (words.key(entry.name), entry.line_number)
  if index.recipes.get(key) is some(recipe) {
    if entry.is_recipe { return @add_recipe(recipe, edit index) }
    fail Mistake { line_number, message: "{entry.name} is a recipe, so write @{entry.name}" }
  }

  if entry.is_recipe {
    fail Mistake { line_number, message: "there's no recipe for {entry.name}" }
  }

  if index.checked.add(entry.name) { index.refuse_described_recipe(entry, @vocabulary.describing) }
  if @vocabulary.food_with_key(key) is some(known) { return known }

  names = index.synonyms.all_names(entry.name)
  searched = names + @vocabulary.describing.implied_names(names, index.synonyms)
  food = @pantry.add_ingredient(searched, held_by(@allergens, searched))
  @vocabulary.add_food(food, names)
  food
}

// Fails for "our own mayonnaise" if that's a recipe, unless it's the recipe's own ingredient, as
// "organic rice" may be in [Rice].
fn Index.refuse_described_recipe(self, entry: recipe_file.Entry, describing: DescribingWords) {
  endings = describing.loose_endings(entry.name)
  for name in endings.keys().flat_map(ending => @recipe_names.of(ending)) {
    recipe = @recipes[words.key(name)]
    keys = @synonyms.all_names(entry.name).map(other => words.key(other))
    if not recipe.entries.any(own => keys.has(words.key(own.name))) {
      message = "{entry.name} looks like a recipe, so write @{recipe.name} or rename one of them"
      fail Mistake { line_number: entry.line_number, message }
    }
  }
}

fn held_by(allergens: [Allergen], names: [Text]) -> Set<AllergenId> {
  claim every id, allergen in allergens { result.has(id) == allergen.is_in(names) }

  var held = Set<AllergenId>()
  for id, allergen in allergens {
    invariant every done in held { done < id }

    if allergen.is_in(names) { _ = held.add(id) }
  }

  held
}
