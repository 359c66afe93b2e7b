// All that the recipe file says, put together: its foods, its allergens and its names.
import big { Nat }
import ./allergen_list
import ./allergens { Allergen, AllergenId }
import ./cooking
import ./foods { FoodId, Line, Pantry }
import ./grouping
import ./recipe_file { Entry, Mistake, Recipe }
import ./recipe_index { RecipeIndex }
import ./spellings
import ./synonyms { Synonyms }
import ./vocabulary { Vocabulary }
import ./words { Word }

pub type Book {
  pub readonly pantry: Pantry,
  pub readonly allergens: List<Allergen>,
  pub readonly vocabulary: Vocabulary,
  // The recipes, in the order of the file.
  pub readonly dishes: List<FoodId> = [],
  // The entries of her allergen list that match no ingredient.
  pub readonly unmatched: List<Text> = [],
}
  // Each ingredient has been compared with every allergen on the list.
  claim every food in @pantry.foods {
    if not food.is_recipe() {
      every id, allergen in @allergens { food.allergens.has(id) == allergen.is_in(food.names) }
    }
  }

// What's needed only while the recipes are added.
type Reading {
  synonyms: read Synonyms,
  index: RecipeIndex,
  // The keys of the recipes that have been begun, for finding one that contains itself.
  begun: Set<Text> = Set(),
}

// Fails with the first Mistake that it finds.
pub fn Book.read(text: Str) -> Book {
  file = recipe_file.parse(text)
  spellings.refuse_clashes(file)

  synonyms = Synonyms.read(file.other_names)
  var reading = Reading { synonyms, index: RecipeIndex.read(file.recipes, synonyms) }
  var book = Book {
    pantry: Pantry.new(),
    allergens: allergen_list.read(file.allergens, synonyms),
    vocabulary: Vocabulary.new(file),
  }

  for recipe in file.recipes {
    dish = book.add_recipe(recipe, edit reading)
    book.dishes.push(dish)
  }

  book.unmatched =
    allergen_list.unmatched_entries(file.allergens, synonyms, book.allergens, book.pantry)
  book
}

pub fn Book.name(self, food: FoodId) -> Str { @pantry.foods[food].name }

pub fn Book.is_recipe(self, food: FoodId) -> Bool { @pantry.foods[food].is_recipe() }

// Returns the allergens that are anywhere in a food, in the order of the chef's list.
pub fn Book.allergens_in(self, food: FoodId) -> List<AllergenId> {
  @pantry.foods[food].allergens.keys().sorted()
}

// Returns the names in which "and" doesn't separate two items of a dish's label. Foods that aren't
// in the dish don't count, so "rice and peas" is two items on the label for Rice and peas.
pub fn Book.joined_names(self, dish: FoodId) -> List<List<Word>> {
  @vocabulary.joined_names(among: grouping.foods_within(@pantry, dish))
}

// Returns the food that a name in a statement stands for.
pub fn Book.find(self, name: [Word]) -> FoodId? { @vocabulary.find(name) }

// Adds a recipe after everything that's in it, unless it's there already.
fn Book.add_recipe(edit self, recipe: Recipe, edit reading: Reading) -> FoodId {
  key = words.key(recipe.name)
  if @vocabulary.food_with_key(key) is some(known) { return known }
  if not reading.begun.add(key) {
    fail Mistake { line_number: recipe.line_number, message: "{recipe.name} contains itself" }
  }

  var lines = List<Line>()
  for entry in recipe.entries {
    part = @add_entry(entry, edit reading)
    if entry.is_strained and @pantry.foods[part].is_water {
      message = "{entry.name} can't be strained out, so say what {recipe.name} makes instead"
      fail Mistake { line_number: entry.line_number, message }
    }

    lines.push(Line { food: part, nanograms: entry.nanograms, is_strained: entry.is_strained })
  }

  makes = finished_weight(recipe, lines)
  spec before = @pantry.foods
  food = @pantry.add_recipe(recipe.name, lines, makes)
  prove every at, added in @pantry.foods {
    added.is_recipe() or (at < before.size and identical(added, before[at]))
  }

  names = reading.synonyms.all_names(recipe.name)
  @vocabulary.add_food(food, names)

  // A sauce's name leaves the label when it's flattened, so an ingredient has to carry the
  // allergen.
  for id, allergen in @allergens {
    if allergen.is_listed_for(names) and not @pantry.foods[food].allergens.has(id) {
      message = "{recipe.name} is listed for {allergen.name}, but none of its ingredients is"
      fail Mistake { line_number: recipe.line_number, message }
    }
  }

  food
}

fn finished_weight(recipe: Recipe, lines: [Line]) -> Nat {
  uncooked = cooking.uncooked_weight(lines)
  if uncooked.is_zero() {
    message =
      "everything in {recipe.name}, which begins on line {recipe.line_number}, is strained out"
    fail Mistake { line_number: recipe.entries[recipe.entries.size - 1].line_number, message }
  }

  makes = recipe.makes else return uncooked
  if makes.nanograms.compare(uncooked) > 0 {
    message =
      "{recipe.name} can't make more than what stays in the pot, so list the water that's taken up"
    fail Mistake { line_number: makes.line_number, message }
  }

  makes.nanograms
}

// Returns the food that a line names, and adds it if it's new.
fn Book.add_entry(edit self, entry: Entry, edit reading: Reading) -> FoodId {
  if reading.index.recipe_for(entry, @vocabulary.describing) is some(recipe) {
    return @add_recipe(recipe, edit reading)
  }

  if @vocabulary.food_with_key(entry.key) is some(known) { return known }

  names = reading.synonyms.all_names(entry.name)
  searched = names + @vocabulary.describing.implied_names(names, reading.synonyms)
  food = @pantry.add_ingredient(searched, held_by(@allergens, searched))
  @vocabulary.add_food(food, names)
  food
}

fn held_by(allergens: [Allergen], names: [Text]) -> Set<AllergenId> {
  claim every id, allergen in allergens { result.has(id) == allergen.is_in(names) }

  var held = Set<AllergenId>()
  for id, allergen in allergens {
    invariant every done in held { done < id }

    if allergen.is_in(names) { _ = held.add(id) }
  }

  held
}
