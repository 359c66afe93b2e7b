// Decides whether a line of a recipe names another recipe. That has to be marked with @, so that a
// misspelled one can't pass for a plain ingredient and hide what's in it.
import ./describing { DescribingWords }
import ./lookalikes { Lookalikes }
import ./recipe_file { Entry, Mistake, Recipe }
import ./synonyms { Synonyms }
import ./words

pub type RecipeIndex {
  synonyms: read Synonyms,
  // Each recipe, by the key of each of its names.
  recipes: Map<Text, Recipe> = Map(),
  names: Lookalikes = Lookalikes.new(),
  // The ingredients' names, as written, that have already been compared with those.
  compared: Set<Text> = Set(),
}

// Fails if a recipe is empty, or is defined twice.
pub fn RecipeIndex.read(recipes: [Recipe], synonyms: Synonyms) -> RecipeIndex {
  var index = RecipeIndex { synonyms }
  for recipe in recipes {
    line_number = recipe.line_number
    if recipe.entries.is_empty() {
      fail Mistake { line_number, message: "{recipe.name} is empty" }
    }

    if index.recipes.has(words.key(recipe.name)) {
      fail Mistake { line_number, message: "there's already a recipe for {recipe.name}" }
    }

    for name in synonyms.all_names(recipe.name) {
      index.recipes[words.key(name)] = recipe
      index.names.add(name)
    }
  }

  index
}

// Returns the recipe that a line names, or none for a plain ingredient. Fails if the line has an @
// that it shouldn't, or seems to lack one.
pub fn RecipeIndex.recipe_for(edit self, entry: Entry, describing: DescribingWords) -> Recipe? {
  line_number = entry.line_number
  if @recipes.get(entry.key) is some(recipe) {
    if entry.is_recipe { return recipe }
    fail Mistake { line_number, message: "{entry.name} is a recipe, so write @{entry.name}" }
  }

  if entry.is_recipe {
    fail Mistake { line_number, message: "there's no recipe for {entry.name}" }
  }

  if @compared.add(entry.name) { @refuse_described_recipe(entry, describing) }
  none
}

// Fails for "our own mayonnaise" if that's a recipe, unless it's the recipe's own ingredient, as
// "organic rice" may be in [Rice].
fn RecipeIndex.refuse_described_recipe(self, entry: Entry, describing: DescribingWords) {
  for name in describing.loose_endings(entry.name).keys().flat_map(ending => @names.of(ending)) {
    recipe = @recipes[words.key(name)]
    keys = @synonyms.all_names(entry.name).map(other => words.key(other))
    if not recipe.entries.any(own => keys.has(own.key)) {
      message = "{entry.name} looks like a recipe, so write @{recipe.name} or rename one of them"
      fail Mistake { line_number: entry.line_number, message }
    }
  }
}
