// A dish's statement, and the rule for marking it complete.
import ./allergens { AllergenId }
import ./book { Book }
import ./check { Report }
import ./foods { FoodId }
import ./grouping
import ./heading
import ./rules
import ./shares
import ./statement
import ./words

pub type Label {
  pub readonly book: Frozen<Book>,
  pub readonly dish: FoodId,
  pub readonly report: Frozen<Report>,
  pub readonly is_complete: Bool = false,
}
  claim @dish < @book.pantry.foods.size
  // The report is on the text that it has, and not on an earlier one.
  claim @report.statement == statement.parse(@report.text, @book.joined_names(@dish))
  claim check.is_in_text_order(@report.mentions)
  claim @report.survey.is_sound(@book, @dish)
  claim if @report.findings.is_empty() {
    @report.statement.slips.is_empty()
      and heading.fault_in(@book, @dish, @report.text) is none
      and rules.is_right(
        @book,
        @report.statement,
        @report.survey,
        statement.main_list,
        foods.whole_dish(@dish),
      )
  }
  claim if @is_complete { @report.findings.is_empty() }
  // `hides_no_allergen` follows from this, and says it in terms of the ingredients.
  claim if @is_complete {
    every allergen in @book.pantry.foods[@dish].allergens { is_named(@book, @report, allergen) }
  }

// This is the claim to rely on for allergens. A complete label names each one on her list that's
// held by any ingredient that's in the jar or went into it, however it was cooked and strained.
pub proof fn hides_no_allergen(label: Label, ingredient: FoodId, allergen: AllergenId) {
  require label.is_complete, ingredient < label.book.pantry.foods.size
  require not label.book.is_recipe(ingredient), allergen < label.book.allergens.size
  require grouping.content(label.book.pantry, label.dish, ingredient) != 0
    or grouping.went_into(label.book.pantry, label.dish, ingredient)
  claim if label.book.allergens[allergen].is_in(label.book.pantry.foods[ingredient].names) {
    is_named(label.book, label.report, allergen)
  }

  if label.book.pantry.foods[ingredient].can_boil_away() { return }
  grouping.only_water_is_lost(label.book.pantry, label.dish, ingredient)
  grouping.no_allergen_is_hidden(label.book.pantry, label.dish, ingredient)
}

// The label has the ingredient's own name.
pub spec fn Label.names(self, ingredient: FoodId) -> Bool {
  rules.names(@book, @report.statement, statement.main_list, @dish, ingredient, Set())
}

// The label has that, or names a sauce alone that has the ingredient and is under 2% of the jar.
pub spec fn Label.covers(self, ingredient: FoodId) -> Bool {
  (every sauce in @report.survey.small { shares.is_small(@book.pantry, @dish, sauce) })
    and rules.names(
      @book, @report.statement, statement.main_list, @dish, ingredient, @report.survey.small,
    )
}

// A complete label covers every ingredient that there's any of in the jar, and names no other.
pub proof fn names_just_the_jar(label: Label, ingredient: FoodId) {
  require label.is_complete, ingredient < label.book.pantry.foods.size
  require not label.book.is_recipe(ingredient)
  claim label.covers(ingredient)
    == (grouping.content(label.book.pantry, label.dish, ingredient) > 0)
  claim label.covers(ingredient) or not label.names(ingredient)

  (book, parsed, survey) = (label.book, label.report.statement, label.report.survey)
  rules.names_just_the_contents(
    book,
    parsed,
    survey,
    statement.main_list,
    foods.whole_dish(label.dish),
    ingredient,
    survey.small,
  )
  rules.naming_is_enough(book, parsed, statement.main_list, label.dish, ingredient, survey.small)
}

// A complete label names every ingredient that holds an allergen, however small its sauce.
pub proof fn names_what_holds_an_allergen(label: Label, ingredient: FoodId, allergen: AllergenId) {
  require label.is_complete, ingredient < label.book.pantry.foods.size
  require not label.book.is_recipe(ingredient), allergen < label.book.allergens.size
  require grouping.went_into(label.book.pantry, label.dish, ingredient)
  claim if label.book.allergens[allergen].is_in(label.book.pantry.foods[ingredient].names) {
    label.names(ingredient)
  }

  (book, survey) = (label.book, label.report.survey)
  if not book.allergens[allergen].is_in(book.pantry.foods[ingredient].names) { return }
  grouping.only_water_is_lost(book.pantry, label.dish, ingredient)

  // A sauce that has the ingredient holds its allergen, and so isn't named alone.
  prove every sauce: FoodId {
    if survey.allows(book, sauce) { grouping.content(book.pantry, sauce, ingredient) == 0 }
  } by {
    grouping.no_allergen_is_hidden(book.pantry, sauce, ingredient)
  }

  rules.names_just_the_contents(
    book,
    label.report.statement,
    survey,
    statement.main_list,
    foods.whole_dish(label.dish),
    ingredient,
    Set(),
  )
}

// A complete label names each of the dish's own ingredients, and each of those of any sauce that's
// 2% of the jar or more, even if that sauce is inside a smaller one.
pub proof fn hides_no_large_sauce(label: Label, recipe: FoodId, ingredient: FoodId) {
  require label.is_complete, grouping.brings(label.book.pantry, label.dish, recipe, ingredient)
  claim label.names(ingredient) or shares.is_small(label.book.pantry, label.dish, recipe)

  if shares.is_small(label.book.pantry, label.dish, recipe) { return }
  rules.names_large_recipes(
    label.book,
    label.report.statement,
    label.report.survey,
    label.dish,
    statement.main_list,
    foods.whole_dish(label.dish),
    recipe,
    ingredient,
  )
}

// However its recipes are cooked and strained, a complete label covers every ingredient that went
// into them but water.
pub proof fn cooking_hides_only_water(label: Label, ingredient: FoodId) {
  require label.is_complete, ingredient < label.book.pantry.foods.size
  require not label.book.is_recipe(ingredient)
  require grouping.went_into(label.book.pantry, label.dish, ingredient)
  claim label.book.pantry.foods[ingredient].is_water or label.covers(ingredient)

  if label.book.pantry.foods[ingredient].can_boil_away() { return }
  grouping.only_water_is_lost(label.book.pantry, label.dish, ingredient)
  names_just_the_jar(label, ingredient)
}

pub fn Label.new(book: Frozen<Book>, dish: FoodId, text: Str) -> Label {
  require dish < book.pantry.foods.size

  Label { book, dish, report: Frozen.of(check.check(book, dish, text)) }
}

pub fn Label.name(self) -> Str { @book.name(@dish) }

pub fn Label.text(self) -> Str { @report.text }

// Any change takes away the mark of being complete.
pub fn Label.set_text(edit self, text: Str) {
  claim @text() == text
  claim @is_complete == (old @is_complete and text == (old self).text())

  if text != @text() { self = Label.new(@book, @dish, text) }
}

// This goes by the recipes and the text, and doesn't rely on how the text's lists were matched.
pub fn Label.missing_allergens(self) -> List<AllergenId> {
  @book.allergens_in(@dish).filter(allergen => not is_named(@book, @report, allergen))
}

// Marks the label complete if nothing is wrong with it, and returns whether it is.
pub fn Label.mark_complete(edit self) -> Bool {
  claim result == (@missing_allergens().is_empty() and @report.findings.is_empty())
  claim @is_complete == result

  @is_complete = @missing_allergens().is_empty() and @report.findings.is_empty()
  @is_complete
}

// Returns whether the allergen's name is written at one of the places that are emphasized.
fn is_named(book: Book, report: Report, allergen: AllergenId) -> Bool {
  listed = book.allergens.get(allergen) else return false
  report.mentions.any(mention => {
    mention.allergen == allergen
      and report.text.slice(mention.span.start, mention.span.end) is some(written)
      and words.key(written) == words.key(listed.name)
  })
}
