// What the chef is told about each problem.
import ./book { Book }
import ./check { Finding }
import ./foods { FoodId }
import ./rewrite { Refusal }
import ./weights { Form }

pub fn for_finding(book: Book, dish: FoodId, text: Str, finding: Finding) -> Text {
  marked = finding.span.cut_from(text)
  match finding.problem {
    :punctuation(slip) => "“{marked}”: {slip.message}"
    :bad_heading(:not_allowed) =>
      "The heading can only be “Ingredients”, or a name of the dish, as in “{book.name(dish)}” or "
        + "“{book.name(dish)} ingredients”."
    :bad_heading(:denies(allergen)) =>
      "The heading denies the {book.allergens[allergen].name} in the jar. Use “Ingredients”, or "
        + "a name of the dish that doesn't."
    :unknown_name => "“{marked}” isn't a name in your recipes."
    :stray(_, recipe) => "“{marked}” doesn't belong in the list for {book.name(recipe)}."
    :boiled_away(recipe) => "“{marked}” boils away in {book.name(recipe)}, so leave it out."
    :repeated(_) => "“{marked}” is repeated. Name it once, at its combined weight."
    :omitted(food, recipe) => "Add {book.name(food)} to the list for {book.name(recipe)}."
    :no_sublist(_, :too_large) => "List what's in “{marked}” in brackets, or flatten it."
    :no_sublist(_, :hides_sauce(large)) =>
      "List what's in “{marked}” in brackets, or flatten it, since it holds {book.name(large)}, "
        + "which is 2% of the jar or more."
    :no_sublist(_, :hides_allergen(allergen)) =>
      "List what's in “{marked}” in brackets, or flatten it, since it holds "
        + "{book.allergens[allergen].name}."
    :belongs_before(_, lighter) => "Move “{marked}” before {book.name(lighter)}."
    :belongs_after(_, heavier) => "Move “{marked}” to just after {book.name(heavier)}."
    :wrong_percent(food, form, actual) =>
      "Change {marked}{form.unit} to {actual}{form.unit} for {book.name(food)}."
    :needs_grams(food, actual) =>
      "Write ({actual}{Form.grams.unit}) after {book.name(food)}, in place of {marked}%."
    :unnamed_allergen(_, allergen) =>
      "Name the allergen: {marked} ({book.allergens[allergen].name})."
    :false_note(food) => "“{marked}” isn't one of the allergens in {book.name(food)}."
  }
}

pub fn for_refusal(name: Str, refusal: Refusal) -> Text {
  match refusal {
    :not_a_sauce => "Choose a sauce first: {name} is a single ingredient."
    :already_flattened => "{name} is already flattened."
    :not_flattened => "{name} isn't flattened."
    :bad_punctuation => "Fix the brackets and commas first."
    :signed_share => "Remove the sign beside the share first."
    :would_lose(typed) => "That would lose “{typed}”. Fix the mistakes in this list first."
    :would_merge(clash) =>
      "That would merge “{clash.kept}” with “{clash.merged}”. Name both with the same describing "
        + "words first."
  }
}
