// Foods are looked up by key, so that a statement can use any plural or accent. This keeps that
// from making one food of two in the recipe file, such as pepper and peppers, and keeps one
// food from becoming two, such as corn flour and cornflour.
import ./lookalikes { Lookalikes }
import ./recipe_file { Mistake, RecipeFile }
import ./words

type Use { line_number: Int, name: Text }

// Fails if two names look alike, unless they're spelled alike or share a line of other names.
pub fn refuse_clashes(file: RecipeFile) {
  var uses = List<Use>(), listed_on = Map<Text, Set<Int>>()
  for recipe in file.recipes {
    uses.push(Use { line_number: recipe.line_number, name: recipe.name })
    for entry in recipe.entries {
      uses.push(Use { line_number: entry.line_number, name: entry.name })
    }
  }

  for list in file.other_names {
    for name in [list.name] + list.others {
      uses.push(Use { line_number: list.line_number, name })
      _ = listed_on.get_or_insert(words.spelling(name), Set()).add(list.line_number)
    }
  }

  var first_uses = Map<Text, Use>(), earlier = Lookalikes.new()
  for later in uses.sorted_by(use => use.line_number) {
    spelling = words.spelling(later.name)
    if first_uses.has(spelling) { continue }

    for other in earlier.of(later.name).map(name => words.spelling(name)) {
      are_listed_together = listed_on.get(spelling) is some(lines)
        and listed_on.get(other) is some(other_lines)
        and lines.has_any(other_lines)
      if not are_listed_together { fail clash(first_uses[other], later) }
    }

    first_uses[spelling] = later
    earlier.add(later.name)
  }
}

fn clash(first: Use, later: Use) -> Mistake {
  difference = if words.key(first.name) == words.key(later.name) {
    "by a plural or an accent"
  } else {
    "in their spaces, plurals or accents"
  }

  message = "“{first.name}” on line {first.line_number} and “{later.name}” on line "
    + "{later.line_number} differ only {difference}, so rename one, or put both on one line of "
    + "[Other names]"
  Mistake { line_number: later.line_number, message }
}
