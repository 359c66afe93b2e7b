// Foods are looked up by key, so that a statement can use any plural or accent. This keeps that
// from making one food of two in the recipe file, such as pepper and peppers.
import ./recipe_file { Mistake, RecipeFile }
import ./words

type Use { line_number: Int, name: Text }

// Fails if two names have one key, unless they're spelled alike or share a line of other names.
pub fn refuse_clashes(file: RecipeFile) {
  var uses = List<Use>(), listed_on = Map<Text, Set<Int>>()
  for recipe in file.recipes {
    uses.push(Use { line_number: recipe.line_number, name: recipe.name })
    for entry in recipe.entries {
      uses.push(Use { line_number: entry.line_number, name: entry.name })
    }
  }

  for list in file.other_names {
    for name in [list.name] + list.others {
      uses.push(Use { line_number: list.line_number, name })
      _ = listed_on.get_or_insert(words.spelling(name), Set()).add(list.line_number)
    }
  }

  // A name can't be on two lines of other names, so those that agree with the first use all agree.
  var first_uses = Map<Text, Use>()
  for later in uses.sorted_by(use => use.line_number) {
    first = first_uses.get_or_insert(words.key(later.name), later)
    (one, other) = (words.spelling(first.name), words.spelling(later.name))
    are_listed_together = listed_on.get(one) is some(lines)
      and listed_on.get(other) is some(other_lines)
      and lines.has_any(other_lines)
    if one != other and not are_listed_together { fail clash(first, later) }
  }
}

fn clash(first: Use, later: Use) -> Mistake {
  message = "“{first.name}” on line {first.line_number} and “{later.name}” on line "
    + "{later.line_number} differ only by a plural or an accent, so rename one, or put both on one "
    + "line of [Other names]"
  Mistake { line_number: later.line_number, message }
}
