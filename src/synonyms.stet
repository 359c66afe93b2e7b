// The chef's lines of other names. They know nothing of the recipes, so the allergens that are
// worked out from them can't depend on what's in another dish.
import ./recipe_file { NameList }
import ./words

// Each line is kept under the key of every name on it.
pub type Synonyms { lines: Map<Text, List<Text>> }

// Fails if a name is on two lines.
pub fn Synonyms.read(lists: [NameList]) -> Synonyms {
  var lines = Map<Text, List<Text>>()
  for list in lists {
    names = [list.name] + list.others
    if names.first_where(name => lines.has(words.key(name))) is some(name) {
      fail list.repeats(name)
    }

    for name in names { lines[words.key(name)] = names }
  }

  Synonyms { lines }
}

// Returns every name on this one's line, or just this one if it's on none.
pub fn Synonyms.all_names(self, name: Str) -> List<Text> {
  if @lines.get(words.key(name)) is some(names) { names } else { [name] }
}
