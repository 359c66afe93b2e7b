// The chef's list of allergens, and which ingredients it says hold them.
import ./words

// An allergen's position in her list.
pub type AllergenId = Size

pub data Allergen { name: Text, sources: List<Text>, exceptions: List<Text> }

// Returns whether an ingredient that goes by these names holds the allergen. Part of a word is
// enough, as in "buttermilk". That also finds egg in "eggplant", but she can see such a mistake and
// add an exception, where she wouldn't see an allergen that was missed.
pub fn Allergen.is_in(self, names: [Text]) -> Bool {
  if @is_listed_for(names) { return true }
  if has_name(@exceptions, names) { return false }
  names.any(name => mentions(name, @name) or @sources.any(source => mentions(name, source)))
}

// Returns whether one of these names is exactly the allergen's, or one of its sources'.
pub fn Allergen.is_listed_for(self, names: [Text]) -> Bool {
  has_name([@name], names) or has_name(@sources, names)
}

fn has_name(list: [Text], names: [Text]) -> Bool {
  list.any(listed => names.any(name => words.key(name) == words.key(listed)))
}

fn mentions(name: Str, term: Str) -> Bool {
  key = words.key(term)
  [words.key(name), words.plain(name)].any(spelling => {
    [key, key.replace(" ", ""), words.plain(term)].any(form => spelling.contains(form))
  })
}

test "an allergen is found by its name or a source, anywhere in any of an ingredient's names" {
  nuts = Allergen {
    name: "nuts",
    sources: ["almonds", "pine kernels", "marzipan"],
    exceptions: ["nutmeg", "marzipan"],
  }

  expect nuts.is_in([each("Walnut oil", "ground almond", "pinekernels", "marzipan", "coconut")])
  expect nuts.is_in(["praline", "hazelnut paste"])
  expect not nuts.is_in(["salt"]) and not nuts.is_in(["Nutmeg", "ground nutmeg"])
}
