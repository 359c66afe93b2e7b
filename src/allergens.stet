// The chef's list of allergens, and which ingredients it says hold them.
import ./plurals
import ./words

// An allergen's position in her list.
pub type AllergenId = Size

pub type Allergen {
  pub readonly name: Text,
  // That name, and any others for the allergen itself.
  pub readonly own_names: List<Text>,
  // Its own name and its sources', and its exceptions, as she wrote them.
  pub readonly terms: List<Text>,
  pub readonly excepted: List<Text>,
  // The keys of those.
  listed: Set<Text>,
  exceptions: Set<Text>,
  // The ways that a listed name may be spelled inside a longer one.
  fragments: List<Text>,
}
  claim @terms.has(@name)
  claim every term in @terms {
    @listed.has(words.key(term))
      and @fragments.has(words.key(term))
      and @fragments.has(words.plain(term))
  }
  claim every key in @exceptions {
    any name in @excepted { words.key(name) == key }
  }

pub fn Allergen.new(
  name: Str,
  sources: [Text],
  exceptions: [Text],
  other_names: [Text] = [],
) -> Allergen {
  claim result.name == name and result.excepted == exceptions
  claim every source in sources { result.terms.has(source) }

  var terms = copy sources
  terms.push(name)

  var fragments = Set<Text>()
  for at, term in terms {
    invariant every done in terms[..at] {
      fragments.has(words.key(done)) and fragments.has(words.plain(done))
    }

    key = words.key(term)
    fragments.extend([key, key.replace(" ", ""), words.plain(term)])
    if plurals.plural_start(key) is some(start) { _ = fragments.add(start) }
  }

  Allergen {
    name,
    own_names: other_names + [name],
    listed: keys_of(terms),
    terms,
    excepted: exceptions,
    exceptions: keys_of(exceptions),
    fragments: fragments.keys(),
  }
}

// If gluten is in wheat and wheat is in soy sauce, gluten is looked for in soy sauce too. That
// isn't listing it by name, so she can still make an exception for it.
pub fn Allergen.with_indirect_sources(self, all: [Allergen]) -> Allergen {
  var indirect = List<Text>(), seen = Set.of([@name]), waiting: List<Allergen> = [self]
  while waiting.pop() is some(outer) {
    for inner in all {
      if outer.listed.has(words.key(inner.name)) and seen.add(inner.name) {
        indirect.extend(inner.fragments)
        waiting.push(inner)
      }
    }
  }

  Allergen { ..self, fragments: @fragments + indirect }
}

// Returns whether an ingredient that goes by these names holds the allergen. Part of a word is
// enough, as in "buttermilk". That also finds egg in "eggplant", but she can see such a mistake and
// add an exception, where she wouldn't see an allergen that was missed.
pub fn Allergen.is_in(self, names: [Text]) -> Bool {
  // No exception hides an ingredient that's listed by name.
  claim if (any name in names {
    any term in @terms { words.key(name) == words.key(term) }
  }) {
    result
  }

  // Otherwise only an exception for one of its whole names does.
  claim if (every name in names {
    every other in @excepted { words.key(name) != words.key(other) }
  })
      and (any name in names {
        any term in @terms {
          words.key(name).contains(words.key(term)) or words.plain(name).contains(words.plain(term))
        }
      }) {
    result
  }

  keys = keys_of(names)
  if @listed.has_any(keys) { return true }
  if @exceptions.has_any(keys) { return false }

  spellings = keys.keys() + names.map(name => words.plain(name))

  // This step keeps the proof quick.
  prove every name in names {
    spellings.has(words.key(name)) and spellings.has(words.plain(name))
  }

  spellings.any(spelling => has_fragment(spelling, @fragments))
}

// The ingredients that hold one allergen, for seeing which of the names on its line found any.
pub type Holders {
  spellings: List<Text> = [],
  // The keys of all the allergens that they hold.
  allergens: Set<Text> = Set(),
}

pub fn Holders.new() -> Holders { Holders {} }

pub fn Holders.is_empty(self) -> Bool { @spellings.is_empty() }

pub fn Holders.add(edit self, names: [Text], allergens: [Text]) {
  @spellings.append(names.map(name => words.key(name)) + names.map(name => words.plain(name)))
  @allergens.add_all(keys_of(allergens))
}

// Returns whether a source that goes by these names is in one of the ingredients. It may be another
// allergen, as wheat is in "gluten: wheat".
pub fn Holders.have(self, source: [Text]) -> Bool {
  fragments = Allergen.new(source[0], source, []).fragments
  @allergens.has_any(keys_of(source))
    or @spellings.any(spelling => has_fragment(spelling, fragments))
}

// "soy beans" has "soybean". A short name would turn up by chance, as "rye" does in "celery
// extract".
fn has_fragment(spelling: Str, fragments: [Text]) -> Bool {
  claim every fragment in fragments { result or not spelling.contains(fragment) }

  unspaced = spelling.replace(" ", "")
  fragments.any(fragment => {
    spelling.contains(fragment) or (fragment.size >= 6 and unspaced.contains(fragment))
  })
}

// Returns whether one of these names is exactly the allergen's, or one of its sources'.
pub fn Allergen.is_listed_for(self, names: [Text]) -> Bool { @listed.has_any(keys_of(names)) }

fn keys_of(names: [Text]) -> Set<Text> { Set.of(names.map(name => words.key(name))) }

test "an allergen is found by its name or a source, anywhere in any of an ingredient's names" {
  nuts = Allergen.new("nuts", ["almonds", "pine kernels", "marzipan"], ["nutmeg", "marzipan"])
  expect nuts.is_in([each("Walnut oil", "ground almond", "pinekernels", "marzipan", "coconut")])
  expect nuts.is_in(["praline", "hazelnut paste"])
  expect not nuts.is_in(["salt"]) and not nuts.is_in(["Nutmeg", "ground nutmeg"])
}

expect not Allergen.new("rye", [], []).is_in(["celery extract"])
