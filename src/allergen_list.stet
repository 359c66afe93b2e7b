// Reads the lines under [Allergens], and finds the entries there that match no ingredient.
import ./allergens { Allergen, Holders }
import ./foods { Pantry }
import ./recipe_file { NameList }
import ./synonyms { Synonyms }
import ./words

const exception_mark = "not "

// Returns one allergen for each line, in the same order.
pub fn read(lists: [NameList], synonyms: Synonyms) -> List<Allergen> {
  var allergens = List<Allergen>(), seen = Set<Text>()
  for list in lists {
    if not seen.add(words.key(list.name)) { fail list.repeats(list.name) }

    other_names = sources_for(list.name, synonyms)
    var sources = copy other_names, exceptions = List<Text>()
    for entry in list.others {
      match excepted_by(entry) {
        some(ingredient) => exceptions.push(ingredient)
        none => sources.append(sources_for(entry, synonyms))
      }
    }

    allergens.push(Allergen.new(list.name, sources, exceptions, other_names))
  }

  allergens.map(allergen => allergen.with_indirect_sources(allergens))
}

// Returns "peanut butter" for "not peanut butter", and none for an entry that isn't an exception.
fn excepted_by(entry: Str) -> Str? {
  if entry.lower_ascii().starts_with(exception_mark) { entry[exception_mark.size..] } else { none }
}

// Returns what to look for, given one name on the list. If prawns are also called shrimp, "shrimp
// paste" holds what "prawn paste" does.
fn sources_for(listed: Str, synonyms: Synonyms) -> List<Text> {
  synonyms.all_names(listed) + parts_of(listed).flat_map(part => synonyms.all_names(part))
}

// "cream and parmesan" is two names. Returns nothing for a single name.
fn parts_of(listed: Str) -> List<Text> {
  parts = words.joined_parts(listed)
  if parts == [words.plain(listed)] { [] } else { parts }
}

// Returns the entries, other than exceptions, that match no ingredient in the pantry. `allergens`
// are those that were read from `lists`.
pub fn unmatched_entries(
  lists: [NameList],
  synonyms: Synonyms,
  allergens: [Allergen],
  pantry: Pantry,
) -> List<Text> {
  var unmatched = Set<Text>()
  for id, list in lists {
    var holders = Holders.new()
    for food in pantry.foods {
      if not food.is_recipe() and food.allergens.has(id) {
        holders.add(food.names, food.allergens.map(held => allergens[held].name))
      }
    }

    if holders.is_empty() { _ = unmatched.add(list.name) }
    for entry in list.others {
      if excepted_by(entry) is none { unmatched.extend(unmatched_in(entry, synonyms, holders)) }
    }
  }

  unmatched.keys()
}

// Returns a listed name if it matches nothing, or else those of its parts that don't. So cream
// doesn't hide the slip in "cream and parmesn".
fn unmatched_in(listed: Str, synonyms: Synonyms, holders: Holders) -> List<Text> {
  if holders.have(synonyms.all_names(listed)) { return [] }
  parts = parts_of(listed)
  unmatched = parts.filter(part => not holders.have(synonyms.all_names(part)))
  if unmatched == parts { [listed] } else { unmatched }
}
