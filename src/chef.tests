// Writes statements for generated recipes, in any style, with any grouping and any order of ties.
import sim
import unicode
import ./helpers { label_for }
import ./kitchen { Kitchen, is_recipe, names }
import ./label { Label }
import ./wording { Draft, Entry, Percent, Place, Written }

// These are in the order of `names`.
const spellings: List<List<Text>> = [
  ["salt", "sea salt", "Maldon", "sea-salt*"],
  ["oil", "oils", "Évora oil", "Evora\noil", "rapeseed"],
  ["‹egg›", "‹eggs›", "‹EGG› yolk", "hen’s ‹egg›"],
  ["tahini", "‹sesame› cream"],
  ["water", "aqua"],
  ["stock", "sweet & sour stock"],
  ["Paste"],
  ["sauce", "‹egg› sauce"],
  ["dish"],
]

const tahini_notes: List<Text> = [
  " (‹sesame›, ‹tree nuts›)",
  " [contains ‹tree nuts› and ‹SESAME›]",
  "(from ‹sesame›; ‹tree-nut›)",
]

// Those in a row say the same.
const describing_words: List<List<Text>> = [
  [""],
  [""],
  [""],
  ["organic "],
  ["British "],
  ["our own organic ", "organic our own "],
  ["washed and dried "],
]

type Mistake =
  | swap
  | leave_out
  | repeat
  | add_food
  | add_unknown
  | no_brackets
  | stray_brackets
  | wrong_percent
  | percent_sign
  | add_water

// What she takes for a mistake may not be one, as when she swaps a tie. Only the model can say.
pub data Chef {
  kitchen: Kitchen,
  makes_mistakes: Bool = false,
  uses_capitals: Bool = false,
  // If she has one, it decides each food's describing words, so that its repeats agree.
  habit: u8? = none,
  uses_descriptions: Bool = true,
  // She names some of the small sauces alone.
  saves_room: Bool = false,
}

pub fn Chef.write(self) -> Draft {
  list = @write_list(kitchen.dish, @kitchen.dish_weight())
  is_careless = @makes_mistakes and Sim.below(3) == 1
  headings =
    kitchen.headings.map(known => known.0).filter(text => is_careless or @kitchen.allows(text))
  Draft { heading: pick(headings), list, ending: pick(["", ".", ". \n"]) }
}

pub fn Chef.label(self, text: Str) -> Label { label_for(@kitchen.file(), text) }

fn pick(texts: [Text]) -> Text { sim.one_of(texts) }

fn Chef.write_list(self, recipe: Int, weight: Int) -> Written {
  shares = @kitchen.pour(recipe, weight, kitchen.sauces.filter(_ => Sim.below(2) == 1))
  var entries = List<Entry>()
  for (_, _, food) in shares.map((food, share) => (-share, Sim.below(4), food)).sorted() {
    entries.push(@write_entry(food, shares[food], weight, shares.size))
  }

  entries[0].has_opening_capital = Sim.below(2) == 1
  if @makes_mistakes and Sim.below(3) == 1 { @spoil(edit entries) }

  separator = pick([", ", "; ", ",", ",\n"])
  last_separator = pick([separator, separator, " and ", " & ", ", and "])
  Written { entries, separator, last_separator, brackets: pick(["()", "[]", `{}`]) }
}

fn Chef.write_entry(self, food: Int, share: Int, whole: Int, list_size: Int) -> Entry {
  choice = if @habit is some(habit) { Int(habit) + food } else { Sim.below(describing_words.size) }
  described = describing_words[if @uses_descriptions { choice % describing_words.size } else { 0 }]
  var entry = Entry {
    food,
    name: pick(described) + pick(spellings[food]),
    description: described[0],
  }

  if food == kitchen.tahini { entry.notes = pick(tahini_notes) }
  if is_recipe(food) {
    seems_allowed = if @makes_mistakes {
      @kitchen.is_small(food)
    } else {
      @kitchen.may_go_alone(food)
    }

    is_alone = @saves_room and seems_allowed and Sim.below(2) == 1
    if not is_alone { entry.parts = @write_list(food, share) }

    // Whatever it's called, a sauce holds only the allergens of its ingredients.
    if not @kitchen.holds(food, kitchen.egg) { entry.name = wording.unmarked(entry.name) }
  }

  if @uses_capitals {
    (entry.name, entry.notes) = (unicode.upper(entry.name), unicode.upper(entry.notes))
  }

  if Sim.below(3) == 1 {
    style = Percent {
      place: sim.one_of(Place.all),
      decimals: Sim.below(3),
      point: pick([".", ","]),
    }

    entry.percent = style.of(share, whole, list_size)
  }

  entry
}

fn Chef.spoil(self, edit entries: List<Entry>) {
  (at, place) = (Sim.below(entries.size), Sim.below(entries.size + 1))
  careful = Chef { ..self, makes_mistakes: false }
  weight = @kitchen.dish_weight()
  extra = careful.write_entry(Sim.below(names.size), weight, weight, list_size: 1)
  match sim.one_of(Mistake.all) {
    :swap => entries.swap(0, at)
    :leave_out => _ = entries.remove(at)
    :repeat => entries.insert(place, entries[at])
    :add_food => entries.insert(place, extra)
    :add_unknown => entries.insert(place, Entry { food: none, name: "love" })
    :no_brackets => (entries[at].notes, entries[at].parts) = ("", Written {})
    :stray_brackets => entries[at].parts = Written { entries: [Entry { food: 0, name: "salt" }] }
    :wrong_percent => if edit entries[at].percent is some(percent) { percent.units += 1 }
    :percent_sign => for edit entry in entries {
      if edit entry.percent is some(percent) { percent.place = :after_name }
    }
    :add_water => entries.push(Entry { food: kitchen.water, name: "water" })
  }
}
