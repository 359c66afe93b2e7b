// Writes statements for generated recipes, with any grouping and any order of ties.
import sim
import ./book { Book }
import ./kitchen { Entry, Kitchen, is_recipe, names }
import ./label { Label }

type Mistake =
  | swap
  | leave_out
  | repeat
  | add_food
  | add_unknown
  | no_brackets
  | stray_brackets
  | hide_allergen

// What she takes for a mistake may not be one, as when she swaps a tie. Only the model can say.
pub data Chef { kitchen: Kitchen, makes_mistakes: Bool = false }

pub fn Chef.write(self) -> List<Entry> { @write_list(kitchen.dish, kitchen.dish_weight) }

pub fn Chef.label(self, text: Str) -> Label {
  book = Frozen.of(Book.read(@kitchen.file()))
  Label.new(book, book.dishes[0], text)
}

fn Chef.write_list(self, recipe: Int, weight: Int) -> List<Entry> {
  shares = @kitchen.pour(recipe, weight, kitchen.sauces.filter(_ => Sim.below(2) == 1))
  var entries = List<Entry>()
  for (_, _, food) in shares.map((food, share) => (-share, Sim.below(4), food)).sorted() {
    entries.push(@write_entry(food, shares[food]))
  }

  if @makes_mistakes and Sim.below(3) == 1 { @spoil(edit entries) }
  entries
}

fn Chef.write_entry(self, food: Int, weight: Int) -> Entry {
  Entry {
    food,
    words: if food == kitchen.tahini { "tahini (sesame)" } else { names[food] },
    parts: if is_recipe(food) { @write_list(food, weight) } else { [] },
  }
}

fn Chef.spoil(self, edit entries: List<Entry>) {
  (at, place) = (Sim.below(entries.size), Sim.below(entries.size + 1))
  match sim.one_of(Mistake.all) {
    :swap => entries.swap(0, at)
    :leave_out => _ = entries.remove(at)
    :repeat => entries.insert(place, entries[at])
    :add_food => entries.insert(
      place,
      Chef { kitchen: @kitchen }.write_entry(Sim.below(names.size), kitchen.dish_weight),
    )
    :add_unknown => entries.insert(place, Entry { food: none, words: "love" })
    :no_brackets => entries[at].parts = []
    :stray_brackets => entries[at].parts = [@write_entry(0, 1)]
    :hide_allergen => if entries[at].food == kitchen.tahini {
      entries[at] = Entry { ..entries[at], words: "tahini", names_allergens: false }
    }
  }
}
