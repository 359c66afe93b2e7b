// Compares the checker and the rewriting with a plain model, on generated recipes. The model works
// from the top down in whole numbers, and calls none of the program's code.
import big { Nat }
import sim
import ./book { Book }
import ./label { Label }
import ./rewrite

// The last four are recipes, each made of earlier foods, and the last of all is the dish.
const names: List<Text> = ["salt", "oil", "egg", "tahini", "stock", "paste", "sauce", "dish"]
const ingredient_count = 4
const dish = 7

// A batch weighs at most 12, so this can be divided by four batches' weights in turn.
const dish_weight = 27_720 * 27_720 * 27_720 * 27_720

// Small weights make ties common.
type Grams = Int where 1 <= it <= 3
type Lines = List<(u8, Grams)> where 1 <= it.size <= 4
type Kitchen { recipes: [Lines; 4] }

fn Kitchen.lines(self, recipe: Int) -> List<(Int, Int)> {
  @recipes[recipe - ingredient_count].map(
    ((choice, grams)) => (recipe - 1 - choice % recipe, Int(grams))
  )
}

fn Kitchen.file(self) -> Text {
  var text = "[Allergens]\negg\nsesame: tahini\n"
  for recipe in reverse ingredient_count..names.size {
    text.add("[{names[recipe]}]\n")
    for (food, grams) in @lines(recipe) {
      text.add("{grams} g {if food >= ingredient_count { "@" } else { "" }}{names[food]}\n")
    }
  }

  text
}

fn Kitchen.pour(self, recipe: Int, weight: Int, flattened: [Int], edit into: Map<Int, Int>) {
  batch = @lines(recipe).sum(((_, grams)) => grams)
  for (food, grams) in @lines(recipe) {
    share = weight / batch * grams
    if flattened.has(food) {
      @pour(food, share, flattened, edit into)
    } else {
      into.get_or_insert(food, 0) += share
    }
  }
}

// Writes statements with any grouping and any order of ties, and now and then a mistake.
type Chef { makes_mistakes: Bool, has_erred: Bool = false }

fn Chef.slips(self) -> Bool { @makes_mistakes and Sim.below(6) == 1 }

fn Chef.write(edit self, kitchen: Kitchen, recipe: Int, weight: Int) -> Text {
  var parts = Map<Int, Int>()
  kitchen.pour(recipe, weight, [4, 5, 6].filter(_ => Sim.below(2) == 1), edit parts)

  var items = parts.map((food, share) => (-share, Sim.below(4), food)).sorted()
  if @slips() { items.swap(0, Sim.below(items.size)) }
  if not items.map(item => item.0).is_sorted() { @has_erred = true }

  // Leaving out a sauce isn't a mistake if the list has all its parts, so only ingredients go.
  if @slips() and items.find_where(item => item.2 < ingredient_count) is some(at) {
    if Sim.below(2) == 0 { _ = items.remove(at) } else { items.insert(at, items[at]) }
    @has_erred = true
  }

  var written = List<Text>()
  for (share, _, food) in items {
    if food >= ingredient_count {
      written.push("{names[food]} ({@write(kitchen, food, -share)})")
    } else if names[food] != "tahini" {
      written.push(names[food])
    } else if @slips() {
      written.push("tahini")
      @has_erred = true
    } else {
      written.push("tahini (sesame)")
    }
  }

  written.join(", ")
}

fn label_for(kitchen: Kitchen, text: Str) -> Label {
  book = Frozen.of(Book.read(kitchen.file()))
  Label.new(book, book.dishes[0], text)
}

// Adds up each ingredient over all of the label's lists, and compares that with the recipes.
fn expect_same_totals(kitchen: Kitchen, label: Label) {
  var expected = Map<Int, Int>()
  kitchen.pour(dish, dish_weight, [4, 5, 6], edit expected)
  whole = label.book.pantry.foods[label.dish].lot_weight
  for ingredient in 0..ingredient_count {
    var total = Nat.zero()
    for row in label.report.rows {
      if label.book.name(row.food) == names[ingredient] and row.weight is some(weight) {
        total = total.add(weight)
      }
    }

    share = expected.get(ingredient) else 0
    expect total.mul(Nat.from_u64(dish_weight)) == whole.mul(Nat.from_u64(u64(share)))
  }
}

test "a label can be completed exactly when it has no mistake" (kitchen: Kitchen) {
  var chef = Chef { makes_mistakes: true }
  var label = label_for(kitchen, chef.write(kitchen, dish, dish_weight))
  expect label.mark_complete() == not chef.has_erred
}

test "flattening and regrouping keep a label correct, and its totals the same" (kitchen: Kitchen) {
  var chef = Chef { makes_mistakes: false }
  var label = label_for(kitchen, chef.write(kitchen, dish, dish_weight))
  for _ in 0..6 {
    sauces = label.report.rows.filter(row => label.book.is_recipe(row.food))
    if sauces.is_empty() { return }

    row = sauces[Sim.below(sauces.size)]
    (place, was_flattened) = (label.report.listings[row.listing].span.start, row.mark is :flattened)
    change = if was_flattened {
      rewrite.regroup(label.book, label.report, row)
    } else {
      rewrite.flatten(label.book, label.report, row)
    }

    label.set_text(change.applied_to(label.text()))
    expect label.mark_complete()
    expect_same_totals(kitchen, label)
    expect label.report.listings.any(listing => {
      listing.span.start == place and listing.flattened.has(row.food) != was_flattened
    })
  }
}
