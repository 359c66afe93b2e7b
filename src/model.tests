// Compares the checker and the rewriting with the model in kitchen.tests.
import big { Nat }
import sim
import ./chef { Chef }
import ./kitchen { Kitchen, dish, dish_weight, names }
import ./label { Label }
import ./rewrite

// Adds up each ingredient over all of the label's lists, and compares that with the recipes.
fn expect_same_totals(recipes: Kitchen, label: Label) {
  expected = recipes.pour(dish, dish_weight, kitchen.sauces)
  whole = label.book.pantry.foods[label.dish].lot_weight
  for ingredient in 0..kitchen.ingredient_count {
    var total = Nat.zero()
    for row in label.report.rows {
      if label.book.name(row.food) == names[ingredient] and row.weight is some(weight) {
        total = total.add(weight)
      }
    }

    share = expected.get(ingredient) else 0
    expect total.mul(Nat.from_u64(dish_weight)) == whole.mul(Nat.from_u64(u64(share)))
  }
}

test "a label can be completed exactly when it has no mistake" (recipes: Kitchen) {
  chef = Chef { kitchen: recipes, makes_mistakes: true, uses_capitals: Sim.below(4) == 1 }
  var label = chef.label("")
  for _ in 0..4 {
    draft = chef.write()
    label.set_text(draft.text())
    expect label.mark_complete() == recipes.is_right(dish, dish_weight, draft.list)
  }
}

test "flattening and regrouping keep a label correct, and its totals the same" (recipes: Kitchen) {
  chef = Chef { kitchen: recipes }
  var label = chef.label(chef.write().text())
  expect label.mark_complete()
  for _ in 0..6 {
    sauces = label.report.rows.filter(row => label.book.is_recipe(row.food))
    if sauces.is_empty() { return }

    row = sauces[Sim.below(sauces.size)]
    (place, was_flattened) = (label.report.listings[row.listing].span.start, row.mark is :flattened)
    change = if was_flattened {
      rewrite.regroup(label.book, label.report, row)
    } else {
      rewrite.flatten(label.book, label.report, row)
    }

    label.set_text(change.applied_to(label.text()))
    expect label.mark_complete()
    expect_same_totals(recipes, label)
    expect label.report.listings.any(listing => {
      listing.span.start == place and listing.flattened.has(row.food) != was_flattened
    })
  }
}
