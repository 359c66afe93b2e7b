// Compares the checker and the rewriting with the model in kitchen.tests.
import big { Nat }
import sim
import ./book { Book }
import ./check { Row }
import ./chef { Chef }
import ./helpers { can_complete, food_named }
import ./kitchen { Bulk, Kitchen, dish, is_recipe, names }
import ./label { Label }
import ./regrouping { Described }
import ./rewrite
import ./straining { Strained }
import ./wording { Draft, Written }

// Adds up each ingredient over all of the label's lists, and compares that with the recipes. A
// sauce that's named alone counts as what's in it.
fn expect_same_totals(recipes: Kitchen, label: Label) {
  expected = recipes.pour(dish, recipes.dish_weight(), kitchen.sauces)
  whole = label.book.pantry.foods[label.dish].lot_weight
  for ingredient in 0..kitchen.ingredient_count {
    var total = Nat.zero()
    for row in label.report.rows {
      food = names.find(label.book.name(row.food)) else panic("the model has every food")
      weight = row.weight else continue
      part = if row.is_rightly_alone {
        recipes.pour(food, recipes.dish_weight(), kitchen.sauces).get(ingredient) else 0
      } else {
        if food == ingredient { recipes.dish_weight() } else { 0 }
      }

      total = total.add(weight.mul(Nat.from_u64(u64(part))))
    }

    share = expected.get(ingredient) else 0
    expect total == whole.mul(Nat.from_u64(u64(share)))
  }
}

test "a label can be completed exactly when it has no mistake" (recipes: Kitchen) {
  chef = Chef { kitchen: recipes, makes_mistakes: true, uses_capitals: Sim.below(4) == 1 }
  var label = chef.label("")
  for _ in 0..4 {
    draft = chef.write()
    label.set_text(draft.text())
    expect label.mark_complete()
      == (recipes.allows(draft.heading)
        and recipes.is_right(dish, recipes.dish_weight(), draft.list))
  }
}

test "a correct list can be completed under just the headings that are allowed" (recipes: Kitchen) {
  chef = Chef { kitchen: recipes }
  var draft = chef.write(), label = chef.label("")
  for (heading, _) in kitchen.headings {
    draft.heading = heading
    label.set_text(draft.text())
    expect label.mark_complete() == recipes.allows(heading)
  }
}

// Flattens or regroups a sauce in a correct list, and returns false if that's refused.
fn try_to_change(edit label: Label, row: Row) -> Bool {
  change = (if row.mark is :flattened or (row.is_rightly_alone and Sim.below(3) == 1) {
    rewrite.regroup(label.book, label.report, row)
  } else {
    rewrite.flatten(label.book, label.report, row)
  }) catch refusal {
    expect refusal is :would_merge(_)
    return false
  }

  label.set_text(change.applied_to(label.text()))
  true
}

test "flattening and regrouping keep a label correct, and its totals the same" (
  recipes: Kitchen,
  habit: u8?,
) {
  chef = Chef { kitchen: recipes, habit }
  var label = chef.label(chef.write().text())
  expect label.mark_complete()
  for _ in 0..6 {
    sauces = label.report.rows.filter(row => label.book.is_recipe(row.food))
    if sauces.is_empty() { return }

    row = sauces[Sim.below(sauces.size)]
    (place, was_flattened) = (label.report.listings[row.listing].span.start, row.mark is :flattened)
    if not try_to_change(edit label, row) { continue }

    expect label.mark_complete()
    expect_same_totals(recipes, label)
    expect label.report.listings.any(listing => {
      listing.span.start == place and listing.flattened.has(row.food) != was_flattened
    })
  }
}

// Flattens or regroups some sauce at any depth, in both the model and the label, if there is one.
// Returns the model's new list.
fn change_both(model: Described, edit label: Label, listing: Size) -> Written {
  choices = model.flattened() + model.list.entries.filter_map(entry => entry.food).filter(is_recipe)
  if choices.is_empty() { return model.list }

  sauce = sim.one_of(choices)
  (book, report) = (copy label.book, copy label.report)
  food = food_named(book, names[sauce])
  row = report.rows.first_where(row => row.listing == listing and row.food == food)
    else panic("each sauce has a row")
  at = model.list.entries.find_where(entry => entry.food == sauce) else {
    expect try_to_change(edit label, row)
    return model.regroup(sauce)
  }

  if Sim.below(3) == 1 {
    inner = report.listings.find_where(other => other.list == row.item?.sublist)
      else panic("each sauce has a list")
    var list = copy model.list
    list.entries[at].parts = change_both(model.sublist(at), edit label, inner)
    return list
  }

  _ = try_to_change(edit label, row)
  model.flatten(at)
}

test "flattening and regrouping keep her wording, and write the right percentages" (
  recipes: Kitchen,
  habit: u8?,
) {
  chef = Chef { kitchen: recipes, uses_capitals: Sim.below(4) == 1, habit }
  var draft = Draft { ..chef.write(), heading: sim.one_of(kitchen.headings).0 }
  var label = chef.label(draft.text())
  for _ in 0..6 {
    model = Described {
      kitchen: recipes,
      recipe: dish,
      weight: recipes.dish_weight(),
      list: draft.list,
    }

    changed = change_both(model, edit label, 0)
    if recipes.keeps_descriptions(draft.list, changed) { draft.list = changed }
    expect label.text() == draft.text()
    expect recipes.is_right(dish, recipes.dish_weight(), draft.list)
  }
}

// Returns each ingredient that a label names where it belongs, and each allergen that it gives one.
fn declarations(label: Label) -> Set<Text> {
  var found = Set<Text>()
  for row in label.report.rows.filter(row => not label.book.is_recipe(row.food)) {
    item = row.item else continue
    _ = found.add(label.book.name(row.food))
    for mention in label.report.mentions.filter(mention => item.span.covers(mention.span)) {
      _ = found.add("{label.book.name(row.food)} has {label.book.allergens[mention.allergen].name}")
    }
  }

  found
}

// Returns each claim such as "organic salt" that a label makes anywhere, and of how much.
fn described_weights(label: Label) -> Map<Text, Nat> {
  var found = Map<Text, Nat>()
  for item in label.report.statement.lists.flat_map(list => list) {
    food = label.book.find(item.name) else continue
    if label.book.is_recipe(food) { continue }
    weight =
      label.report.rows.first_where(row => row.item?.span == item.span)?.weight else Nat.zero()
    for word in item.name.filter(word => word.plain is "organic" | "british" | "own" | "washed") {
      edit total = found.get_or_insert("{word.plain} {label.book.name(food)}", Nat.zero())
      total = total.add(weight)
    }
  }

  found
}

test "rewriting a label that has mistakes never drops an unknown word, an ingredient or an allergen, or changes what's described" (
  recipes: Kitchen,
  habit: u8?,
) {
  chef = Chef { kitchen: recipes, makes_mistakes: true, habit, saves_room: Sim.below(2) == 1 }
  var label = chef.label("")
  for _ in 0..4 {
    label.set_text(chef.write().text())
    (book, report) = (label.book, label.report)
    for row in report.rows.filter(row => book.is_recipe(row.food)) {
      change = (if row.mark is :flattened {
        rewrite.regroup(book, report, row)
      } else {
        rewrite.flatten(book, report, row)
      }) catch refusal {
        expect refusal is :would_merge(_)
          or (not report.findings.is_empty() and refusal is :would_lose(_) | :bad_punctuation)
        continue
      }

      rewritten = Label.new(book, label.dish, change.applied_to(report.text))
      expect rewritten.text().count("love") >= report.text.count("love")
      expect declarations(label).difference(declarations(rewritten)) == Set()
      expect described_weights(rewritten) == described_weights(label)
    }
  }
}

test "foods that aren't in the jar make no difference to a correct label" (recipes: Kitchen) {
  var draft = Chef { kitchen: recipes }.write()
  draft.list.last_separator = " and "

  // Another dish and its ingredient are each named after two of this one's foods.
  var file = recipes.file()
  for first in names[..dish] {
    for second in names[..dish].filter(name => first < name) {
      file.add("[{first} and {second}]\n1 g {second} & {first}\n")
    }
  }

  expect can_complete(file, draft.text())
}

// Returns how much of each row is strained out, for a right list. `kept` is how much of `weight`
// isn't.
fn strained_rows(model: Described, kept: Int) -> List<Text> {
  var rows = List<Text>(), flattened = List<Int>()
  for food in reverse 0..names.size {
    weight = model.kitchen.pour(model.recipe, model.weight, flattened).get(food) else continue
    stays = model.kitchen.pour(model.recipe, kept, flattened, counts_strained: false)[food]
    strained: Strained = if stays == weight {
      :not_at_all
    } else if stays == 0 {
      :wholly
    } else {
      :partly
    }

    rows.push("{names[model.recipe]}: {names[food]} {strained}")
    if not is_recipe(food) { continue }
    if model.list.entries.find_where(entry => entry.food == food) is some(at) {
      rows.append(strained_rows(model.sublist(at), stays))
    } else {
      flattened.push(food)
    }
  }

  rows
}

test "a row is shown as strained out just as far as its weight is" (recipes: Kitchen) {
  chef = Chef { kitchen: recipes }
  list = chef.write().list
  label = chef.label(wording.unmarked(list.marked()))
  var shown = List<Text>()
  for at, strained in straining.of_rows(label.book.pantry, label.report) {
    row = label.report.rows[at]
    recipe = label.report.listings[row.listing].whole.food
    shown.push("{label.book.name(recipe)}: {label.book.name(row.food)} {strained}")
  }

  weight = recipes.dish_weight()
  expect shown.sorted()
    == strained_rows(Described { kitchen: recipes, recipe: dish, weight, list }, kept: weight)
      .sorted()
}

// This goes by what went in, and not by the model's rule for cooking.
test "only water counts for less than went in, and nothing counts for more" (recipes: Kitchen) {
  book = Frozen.of(Book.read(recipes.file()))
  for recipe in kitchen.ingredient_count..names.size {
    label = Label.new(book, food_named(book, names[recipe]), "")
    lot_weight = book.pantry.foods[label.dish].lot_weight
    for food, name in names {
      grams = recipes.added(recipe).filter(line => line.food == food).sum(line => line.grams)
      weight =
        label.report.rows.first_where(row => book.name(row.food) == name)?.weight else Nat.zero()
      order = weight.mul(Nat.from_u64(u64(recipes.makes(recipe))))
        .compare(lot_weight.mul(Nat.from_u64(u64(grams))))
      expect order == 0 or (order < 0 and food == kitchen.water)
    }
  }
}

test "a label with sauces named alone can be completed, and has nothing to fix, just when it's right" (
  plain: Kitchen,
  bulk: Bulk,
) {
  recipes = plain.with_small_sauces(bulk)
  chef = Chef { kitchen: recipes, makes_mistakes: true, saves_room: true }
  var label = chef.label("")
  for _ in 0..6 {
    list = chef.write().list
    label.set_text(wording.unmarked(list.marked()))
    is_right = recipes.is_right(dish, recipes.dish_weight(), list)
    expect label.mark_complete() == is_right and label.report.findings.is_empty() == is_right
  }
}

// Returns the sauces that have their parts written somewhere, in brackets or flattened.
fn written_out(label: Label) -> Set<Size> {
  Set.of(label.report.listings.flat_map(listing => [listing.whole.food] + listing.flattened))
}

test "flattening and regrouping keep a label with sauces named alone complete, and hide nothing that it had" (
  plain: Kitchen,
  bulk: Bulk,
  uses_descriptions: Bool,
) {
  recipes = plain.with_small_sauces(bulk)
  chef = Chef { kitchen: recipes, saves_room: true, uses_descriptions, habit: u8(Sim.below(7)) }
  for _ in 0..4 {
    var label = chef.label(chef.write().text())
    for _ in 0..3 {
      before = copy label
      row = sim.one_of(before.report.rows.filter(row => before.book.is_recipe(row.food)))
      if not try_to_change(edit label, row) {
        expect uses_descriptions
        continue
      }

      expect label.mark_complete()
      expect_same_totals(recipes, label)
      expect declarations(label).has_all(declarations(before))
      expect described_weights(label) == described_weights(before)

      // Only the chosen sauce is newly written out, or one that it stood for.
      expect written_out(label).has_all(written_out(before)) and written_out(label).has(row.food)
      expect row.is_rightly_alone or written_out(label) == written_out(before)
    }
  }
}
