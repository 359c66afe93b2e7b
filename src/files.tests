import sim
import system { FakeDisk }
import tasks

fn kitchen_disk() -> FakeDisk {
  var disk = FakeDisk.new()
  disk.files["recipes.txt"] = copy "[Soup]\n1 g leeks\n[Stew]\n1 g beef".bytes
  disk
}

with Fs, Disk, FileInfo, FileControl = kitchen_disk()

fn statements() -> List<Text> {
  var store = Store.new("recipes.txt", "labels")
  store.load().labels.map(label => label.text())
}

// Loads the labels, takes a moment to type one, and returns whether it was saved.
fn edit_label(at: Size, text: Str) -> Bool {
  var store = Store.new("recipes.txt", "labels")
  var labels = (store.load() catch _ { return false }).labels
  _ = tasks.sleep(1s)
  labels[at].set_text(text)
  store.save_changes(labels) catch _ { return false }
  true
}

test "two editors can save different labels, but only one can save the same label" {
  run_as_written()
  expect tasks.all(() => edit_label(0, "leek"), () => edit_label(1, "beef")) == (true, true)
  expect statements() == ["leek", "beef"]

  (first, second) = tasks.all(() => edit_label(0, "first"), () => edit_label(0, "second"))
  expect first != second and statements() == [if first { "first" } else { "second" }, "beef"]
}

test "a failing disk or a power cut leaves the old wording or the new" {
  expect edit_label(0, "old")
  is_saved = simulate(() => sim.with_crashes(() => edit_label(0, "new")))
  Disk.restart(Sim.below(9))
  expect statements()[0] == "new" or (not is_saved and statements()[0] == "old")
}

test "an export never replaces the recipes" {
  io.make_folders("work")
  io.save("work/soup.txt", "[Soup]\n1 g leeks")
  var store = Store.new("work/soup.txt", "work")
  var label = copy store.load().labels[0]
  label.set_text("leeks")
  expect label.mark_complete()
  expect store.export(label) fails Failure { .. }
  expect io.read_text("work/soup.txt") == "[Soup]\n1 g leeks"
  expect store.load().outdated == []
}

test "any wording is loaded just as it was saved" (text: Text) {
  run_as_written()
  expect edit_label(0, text) and statements() == [text, ""]
}

test "an export that's reported is on disk, and one that fails leaves no part of a label" {
  var store = Store.new("recipes.txt", "labels")
  var label = copy store.load().labels[0]
  label.set_text("leeks")
  expect label.mark_complete()
  is_exported = simulate(() => sim.with_crashes(() => {
    _ = store.export(label) catch _ { return false }
    true
  }))

  Disk.restart(Sim.below(9))
  for (name, contents) in [("soup.txt", "leeks\n"), ("soup.html", export.html(label).text())] {
    path: Path = "labels/{name}"
    expect if io.exists(path) { io.read_text(path) == contents } else { not is_exported }
  }
}

test "an export is out of date if either file is wrong, but not if it's been taken away" {
  var store = Store.new("recipes.txt", "labels")
  var label = copy store.load().labels[0]
  label.set_text("leeks")
  expect label.mark_complete()
  store.save_changes([label])
  _ = store.export(label)

  path: Path = each("labels/soup.txt", "labels/soup.html")
  io.save(path, "beef")
  expect store.load().outdated == ["Soup"]
  io.remove(path)
  expect store.load().outdated == []
}
