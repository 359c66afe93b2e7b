// These tests run the real main on a fake terminal. Time is simulated, so waiting takes no time.
import sockets { FakeSignals }
import system { FakeDisk, FakeEnv, FakeLog, FakeStdin, FakeStdout }
import tasks
import unix { FakeTerminal }

import ./samples

fn disk_with_recipes() -> FakeDisk {
  var disk = FakeDisk.new()
  disk.files["recipes.txt"] = copy samples.recipes.bytes
  disk
}

with Env = FakeEnv { vars: Map(), arguments: ["recipes.txt"] },
  Fs, Disk, FileInfo, FileControl = disk_with_recipes(),
  Log = FakeLog.new(),
  Signals = FakeSignals.new(),
  Stdin = FakeStdin { input: [], stays_open: true },
  Stdout, Console = FakeStdout.new(),
  Terminal = FakeTerminal.new()

test "q quits, and the terminal is put back" {
  // If the q were lost, the program would rightly keep running.
  run_as_written()
  Stdin.after(2s, "q")
  expect main() == 0 and Terminal.mode is :normal
  expect Stdout.out.contains("Chicken Caesar")
}

test "Ctrl-C isn't a success" {
  run_as_written()
  Stdin.after(1s, "\x03")
  expect main() == 130
}

test "the terminal is put back after SIGTERM" {
  run_as_written()  // If the signal were lost, the program would rightly keep running.
  Signals.after(1s, :term)
  _ = main()
  expect Terminal.mode is :normal and Signals.exit_signal == :term
}

test "the editor says so if there's no terminal" {
  Terminal.attached = false
  expect main() == 1 and Log.lines.any(line => line.contains("can't use the terminal"))
}

test "recipes that can't be used are reported, and the editor doesn't start" {
  (text, message) = each(
    ("[Soup]\n1 g @stok", "label: recipes.txt, line 2: there's no recipe for stok"),
    ("", "label: recipes.txt has no recipes"),
  )
  io.save("recipes.txt", text)
  expect main() == 1 and Log.lines == [message]
}

const caesar_file: Path = "labels/chicken-caesar.json"

// Runs the editor, types each of these a little after the last, and returns its exit code.
fn session(keys: [Str]) -> u8 {
  for at, typed in keys { Stdin.after(100ms * (at + 1), typed) }
  main()
}

fn pasted(text: Str) -> Text { "\x1b[200~{text}\x1b[201~" }

fn saved_caesar() -> (Text, Bool) {
  var store = Store.new("recipes.txt", "labels")
  label = store.load().labels[0]
  (label.text(), label.is_complete)
}

test "a draft is kept however the editor ends, and can be carried on" {
  run_as_written()
  expect session(["\r", "chicken", "\x03"]) == 130
  expect session(["\r", ", salt", "\x1b", "q"]) == 0
  Signals.after(500ms, :term)
  _ = session(["\r", ", pepper"])
  expect saved_caesar() == ("chicken, salt, pepper", false)
  expect io.list_names("labels") == ["chicken-caesar.json"]
}

test "a draft is saved while the editor is still running" {
  run_as_written()
  Stdin.after(3s, "\x03")
  _ = tasks.all(
    () => session(["\r", "chicken"]),
    () => {
      _ = tasks.sleep(2s)
      expect saved_caesar() == ("chicken", false)
    },
  )
}

test "a complete label is reopened when a sauce gains an allergen" {
  run_as_written()
  expect session(["\r", pasted(samples.caesar), "\r", "\x1b", "q"]) == 0
  expect saved_caesar() == (samples.caesar, true)

  Stdin.after(2s, "r")
  Stdin.after(3s, "q")
  _ = tasks.all(
    () => main(),
    () => {
      _ = tasks.sleep(1s)
      io.save("recipes.txt", samples.recipes.replace("celery: celeriac", "celery: tamarind"))
    },
  )
  expect Stdout.out.contains("No longer complete") and saved_caesar() == (samples.caesar, false)
}

test "a saved label that can't be read is left alone" {
  io.make_folders("labels")
  io.save(caesar_file, "chicken")
  expect main() == 1 and Log.lines[0].contains("chicken-caesar.json isn't a saved label")
  expect io.read_text(caesar_file) == "chicken"
}

test "a colleague's change isn't overwritten, and mine is printed" {
  run_as_written()
  Stdin.after(2s, "my words")
  Stdin.after(5s, "\x03")
  (exit_code, _) = tasks.all(
    () => session(["\r"]),
    () => {
      _ = tasks.sleep(1s)
      io.make_folders("labels")
      io.save(caesar_file, `{"statement":"her words"}`)
    },
  )
  expect exit_code == 1 and saved_caesar() == ("her words", false)
  expect Stdout.out.contains("Not saved: someone else") and Stdout.out.ends_with("my words\n")
}

test "a flattened label is exported, but only once it's complete" {
  run_as_written()
  expect session(["\r", pasted(samples.caesar), "\t\x1b[B\x1b[Bf", "e", "\x03"]) == 130
  expect Stdout.out.contains("Not exported: mark the label complete first.")
  expect io.list_names("labels") == ["chicken-caesar.json"]

  expect session(["\r", "\tce", "\x1b", "q"]) == 0
  expect io.read_text("labels/chicken-caesar.txt")
    == "Ingredients: Chicken, romaine lettuce, mayo [rapeseed oil, free-range EGG yolks, lemon "
      + "juice, Dijon MUSTARD, salt], parmesan (MILK), lemon juice, Worcestershire sauce [cider "
      + "vinegar, molasses, anchovies (FISH), tamarind, salt], sea salt and pepper.\n"
  expect io.read_text("labels/chicken-caesar.html").contains("anchovies (<b>fish</b>)")
}

test "the example in README.md runs as it's shown" {
  run_as_written()
  typed = "Rice noodles, satay sauce (coconut milk, peanut butter, soy sauce [wheat, soya], lime "
    + "juice, chilli), carrots, tofu (soya) and lime juice."
  down = "\x1b[B"
  expect session([down.repeat(4), "\r", typed, "\t{down}f", "c", "e", "\x1b", "q"]) == 0
  expect io.read_text("labels/satay-noodles.txt")
    == "Rice noodles, carrots, tofu (SOYA), coconut milk, PEANUT butter, lime juice, soy sauce "
      + "[WHEAT, SOYA] and chilli.\n"
}

test "--labels chooses the folder, whose files are named after the dish in plain letters" {
  run_as_written()
  Env.arguments = ["recipes.txt", "--labels", "jars"]
  io.save("recipes.txt", "[Crème brûlée & figs]\n90 g cream\n10 g figs\n[Allergens]\nmilk: cream")
  expect session(["\r", "cream (milk), figs", "\r", "\te", "\x1b", "q"]) == 0

  stem = "creme-brulee-and-figs"
  expect io.list_names("jars") == ["{stem}.html", "{stem}.json", "{stem}.txt"]
  expect io.read_text("jars/{stem}.txt") == "cream (MILK), figs\n"
  expect not io.exists("labels")
}

test "the editor warns if no allergens are listed" {
  run_as_written()
  io.save("recipes.txt", "[Soup]\n1 g milk")
  expect session(["q"]) == 0 and Stdout.out.contains("no [Allergens] list")
}

test "a reload that fails keeps my wording" {
  run_as_written()
  (path, contents): (Path, Str) =
    each(("recipes.txt", "[Soup]\n1 g @stok"), (caesar_file, `{"statement":"her words"}`))
  Stdin.after(2s, "my words\x1b")
  Stdin.after(2200ms, "r")
  Stdin.after(3s, "\r, and more")
  Stdin.after(4s, "\x03")
  (exit_code, _) = tasks.all(
    () => session(["\r"]),
    () => {
      _ = tasks.sleep(1s)
      io.make_folders("labels")
      io.save(path, contents)
    },
  )
  expect Stdout.out.contains("Not reloaded")
  if contents.contains("her words") {
    expect exit_code == 1 and Stdout.out.ends_with("my words, and more\n")
  } else {
    expect exit_code == 130 and io.read_text(caesar_file).contains("my words, and more")
  }
}

test "a reload keeps what I've only just typed" {
  run_as_written()
  expect session(["\r", "chicken", "\x1b", "r", "\r", ", salt", "\x03"]) == 130
  expect Stdout.out.contains("The recipes are reloaded.")
  expect saved_caesar() == ("chicken, salt", false)
}

const relish = "[Relish]\n9 g onions\n1 g Dijon mustard\n[Allergens]\nmilk\n"

fn export_relish() {
  io.save("recipes.txt", relish)
  var state = started()
  state.app.labels[0].set_text("onions, Dijon mustard")
  state.app.mark_complete()
  state.export()
  state.store.save_changes(state.app.labels)
}

fn started() -> State {
  var state = State { app: App { labels: [] }, store: Store.new("recipes.txt", "labels") }
  state.load()
  state
}

// Returns what the chef is told when she starts the editor.
fn opening_notice() -> Text { started().app.notice?.text else "" }

test "an export that lacks a new allergen is warned of, even if the label is a draft or still right" {
  run_as_written()
  export_relish()
  (keys, allergen) = each((".", "sulphites: Dijon mustard"), ("", "mustard"))
  expect session(["\r{keys}", "\x03"]) == 130
  io.save("recipes.txt", relish + allergen)
  expect opening_notice() == "Don't use these exports, which are out of date: Relish."
}

test "one warning doesn't hide another" {
  run_as_written()
  export_relish()
  io.save("recipes.txt", "[Relish]\n9 g onions")
  expect opening_notice().contains("no [Allergens] list")
    and opening_notice().contains("No longer complete")
}

// Each version of the recipe file, the one statement that's typed for it, and that one's export.
table Version | recipes: Text                 | statement: Str                | exported: Str {
  plain       | relish                        | "onions, Dijon mustard"       | "onions, Dijon mustard\n"
  mustard     | relish + "mustard"            | "onions, Dijon mustard"       | "onions, Dijon MUSTARD\n"
  egg         | relish + "egg: Dijon"         | "onions, Dijon mustard (egg)" | "onions, Dijon mustard (EGG)\n"
  hot         | relish.replace("1 g", "10 g") | "Dijon mustard, onions"       | "Dijon mustard, onions\n"
}

type Step = change_recipes(Version) | write(Version) | export | reload | restart

test "an export is right for the recipe file when it's made, and each load says if it no longer is" (
  steps: List<Step>,
) {
  run_as_written()
  export_relish()
  var state = started(), version = Version.plain, loaded = Version.plain
  for step in steps.first_items(12) {
    match step {
      :change_recipes(next) => {
        version = next
        io.save("recipes.txt", version.recipes)
      }
      :write(chosen) => state.app.labels[0].set_text(chosen.statement)
      :export => {
        state.app.mark_complete()
        is_exported = {
          state.export()
          true
        } catch _ {
          false
        }

        expect is_exported == (loaded == version and state.app.label().text() == version.statement)
        expect not is_exported or io.read_text("labels/relish.txt") == version.exported
      }
      :reload => state.reload()
      :restart => {
        state.store.save_changes(state.app.labels)
        state = started()
      }
    }

    if step is :reload | :restart {
      loaded = version
      is_current = io.read_text("labels/relish.txt") == version.exported
        and state.app.label().text() == version.statement
      expect (state.app.notice?.text else "").contains("out of date: Relish") == not is_current
    }
  }
}

test "a label isn't exported from recipes that have changed since they were loaded" {
  run_as_written()
  export_relish()
  var state = started()
  io.save("recipes.txt", relish.replace("9 g onions", "9 g onions\n2 g milk"))
  expect state.export() fails files.Failure { .. }
}

// Returns the text on the screen after these keys.
fn State.press(edit self, edit screen: ui.Session, keys: Str) -> Text {
  screen.send_keys(keys)
  screen
    .render((edit provider) => with ui.View = edit provider {
      view.show(edit @app)
      @use_files()
    })
    .text()
}

test "a slip in the allergen list is named until it's put right, and a spare entry blocks nothing" {
  run_as_written()
  recipes = "[Risotto]\n200 g rice\n20 g parmesan\n10 g butter\n[Allergens]\n_\nlupin"
  io.save("recipes.txt", recipes.replace("_", "milk: cream parmesan, butter, not peanut butter"))
  var state = started(), screen = ui.Session.new((80, 24))
  expect state.press(edit screen, "").contains("│ “cream parmesan”, “lupin”  ")
  expect state.press(edit screen, "\x1b[B").contains("│ “cream parmesan”, “lupin”  ")
  expect state.press(edit screen, "\r").contains("To fix")
  expect state.press(edit screen, "\x1b").contains("│ “cream parmesan”, “lupin”  ")

  io.save("recipes.txt", recipes.replace("_", "milk: parmesan, butter"))
  expect state.press(edit screen, "r").contains("│ “lupin”  ")
  expect state.press(edit screen, "\rrice, parmesan (milk), butter (milk)\r\te")
    .contains("Exported")
  expect io.read_text("labels/risotto.txt") == "rice, parmesan (MILK), butter (MILK)\n"
}

test "a complete label with a heading of her own reopens as a draft, with its wording" {
  run_as_written()
  io.save("recipes.txt", "[Pilaf]\n200 g rice\n20 g butter\n[Allergens]\nmilk: butter\npeanuts")
  io.make_folders("labels")
  io.save("labels/pilaf.json", `{"statement":"Our best: rice, butter (milk)","is_complete":true}`)
  state = started()
  expect not state.app.label().is_complete
  expect state.app.label().text() == "Our best: rice, butter (milk)"
  expect opening_notice() == "No longer complete, so don't use earlier exports of: Pilaf."
}

test "saying what a recipe makes reopens its label, and its export is warned of" {
  run_as_written()
  text = "water, carrots, onions, butter (milk)"
  io.save("recipes.txt", samples.soup(""))
  var state = started(), screen = ui.Session.new((80, 24))
  expect state.press(edit screen, "\r{text}\r\te").contains("Exported")

  io.save("recipes.txt", samples.soup("makes 1.4 kg"))
  expect state.press(edit screen, "e").contains("the recipe file has changed")
  _ = state.press(edit screen, "\x1b")
  _ = state.press(edit screen, "r")
  expect state.press(edit screen, "").contains("which are out of date: soup.")
  expect not state.app.label().is_complete and state.app.label().text() == text
}

test "a label is reopened when a sauce that's named alone grows, or gains an allergen" {
  run_as_written()
  text = "beans, tomatoes, butter (milk), chilli oil"
  io.save("recipes.txt", samples.chilli_beans())
  var state = started(), screen = ui.Session.new((80, 24))
  expect state.press(edit screen, "\r{text}\r\te").contains("Exported")
  expect io.read_text("labels/bean-pot.txt") == "beans, tomatoes, butter (MILK), chilli oil\n"

  changed = each(samples.chilli_beans(oil: "25 g"), samples.chilli_beans() + "mustard: rapeseed")
  io.save("recipes.txt", changed)
  _ = state.press(edit screen, "\x1b")
  _ = state.press(edit screen, "r")
  expect state.press(edit screen, "").contains("which are out of date: bean pot.")
  expect not state.app.label().is_complete and state.app.label().text() == text
}

test "a label that was complete with a small sauce's allergen hidden reopens, until it's regrouped" {
  run_as_written()
  text = "beans, almonds (nuts), korma paste"
  io.save("recipes.txt", samples.korma)
  io.make_folders("labels")
  io.save("labels/korma.json", `{"statement":"` + text + `","is_complete":true}`)
  io.save("labels/korma.txt", "beans, almonds (NUTS), korma paste\n")
  var state = started(), screen = ui.Session.new((80, 24))
  expect not state.app.label().is_complete and state.app.label().text() == text
  expect opening_notice()
    == "No longer complete, so don't use earlier exports of: Korma.\n"
      + "Don't use these exports, which are out of date: Korma."

  expect state.press(edit screen, "\r\t\x1b[B\x1b[Bgce").contains("Exported")
  expect io.read_text("labels/korma.txt")
    == "beans, almonds (NUTS), korma paste (oil, cashews (NUTS))\n"
}
