// Types into the built program, PROGRAM, on a terminal of its own, and checks what it draws and
// exports. The file is far larger than a kitchen's: 1,000 sauces, each inside the last, a dish
// with 1,000 ingredients, and 1,000 spare entries on the allergen list. That's done again with
// each sauce cooked and strained, and then with the outermost one named alone, which it
// may be only if there's no fish in it.
import exec
import io
import net
import settings
import tasks
import extra/tui

// Plays the program's output on `screen`, which is a terminal emulator, until that shows `text`.
fn wait_for(terminal: net.Conn, edit screen: tui.Pane, text: Str) {
  while not screen.frame(0).text().contains(text) {
    output = tasks.limit_waits(10s, () => terminal.next()) catch _ { none }
    _ = screen.push(output else panic("it didn't show {text}, but {screen.frame(0).text()}"))
  }
}

fn fillers() -> List<Text> { List.filled_by(1000, number => "filler {number}") }

// `trace_food` is the ingredient at the bottom of the sauces.
fn recipes(is_cooked: Bool, trace_food: Str) -> Text {
  spares = List.filled_by(1000, number => "spare{number}").join(", ")
  var text = "[Allergens]\nfish: anchovies, {spares}\n[Jar]\n9 kg @brine\n"
  for number, name in fillers() { text.add("{2000 - number} g {name}\n") }
  text.add("1 g anchovies\n[Brine]\n9 g water\n1 g @sauce 0\n")
  for number in 0..999 {
    text.add("[Sauce {number}]\n{number % 7 + 1} g water\n{number + 9} g @sauce {number + 1}\n")
    if is_cooked {
      text.add("1 mg {trace_food} (strained out)\nmakes {number + 9}.5 g\n")
    }
  }

  text + "[Sauce 999]\n1 g {trace_food}\n"
}

fn main() {
  write_label(is_cooked: false)
  io.remove_tree("labels")
  write_label(is_cooked: true)
  io.remove_tree("labels")
  write_label(is_cooked: true, is_alone: true)
  io.remove_tree("labels")
  write_label(is_cooked: true, is_alone: true, has_fish: false)
}

fn write_label(is_cooked: Bool, is_alone: Bool = false, has_fish: Bool = true) {
  program = settings.program("PROGRAM") else panic("PROGRAM isn't set")
  options = exec.Start {
    input: :terminal,
    output: :terminal,
    rows: 24,
    columns: 80,
    input_permit: exec.any_input(),
  }

  io.save("recipes.txt", recipes(is_cooked, if has_fish { "anchovies" } else { "capers" }))
  :started(child) = exec.start("{program} recipes.txt", options) else panic("it didn't start")
  terminal = Exec.stream(child, :input) else panic("it has no terminal")
  var screen = tui.Pane.new(80, 24, 0)
  wait_for(terminal, edit screen, "Not started")

  // Tab and End go to the last of the spare entries.
  wait_for(terminal, edit screen, "“spare0”")
  terminal.add("\t\x1b[F".bytes)
  wait_for(terminal, edit screen, "“spare999”")

  rest = fillers().join(", ")
  brine = if is_alone { "brine" } else { "brine (water, anchovies (fish))" }
  terminal.add("\r\x1b[200~{brine}, {rest}, anchovies\x1b[201~\r".bytes)
  if is_alone {
    wait_for(terminal, edit screen, "These allergens are missing: fish.")
    wait_for(terminal, edit screen, if has_fish { "! Brine" } else { "✓ Brine under 2%" })
  } else {
    wait_for(terminal, edit screen, "Not complete: 1 thing to fix.")
    if is_cooked { wait_for(terminal, edit screen, "(partly strained") }
  }

  terminal.add(" (fish)\tfce".bytes)
  wait_for(terminal, edit screen, "Exported")
  list = if has_fish { " (water, anchovies (FISH))" } else { "" }
  sauce = if is_alone { "Sauce 0{list}, " } else { "" }
  if io.read_text("labels/jar.txt") != "water, {rest}, {sauce}anchovies (FISH)\n" {
    panic("the export isn't the flattened statement")
  }

  terminal.add("\x1b".bytes)
  wait_for(terminal, edit screen, "Ingredient labels")
  terminal.add("q".bytes)

  // Read to the end, since it can't end while the terminal's buffer is full.
  while tasks.limit_waits(10s, () => terminal.next()) is not none {}
  if not exec.wait_for_end(child) is :exited(0) { panic("it didn't end cleanly") }
}
