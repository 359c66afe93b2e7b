// label RECIPES [--labels FOLDER]
//
// A full-screen editor that checks ingredient statements against nested recipes.
import cli
import io
import printf
import screen_io { ScreenIo }
import system
import terminal
import extra/term_ui as ui
import ./app { App }
import ./files { Store }
import ./view

// Edits and checks the ingredient labels for the recipes in RECIPES.
data Options {
  recipes: cli.File,
  labels: cli.File?,  // keep drafts and exports in this folder, and not in ./labels
}

Options is cli.Cli { recipes as "RECIPES", labels as "--labels FOLDER" }

const save_interval = 1s

// How long the program has to finish after a signal such as SIGTERM.
const time_to_stop = 5s

type State { app: App, store: Store }

fn State.load(edit self) {
  loaded = @store.load()
  @app = App { labels: loaded.labels, selected: min(@app.selected, loaded.labels.size - 1) }
  var warnings = List<Text>()
  if @app.label().book.allergens.is_empty() {
    warnings.push("Your recipe file has no [Allergens] list, so none will be checked.")
  }

  if not loaded.reopened.is_empty() {
    warnings.push(
      "No longer complete, so don't use earlier exports of: {loaded.reopened.join(", ")}."
    )
  }

  if not loaded.outdated.is_empty() {
    warnings.push("Don't use these exports, which are out of date: {loaded.outdated.join(", ")}.")
  }

  if not warnings.is_empty() { @app.warn(warnings.join("\n")) }
}

fn State.reload(edit self) {
  @store.save_changes(@app.labels)
  @load()
  if @app.notice is none { @app.tell("The recipes are reloaded.") }
}

fn State.export(edit self) {
  path = @store.export(@app.label())
  @app.tell("Exported {path.display()}, and the same as .html with allergens in bold.")
}

// Does the part of each event that needs the disk.
fn State.use_files(edit self) {
  if @app.request.take() is some(request) {
    match request {
      :export => @export() catch e { @app.warn("Not exported: {e.message}.") }
      :reload => @reload() catch e { @app.warn("Not reloaded: {e.message}") }
    }
  }

  if ui.every("save", save_interval) {
    @app.save_failure = none
    @store.save_changes(@app.labels) catch e { @app.save_failure = e.message }
  }
}

// Takes over the terminal, runs the view until it ends, and then puts the terminal back.
fn run_on_screen(edit state: State) -> ui.Ending {
  (ending, received) = terminal.full_screen(time_to_stop, screen => with ScreenIo = screen.io() {
    ui.run(edit state, (edit draft, edit provider) => with ui.View = edit provider {
      view.show(edit draft.app)
      draft.use_files()
    })
  })

  // If a signal stopped the program, it exits by that signal once main has returned.
  if received is some(signal) { Signals.exit_with_signal(signal) }
  ending
}

fn print_unsaved(state: State) {
  for label in state.app.labels {
    if state.store.is_saved(label) { continue }
    for line in "{label.name()}\n{label.text()}".lines() {
      Console.print(printf.replace_control_chars(line))
    }
  }
}

fn report(message: Str) -> u8 { io.report(1, "label: {system.unquoted_line(message)}") }

fn main() -> u8 {
  options = cli.read<Options>("label") catch e { return cli.report(e) }
  folder: Path = if options.labels is some(chosen) { chosen.path() } else { "labels" }
  var state = State { app: App { labels: [] }, store: Store.new(options.recipes.path(), folder) }
  state.load() catch e { return report(e.message) }

  var exit_code: u8 = 0
  {
    // A shell reports Ctrl-C as 130.
    if run_on_screen(edit state) is :interrupted { exit_code = 130 }
  } catch e {
    exit_code = report("can't use the terminal: {e}")
  }

  state.store.save_changes(state.app.labels) catch e {
    print_unsaved(state)
    return report("{e.message}, so what wasn't saved is printed above")
  }

  exit_code
}
