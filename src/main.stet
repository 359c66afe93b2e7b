// label RECIPES
//
// A full-screen editor that checks ingredient statements against nested recipes.
import cli
import io
import screen_io { ScreenIo }
import system
import terminal
import extra/term_ui as ui
import ./app { App }
import ./files
import ./view

// Edits and checks the ingredient labels for the recipes in RECIPES.
data Options { recipes: cli.File }

Options is cli.Cli { recipes as "RECIPES" }

// How long the program has to finish after a signal such as SIGTERM.
const time_to_stop = 5s

// Takes over the terminal, runs the view until it ends, and then puts the terminal back.
fn run_on_screen(edit app: App) -> ui.Ending {
  (ending, received) = terminal.full_screen(time_to_stop, screen => with ScreenIo = screen.io() {
    ui.run(edit app, (edit draft, edit provider) => with ui.View = edit provider {
      view.show(edit draft)
    })
  })

  // If a signal stopped the program, it exits by that signal once main has returned.
  if received is some(signal) { Signals.exit_with_signal(signal) }
  ending
}

fn main() -> u8 {
  options = cli.read<Options>("label") catch e { return cli.report(e) }
  labels = files.load_labels(options.recipes.path()) catch e {
    return io.report(1, "label: {system.unquoted_line(e.message)}")
  }

  var app = App { labels }
  ending = run_on_screen(edit app) catch e {
    return io.report(1, "label: can't use the terminal: {e}")
  }

  match ending {
    :quit => 0
    :interrupted => 130  // as a shell reports Ctrl-C
  }
}
