// The list of dishes, and what both screens have in common.
import extra/term_ui as ui
import extra/tui { Style }
import ./app { App }
import ./label { Label }
import ./label_view

const dish_columns = [
  ui.TableColumn { title: "Recipe", width: :fill },
  ui.TableColumn { title: "Allergens", width: :fill },
  ui.TableColumn { title: "Label", width: :fixed(18) },
]

// This runs again after every key or timer, so change the state only inside a handler.
pub fn show(edit app: App) {
  // A notice stays until the next key.
  ui.intercept_keys(_ => {
    app.notice = none
    false
  })

  if app.is_editing { label_view.show(edit app) } else { dish_list(edit app) }
  if app.notice is some(notice) {
    ui.text(notice.text, style: Style {
      color: if notice.is_warning { :red } else { :green },
      bold: true,
    })
  }

  if app.save_failure is some(reason) {
    ui.text("Not saved: {reason}", style: Style { color: :red, reverse: true })
  }

  if ui.has_focus(label_view.statement_input) {
    ui.label(label_view.typing_help, style: ui.theme().muted)
  } else {
    ui.key_help()
  }
}

fn dish_list(edit app: App) {
  ui.with_size((_, rows) => {
    ui.panel("Ingredient labels", () => {
      app.selected = ui.table_list(
        "dishes",
        dish_columns,
        app.labels.size,
        app.selected,
        (row, column) => { dish_cell(app.labels[row], column) },
      )
    })

    unmatched_entries(app.label().book.unmatched, max_rows: rows.ceil_div(4))
  })

  if ui.is_pressed(:enter, help: "edit the label") { app.open_label() }
  if ui.is_pressed(:char('r'), help: "reload the recipes") { app.request = :reload }
  if ui.is_pressed(:char('q'), help: "quit") { ui.quit() }
}

// Unlike a notice, this stays for as long as it's true.
fn unmatched_entries(entries: [Text], max_rows: Size) {
  if entries.is_empty() { return }

  ui.panel("Allergen entries that match no ingredient (Tab to scroll)", padding: (1, 0), () => {
    ui.scroll("unmatched", height: :at_most(max_rows), () => {
      ui.text(entries.map(entry => "“{entry}”").join(", "), style: Style { color: :yellow })
    })
  })
}

fn dish_cell(label: Label, column: Size) {
  match column {
    0 => ui.label(label.name())
    1 => ui.label(label_view.allergen_names(label.book, label.dish))
    else => label_view.status(label)
  }
}
