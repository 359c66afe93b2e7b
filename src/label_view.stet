// The screen for one label: the statement, what it should list, and what's wrong with it.
import unicode
import extra/term_ui as ui
import extra/tui { Run, Style, StyledRange }
import ./advice
import ./app { App }
import ./book { Book }
import ./check { Mark, Report, Row }
import ./foods { FoodId }
import ./label { Label }
import ./straining { Strained }
import ./weights

pub const statement_input = "statement"
pub const typing_help = "Enter mark complete   Tab flatten or export   Esc all recipes"

const emphasis = Style { color: :yellow, bold: true }
const good = Style { color: :green }
const bad = Style { color: :red }

// Each has its own sign, for a terminal with no colors.
table mark_run(mark: Mark) -> (Str, Style) {
  :correct   => ("✓", good)
  :omitted   => ("✗", bad)
  :misplaced => ("↕", bad)
  :faulty    => ("!", bad)
  :flattened => ("≡", Style { dim: true })
}

table strained_note(strained: Strained) -> Str {
  :not_at_all => ""
  :partly     => "(partly strained out) "
  :wholly     => "(strained out) "
}

pub fn show(edit app: App) {
  ui.row(gap: 1, padding: (1, 0), () => {
    ui.label(app.label().name(), style: Style { bold: true }, width: :fill)
    status(app.label())
  })

  ui.panel("Statement", padding: (1, 0), () => statement_editor(edit app))
  ui.row(height: :fill, () => {
    ui.panel("Recipe, heaviest first", width: :weighted(3), () => recipe_list(edit app))
    ui.panel("To fix", width: :weighted(2), () => finding_list(edit app))
  })

  allergen_line(app.label())

  if ui.is_pressed(:char('u'), help: "undo") { app.undo() }
  if ui.is_pressed(:char('c'), help: "complete") { app.mark_complete() }
  if ui.is_pressed(:char('e'), help: "export") { app.request = :export }
  if ui.is_pressed(:escape, help: "back") { app.is_editing = false }
}

pub fn status(label: Label) {
  count = label.report.findings.size
  if label.is_complete {
    ui.label("Complete", style: Style { ..good, bold: true })
  } else if label.text().is_blank() {
    ui.label("Not started", style: ui.theme().muted)
  } else if count == 0 {
    ui.label("Draft, all correct", style: good)
  } else {
    ui.label("Draft, {count} to fix", style: bad)
  }
}

pub fn allergen_names(book: Book, food: FoodId) -> Text {
  book.allergens_in(food).map(allergen => book.allergens[allergen].name).join(", ")
}

fn statement_editor(edit app: App) {
  ui.autofocus(statement_input)
  report = app.label().report
  is_entered = ui.command_input(
    statement_input,
    edit app.editor,
    placeholder: "Type the ingredients, with a sauce's own in brackets after it",
    max_rows: 6,
    // In the pass that handles a key, the report is still for the text before it.
    highlight: (before, after) => if before + after == report.text {
      highlights(report)
    } else {
      []
    },
  )
  app.recheck()
  if is_entered { app.mark_complete() }
}

// An allergen stays bold inside a name that's underlined as a mistake.
fn highlights(report: Report) -> List<StyledRange> {
  var styles = List.filled(report.text.size, Style {})
  for mention in report.mentions {
    for at in mention.span.start..mention.span.end { styles[at] = emphasis }
  }

  for finding in report.findings {
    for at in finding.span.start..finding.span.end {
      styles[at] = Style { ..bad, bold: styles[at].bold, underline: true }
    }
  }

  var ranges = List<StyledRange>(), start = 0
  for end in 1..=styles.size {
    if styles.get(end) == styles[start] { continue }
    ranges.push(StyledRange { start, end, style: styles[start] })
    start = end
  }

  ranges
}

fn recipe_list(edit app: App) {
  label = copy app.label()
  (rows, dish) = (label.report.rows, label.book.pantry.foods[label.dish])
  strained = straining.of_rows(label.book.pantry, label.report)
  app.selected_row =
    ui.list("recipe", rows.size, app.selected_row, at => recipe_row(label, rows[at], strained[at]))
  ui.row(padding: (1, 0), () => {
    makes = weights.grams(dish.batch_nanograms, dish.lot_weight, dish.lot_weight)
    ui.label("Makes {makes}", style: ui.theme().muted, align: :right, width: :fill)
  })

  if ui.is_pressed(:char('f'), help: "flatten") { app.change_grouping(:flatten) }
  if ui.is_pressed(:char('g'), help: "regroup") { app.change_grouping(:regroup) }
}

fn recipe_row(label: Label, row: Row, strained: Strained) {
  (sign, style) = mark_run(row.mark)
  indent = "  ".repeat(label.report.listings[row.listing].depth)
  dish = label.book.pantry.foods[label.dish]
  notes = "{if row.is_rightly_alone { "under 2% " } else { "" }}{strained_note(strained)}"
  ui.row(gap: 1, padding: (1, 0), () => {
    runs: List<Run> = [
      Run { text: "{indent}{sign} ", style },
      Run {
        text: "{label.book.name(row.food)} ",
        style: Style { italic: label.book.is_recipe(row.food) },
      },
      Run { text: notes },
      Run { text: unicode.upper(allergen_names(label.book, row.food)), style: emphasis },
    ]

    // A row with a note wraps, so that neither that nor the allergens after it are cut off.
    ui.styled_text(runs, wraps: not notes.is_empty(), width: :fill)
    if row.weight is some(weight) {
      ui.label(weights.grams(dish.batch_nanograms, weight, dish.lot_weight))
    } else {
      ui.label("flattened", style: style)
    }
  })
}

fn finding_list(edit app: App) {
  label = copy app.label()
  findings = label.report.findings
  if findings.is_empty() {
    return ui.column(padding: (1, 0), () => ui.text("Nothing.", style: good))
  }

  app.selected_finding = ui.list("findings", findings.size, app.selected_finding, at => {
    ui.row(gap: 1, () => {
      ui.label("•", style: bad)
      ui.text(advice.for_finding(label.book, label.dish, label.text(), findings[at]), width: :fill)
    })
  })

  if ui.is_pressed(:enter, help: "go there") {
    app.go_to_finding()
    ui.focus(statement_input)
  }
}

fn allergen_line(label: Label) {
  (held, missing) = (label.book.allergens_in(label.dish), label.missing_allergens())
  var runs: List<Run> = [Run { text: " Allergens:" }]
  for allergen in held {
    name = label.book.allergens[allergen].name
    runs.push(
      if missing.has(allergen) {
        Run { text: "  ✗ {name}", style: bad }
      } else {
        Run { text: "  ✓ {name}", style: emphasis }
      }
    )
  }

  if held.is_empty() {
    runs.push(Run { text: " none of the {label.book.allergens.size} on your list" })
  }

  ui.styled_text(runs)
}
