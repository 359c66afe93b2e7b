// The state of the interface, and what the chef can do to it. There are no ports here.
import extra/tui { Editor }
import ./advice
import ./label { Label }
import ./rewrite

pub data Notice { text: Text, is_warning: Bool }

// Something that needs the disk, and is left for main to do.
pub type Request = reload | export

pub data App {
  // There's one for each recipe.
  labels: List<Label>,
  selected: Size = 0,
  is_editing: Bool = false,
  editor: Editor = Editor.new([]),
  selected_row: Size = 0,
  selected_finding: Size = 0,
  notice: Notice? = none,
  save_failure: Text? = none,
  request: Request? = none,
}

pub fn App.label(self) -> read Label { @labels[@selected] }

pub fn App.tell(edit self, text: Str) { @notice = Notice { text, is_warning: false } }

pub fn App.warn(edit self, text: Str) { @notice = Notice { text, is_warning: true } }

pub fn App.open_label(edit self) {
  @editor = Editor.with_text(@label().text(), [])
  (@is_editing, @selected_row, @selected_finding) = (true, 0, 0)
}

// Call this whenever the editor's text may have changed.
pub fn App.recheck(edit self) { @labels[@selected].set_text(@editor.text()) }

pub fn App.go_to_finding(edit self) {
  finding = @label().report.findings.get(@selected_finding) else return
  @editor.set_cursor(finding.span.end)
}

pub type Regrouping = flatten | regroup

// Flattens or regroups the selected sauce, as one step that can be undone.
pub fn App.change_grouping(edit self, how: Regrouping) {
  label = copy @label()
  (book, report) = (label.book, label.report)
  row = report.rows[@selected_row]
  name = book.name(row.food)
  change = match how {
    :flatten => rewrite.flatten(book, report, row)
    :regroup => rewrite.regroup(book, report, row)
  } catch refusal {
    return @warn(advice.for_refusal(name, refusal))
  }

  @editor.set_text(change.applied_to(report.text), "")
  @recheck()

  // The selection follows the sauce, so that the other key takes the change back.
  changed = @label().report
  @selected_row = changed.rows.find_where(other => {
    other.food == row.food and changed.listings[other.listing].span.start == change.span.start
  }) else 0

  @tell(if how is :flatten { "Flattened {name}." } else { "Regrouped {name}." })
}

pub fn App.undo(edit self) {
  if @editor.undo() { @recheck() } else { @warn("There's nothing to undo.") }
}

pub fn App.mark_complete(edit self) {
  if @labels[@selected].mark_complete() { return @tell("The label is complete.") }

  missing = @label().missing_allergens().map(allergen => @label().book.allergens[allergen].name)
  if missing.is_empty() {
    @warn("Not complete: {@label().report.findings.size.with_noun("thing", "things")} to fix.")
  } else {
    @warn("Not complete. These allergens are missing: {missing.join(", ")}.")
  }
}
