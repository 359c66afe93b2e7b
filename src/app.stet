// The state of the interface, and what the chef can do to it. There are no ports here.
import extra/tui { Editor }
import ./label { Label }

pub data Notice { text: Text, is_warning: Bool }

pub data App {
  // There's one for each recipe.
  labels: List<Label>,
  selected: Size = 0,
  is_editing: Bool = false,
  editor: Editor = Editor.new([]),
  selected_row: Size = 0,
  selected_finding: Size = 0,
  notice: Notice? = none,
}

pub fn App.label(self) -> read Label { @labels[@selected] }

pub fn App.tell(edit self, text: Str) { @notice = Notice { text, is_warning: false } }

pub fn App.warn(edit self, text: Str) { @notice = Notice { text, is_warning: true } }

pub fn App.open_label(edit self) {
  @editor = Editor.with_text(@label().text(), [])
  (@is_editing, @selected_row, @selected_finding) = (true, 0, 0)
}

// Call this whenever the editor's text may have changed.
pub fn App.recheck(edit self) { @labels[@selected].set_text(@editor.text()) }

pub fn App.go_to_finding(edit self) {
  finding = @label().report.findings.get(@selected_finding) else return
  @editor.set_cursor(finding.span.end)
}

pub fn App.mark_complete(edit self) {
  if @labels[@selected].mark_complete() { return @tell("The label is complete.") }

  missing = @label().missing_allergens().map(allergen => @label().book.allergens[allergen].name)
  if missing.is_empty() {
    @warn("Not complete: {@label().report.findings.size.with_noun("thing", "things")} to fix.")
  } else {
    @warn("Not complete. These allergens are missing: {missing.join(", ")}.")
  }
}
