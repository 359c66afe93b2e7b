// Everything that's read from or written to disk. Each label has its own files, named after its
// dish.
import io
import json { Json }
import ./book { Book }
import ./export
import ./label { Label }
import ./words

// Says why something couldn't be loaded or saved.
pub data Failure { message: Text }

data Draft { statement: Text = "", is_complete: Bool = false }

Draft is Json { is_saved = true }

pub type Store {
  recipes: Path,
  folder: Path,
  // The recipes that the labels were checked against.
  recipe_text: Text = "",
  // What each label's file held when it was last read or written, by its `file_stem`.
  saved: Map<Text, Draft> = Map(),
}

pub data Loaded {
  labels: List<Label> = [],
  // The names of those that were complete, and don't agree with today's recipes.
  reopened: List<Text> = [],
  // The names of those with an export on disk that couldn't be made today.
  outdated: List<Text> = [],
}

pub fn Store.new(recipes: Path, folder: Path) -> Store { Store { recipes, folder } }

pub fn Store.load(edit self) -> Loaded {
  recipe_text = io.read_text(@recipes) catch e { fail file_failure(e) }
  book = Frozen.of(read_book(@recipes, recipe_text))

  // An editor that was killed as it saved may have left a draft that a power cut could still undo.
  io.sync(@folder) catch e {
    if e.reason is not :missing { fail file_failure(e) }
  }

  var loaded = Loaded {}, saved = Map<Text, Draft>()
  for dish in book.dishes {
    stem = file_stem(book.name(dish))
    draft = load_draft("{@folder}/{stem}.json")
    var label = Label.new(book, dish, draft.statement)
    if draft.is_complete and not label.mark_complete() { loaded.reopened.push(label.name()) }
    if @has_outdated_export(label) { loaded.outdated.push(label.name()) }
    loaded.labels.push(label)
    saved[stem] = draft
  }

  (@recipe_text, @saved) = (recipe_text, saved)
  loaded
}

fn Store.has_outdated_export(self, label: Label) -> Bool {
  stem = file_stem(label.name())
  @is_outdated("{@folder}/{stem}.txt", label, export.plain_text)
    or @is_outdated("{@folder}/{stem}.html", label, current => export.html(current).text())
}

// An export that can't be read can't be vouched for.
fn Store.is_outdated(self, path: Path, label: Label, contents: fn(Label) -> Text) -> Bool {
  {
    exported = io.read(path)
    not io.is_same_file(path, @recipes)
      and (not label.report.findings.is_empty() or exported != contents(label).bytes)
  } catch e {
    e.reason is not :missing
  }
}

pub fn Store.is_saved(self, label: Label) -> Bool {
  @saved.get(file_stem(label.name())) == draft_of(label)
}

// One label that can't be saved doesn't keep the others from it.
pub fn Store.save_changes(edit self, labels: [Label]) {
  var failure: Failure? = none
  for label in labels {
    if not @is_saved(label) {
      @save(label) catch e { failure = e }
    }
  }

  if failure is some(last) { fail last }
}

fn Store.save(edit self, label: Label) {
  (stem, draft) = (file_stem(label.name()), draft_of(label))
  path: Path = "{@folder}/{stem}.json"
  io.make_folders(@folder) catch e { fail file_failure(e) }
  io.update(path, contents => {
    on_disk = if contents is some(bytes) { decode_draft(path, bytes) } else { Draft {} }
    if on_disk != @saved.get(stem) and on_disk != draft {
      fail Failure { message: "someone else has changed {path.display()}" }
    }

    json.encode(draft).into_bytes()
  }) catch io.Error(e) {
    fail file_failure(e)
  }

  @saved[stem] = draft
}

// Writes a label as plain text and as a web page, and returns where the text is.
pub fn Store.export(self, label: Label) -> Path {
  claim if not label.is_complete { io.save never called }
  claim if succeeds {
    io.save(_, export.plain_text(label).bytes) returned _
      and io.save(_, export.html(label).text().bytes) returned _
  }

  claim before io.save(_, contents) {
    contents == export.plain_text(label).bytes or contents == export.html(label).text().bytes
  }

  if not label.is_complete { fail Failure { message: "mark the label complete first" } }
  have_changed = @have_recipes_changed() catch e { fail file_failure(e) }
  if have_changed {
    fail Failure { message: "the recipe file has changed, so go back and reload it" }
  }

  stem = file_stem(label.name())
  text_path: Path = "{@folder}/{stem}.txt"
  @write_export(text_path, export.plain_text(label)) catch io.Error(e) { fail file_failure(e) }
  @write_export("{@folder}/{stem}.html", export.html(label).text()) catch io.Error(e) {
    fail file_failure(e)
  }

  text_path
}

// A pipe can't be read again.
fn Store.have_recipes_changed(self) -> Bool {
  if io.stat(@recipes) is some(found) and found.kind is not :file { return false }
  io.read_text(@recipes) != @recipe_text
}

fn Store.write_export(self, path: Path, contents: Str) {
  if io.is_same_file(path, @recipes) {
    fail Failure { message: "{path.display()} is your recipe file" }
  }

  io.make_folders(@folder)
  io.save(path, contents)
}

fn file_stem(dish: Str) -> Text { words.plain(dish).replace(" ", "-") }

fn draft_of(label: Label) -> Draft {
  Draft { statement: label.text(), is_complete: label.is_complete }
}

fn file_failure(error: io.Error) -> Failure { Failure { message: "{error.unquoted()}" } }

fn read_book(path: Path, text: Str) -> Book {
  book = Book.read(text) catch e {
    fail Failure { message: "{path.display()}, line {e.line_number}: {e.message}" }
  }

  if book.dishes.is_empty() { fail Failure { message: "{path.display()} has no recipes" } }
  book
}

fn load_draft(path: Path) -> Draft {
  bytes = io.read(path) catch e {
    if e.reason is :missing { return Draft {} }
    fail file_failure(e)
  }

  decode_draft(path, bytes)
}

fn decode_draft(path: Path, bytes: [u8]) -> Draft {
  json.decode_saved<Draft>(bytes) catch e {
    fail Failure { message: "{path.display()} isn't a saved label: {e}" }
  }
}
