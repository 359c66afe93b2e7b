// Reads the sections of a recipe file. book.stet works out what its names refer to.
import big { Nat }
import unicode
import ./weights
import ./words

pub data Mistake { line_number: Int, message: Text }

// A line such as "150 g @mayonnaise".
pub data Entry {
  line_number: Int,
  nanograms: Nat,
  name: Text,
  // The key of that name.
  key: Text,
  is_recipe: Bool,
  is_strained: Bool,
}

// A line such as "makes 1.4 kg".
pub data Makes { line_number: Int, nanograms: Nat }

pub data Recipe { line_number: Int, name: Text, entries: List<Entry> = [], makes: Makes? = none }

// A line such as "salt: sea salt, flaky salt".
pub data NameList { line_number: Int, name: Text, others: List<Text> }

// Returns the mistake of having a name here that an earlier line has.
pub fn NameList.repeats(self, name: Str) -> Mistake {
  Mistake { line_number: @line_number, message: "{name} is on an earlier line too" }
}

pub data RecipeFile {
  recipes: List<Recipe> = [],
  allergens: List<NameList> = [],
  other_names: List<NameList> = [],
  describing_words: List<Text> = [],
}

type Section = start | recipe | allergens | other_names | describing_words

// These mean something in a statement or in this file, so a name that had one couldn't be typed.
const reserved = ascii_set(`,;:()[]{}%@#`)

const strained_mark = "(strained out)"

pub fn parse(text: Str) -> RecipeFile {
  var file = RecipeFile {}, section = Section.start
  for index, whole_line in text.lines() {
    (line, line_number) = (unicode.trim(whole_line), index + 1)
    if line.is_empty() or line.starts_with("#") { continue }

    if line.strip_prefix("[")?.strip_suffix("]") is some(heading) {
      section = section_named(words.plain(heading))
      if section is :recipe {
        file.recipes.push(Recipe { line_number, name: parse_name(heading, line_number) })
      }

      continue
    }

    match section {
      :start => fail Mistake { line_number, message: "expected a heading, such as [Tomato soup]" }
      :recipe => file.recipes[file.recipes.size - 1].add_line(line, line_number)
      :allergens => file.allergens.push(parse_name_list(line, line_number))
      :other_names => file.other_names.push(parse_name_list(line, line_number))
      :describing_words => file.describing_words.append(parse_names(line, line_number))
    }
  }

  file
}

table section_named(heading: Str) -> Section {
  "allergens"        => :allergens
  "other names"      => :other_names
  "describing words" => :describing_words
  else               => :recipe
}

fn Recipe.add_line(edit self, line: Str, line_number: Int) {
  if not line.lower_ascii().starts_with("makes") {
    return @entries.push(parse_entry(line, line_number))
  }

  if @makes is some(earlier) {
    message = "line {earlier.line_number} already says what {@name} makes"
    fail Mistake { line_number, message }
  }

  some((nanograms, "")) = weights.read(unicode.trim(line["makes".size..])) else {
    message = "expected just a weight above zero in mg, g or kg, as in makes 1.4 kg"
    fail Mistake { line_number, message }
  }

  @makes = Makes { line_number, nanograms }
}

fn parse_entry(line: Str, line_number: Int) -> Entry {
  (nanograms, rest) = weights.read(line) else {
    message = "expected a weight above zero in mg, g or kg and then a name, as in 1.5 kg onions"
    fail Mistake { line_number, message }
  }

  (is_recipe, is_strained) = (rest.starts_with("@"), rest.lower_ascii().ends_with(strained_mark))
  written = if is_strained { rest[..rest.size - strained_mark.size] } else { rest }
  name = parse_name(written.trim_prefix("@"), line_number)
  Entry { line_number, nanograms, name, key: words.key(name), is_recipe, is_strained }
}

fn parse_name_list(line: Str, line_number: Int) -> NameList {
  (name, others) = line.cut(':')

  // The rest of the list would be taken for the start of another.
  if is_unfinished(line) {
    message = "the list for {unicode.trim(name)} is unfinished, and has to be on one line"
    fail Mistake { line_number, message }
  }

  NameList {
    line_number,
    name: parse_name(name, line_number),
    others: parse_names(others else "", line_number),
  }
}

fn is_unfinished(line: Str) -> Bool {
  line.bytes is [.., ',' | ':' | '/']
    or (words.split(line).last() is some(word) and word.is_conjunction())
}

fn parse_names(text: Str, line_number: Int) -> List<Text> {
  var names = List<Text>()
  for name in text.split(',') {
    if not name.is_blank() { names.push(parse_name(name, line_number)) }
  }

  names
}

fn parse_name(text: Str, line_number: Int) -> Text {
  if words.key(text).is_empty() { fail Mistake { line_number, message: "a name is missing" } }
  if text.find_in(reserved) is some(at) {
    fail Mistake { line_number, message: "a name can't contain '{Char(text[at])}'" }
  }

  unicode.trim(text)
}
