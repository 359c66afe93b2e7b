// Checks that the rules for plurals agree with each other, on words that end in every way.
import ./words

// Returns every text of up to `size` of these letters.
fn texts_of(letters: Str, size: Int) -> List<Text> {
  if size == 0 { return [""] }
  shorter = texts_of(letters, size - 1)
  [""] + letters.char_list().flat_map(letter => shorter.map(rest => "{letter}{rest}"))
}

fn some_root() -> Text {
  each("b", "lil", "lea", "loa", "hal", "peac", "octop", "chill")
}

const endings: List<Text> = texts_of("efhiosuvxyz", 3)

test "a word has the same outline as its key" {
  root = some_root()
  for word in endings.map(ending => root + ending) {
    expect words.outline(singular(word)) == words.outline(word)
  }
}

test "words with one key look alike, and words that look alike have one outline" {
  root = some_root()
  for word in texts_of("efosyz", 1).map(ending => root + ending) {
    for other in endings.map(ending => root + ending) {
      expect look_alike(word, other) or singular(word) != singular(other)
      expect words.outline(word) == words.outline(other) or not look_alike(word, other)
    }
  }
}

test "a plural begins with its key or its key's plural start, unless that's short and ends in y" {
  root = some_root()
  for plural in endings.map(ending => "{root}{ending}s") {
    key = singular(plural)
    expect plural.starts_with(key)
      or (plural_start(key) is some(start) and plural.starts_with(start))
      or (key.size <= 4 and key.ends_with("y"))
  }
}

expect look_alike("fry", "fries") and singular("fry") != singular("fries")
expect plural_start("soy") is none
