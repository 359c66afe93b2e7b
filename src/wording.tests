// The model's statements, which are trees, and how they're written out. Wherever their words name
// an allergen, it's between ‹ and ›.
import unicode

pub data Draft { heading: Text, list: Written, ending: Text }

pub data Written {
  entries: List<Entry> = [],
  separator: Text = ", ",
  last_separator: Text = ", ",
  brackets: Text = "()",
}

pub data Entry {
  // This is none if the name isn't in the recipe file.
  food: Int?,
  name: Text,
  // The describing words in that name, in one order.
  description: Text = "",
  // Whether it's been given a capital for coming first.
  has_opening_capital: Bool = false,
  percent: Percent? = none,
  // An ingredient's brackets, with its allergens.
  notes: Text = "",
  parts: Written = Written {},
}

// The last two are in grams per 100 g.
pub type Place = before_name | after_name | in_brackets | at_end | grams_after_name | grams_at_end

// `units` counts the last decimal place.
pub data Percent { place: Place, decimals: Int, point: Text, units: Int = 0 }

// Returns the right percentage, in the same style if that's allowed. It has more places if it would
// read as none, or wrongly as 100%.
pub fn Percent.of(self, share: Int, whole: Int, list_size: Int) -> Percent {
  is_grams = @place is :grams_after_name | :grams_at_end
  is_all = share == whole and list_size == 1
  if share >= whole and not is_all and not is_grams {
    return Percent { ..self, place: :grams_after_name }.of(share, whole, list_size)
  }

  scaled = i128(share) * 10.pow(@decimals + 2)
  is_rounded_up = scaled % whole * 2 >= whole
  units = Int(scaled / whole) + if is_rounded_up { 1 } else { 0 }
  if units > 0 and (units < 10.pow(@decimals + 2) or is_all or is_grams) {
    return Percent { ..self, units }
  }

  // A whole number doesn't show which decimal mark she likes.
  point: Text = if @decimals == 0 { "." } else { @point }
  Percent { ..self, decimals: @decimals + 1, point }.of(share, whole, list_size)
}

fn Percent.number(self) -> Text {
  if @decimals == 0 { return "{@units}" }
  one = 10.pow(@decimals)
  "{@units / one}{@point}{(@units % one).zero_pad(@decimals)}"
}

pub fn Draft.text(self) -> Text { unmarked(@marked()) }

pub fn Draft.marked(self) -> Text { @heading + @list.marked() + @ending }

pub fn unmarked(text: Str) -> Text { text.replace("‹", "").replace("›", "") }

// Returns the entries at every depth.
pub fn Written.all_entries(self) -> List<Entry> {
  @entries + @entries.flat_map(entry => entry.parts.all_entries())
}

pub fn Written.marked(self) -> Text {
  var text = ""
  for at, entry in @entries {
    if at > 0 {
      text.add(if at == @entries.size - 1 { @last_separator } else { @separator })
    }

    text.add(entry.marked())
  }

  text
}

pub fn Entry.marked(self) -> Text {
  var brackets = copy @notes
  if not @parts.entries.is_empty() {
    brackets.add(" {@parts.brackets[..1]}{@parts.marked()}{@parts.brackets[1..]}")
  }

  text = match @percent {
    none => @name + brackets
    some(percent) => match percent.place {
      :before_name => "{percent.number()}% {@name}{brackets}"
      :after_name => "{@name} {percent.number()}%{brackets}"
      :in_brackets => "{@name} ({percent.number()} %){brackets}"
      :at_end => "{@name}{brackets} {percent.number()}%"
      :grams_after_name => "{@name} ({percent.number()} g per 100 g){brackets}"
      :grams_at_end => "{@name}{brackets} [{percent.number()}g per 100g]"
    }
  }

  if not @has_opening_capital { return text }
  var chars = text.char_list()
  at = if chars[0] == '‹' { 1 } else { 0 }
  chars[at] = unicode.upper_char(chars[at])
  chars.map(char => "{char}").join("")
}
