// Reads and prints weights. Only the printing rounds.
import big { Nat }

type Quantity = Decimal(6)

// A millionth of a unit weighs this many nanograms.
table Unit | scale: u64 {
  mg       | 1
  g        | 1_000
  kg       | 1_000_000
}

// The two ways that a label writes a share.
pub table Form | unit: Str {
  percent      | "%"
  grams        | " g per 100 g"
}

// Reads the weight at the start of a line such as "1.5 kg onions", and returns it in nanograms with
// the rest of the line. Returns none unless it's above zero.
pub fn read(line: Str) -> (Nat, Str)? {
  number_end = line.skip(0, ascii_set("0123456789."))
  quantity = try Quantity.read(line[..number_end])
  if quantity.units <= 0 { return none }

  rest = line[number_end..].trim_start()
  unit_end = rest.find_in(ascii_set(" \t")) else rest.size
  unit = try Unit.from_name(rest[..unit_end].lower_ascii())
  (Nat.from_u64(u64(quantity.units)).mul(Nat.from_u64(unit.scale)), rest[unit_end..].trim())
}

// Prints the share `part / whole` of a batch, in grams to the nearest milligram.
pub fn grams(batch_nanograms: Nat, part: Nat, whole: Nat) -> Text {
  number = decimal(batch_nanograms.mul(part), whole.mul(Nat.from_u64(1_000_000_000)), 3)
  if number == "0.000" { "<0.001 g" } else { "{number.without_trailing_zeros()} g" }
}

// Prints `part / whole` as a percentage with no "%" after it.
pub fn percent(part: Nat, whole: Nat, places: Size) -> Text {
  decimal(part.mul(Nat.from_u64(100)), whole, places)
}

// A share of 100 or more can't have "%", unless it's exactly 100 and is all of its list.
pub fn Form.allows(self, part: Nat, whole: Nat, list_size: Size) -> Bool {
  self is :grams or part.compare(whole) < 0 or (part == whole and list_size == 1)
}

// Prints `part / whole` as a percentage, with as many places as `example` and the same decimal
// mark. It has more if it would otherwise read as none, or wrongly as 100%.
pub fn percent_like(example: Str, form: Form, part: Nat, whole: Nat) -> Text {
  needed = places_needed(form, part, whole)
  point = example.find_in(ascii_set(".,")) else return percent(part, whole, needed)
  percent(part, whole, max(example.size - point - 1, needed))
    .replace(".", example[point..point + 1])
}

// Returns the fewest places at which a share isn't rounded to 0, or up to 100%.
fn places_needed(form: Form, part: Nat, whole: Nat) -> Size {
  require not part.is_zero()

  rest = whole.checked_sub(part) else return 0
  if rest.is_zero() { return 0 }

  // Divided by `whole`, these are its distances from 0 and from 100, in halves of its last place.
  // Exactly one half is rounded up, which is away from 0 but toward 100.
  var from_none = part.mul(Nat.from_u64(200)), from_all = rest.mul(Nat.from_u64(200)), places = 0
  while from_none.compare(whole) < 0 or (form is :percent and from_all.compare(whole) <= 0) {
    (from_none, from_all) = (from_none.mul(Nat.from_u64(10)), from_all.mul(Nat.from_u64(10)))
    places += 1
  }

  places
}

// Halves are rounded up.
fn decimal(numerator: Nat, denominator: Nat, places: Size) -> Text {
  scaled = numerator.mul(Nat.from_u64(10).pow(places))
  rounded = scaled.shl(1).add(denominator).div_rem(denominator.shl(1))
    else panic("a whole weighs something")
  digits = rounded.quotient.decimal().pad_start(places + 1, '0')
  point = digits.size - places
  if places == 0 { digits } else { "{digits[..point]}.{digits[point..]}" }
}
