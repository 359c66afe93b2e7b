// Reads and prints weights. Only the printing rounds.
import big { Nat }

type Quantity = Decimal(6)

// A millionth of a unit weighs this many nanograms.
table Unit | scale: u64 {
  mg       | 1
  g        | 1_000
  kg       | 1_000_000
}

// Reads the weight at the start of a line such as "1.5 kg onions", and returns it in nanograms with
// the rest of the line. Returns none unless it's above zero.
pub fn read(line: Str) -> (Nat, Str)? {
  number_end = line.skip(0, ascii_set("0123456789."))
  quantity = try Quantity.read(line[..number_end])
  if quantity.units <= 0 { return none }

  rest = line[number_end..].trim_start()
  unit_end = rest.find_in(ascii_set(" \t")) else rest.size
  unit = try Unit.from_name(rest[..unit_end].lower_ascii())
  (Nat.from_u64(u64(quantity.units)).mul(Nat.from_u64(unit.scale)), rest[unit_end..].trim())
}

// Prints the share `part / whole` of a batch, in grams to the nearest milligram.
pub fn grams(batch_nanograms: Nat, part: Nat, whole: Nat) -> Text {
  number = decimal(batch_nanograms.mul(part), whole.mul(Nat.from_u64(1_000_000_000)), 3)
  if number == "0.000" { "<0.001 g" } else { "{number.without_trailing_zeros()} g" }
}

// Prints `part / whole` as a percentage with no sign after it.
pub fn percent(part: Nat, whole: Nat, places: Size) -> Text {
  decimal(part.mul(Nat.from_u64(100)), whole, places)
}

// Prints `part / whole` as a percentage, with as many places as `example` and the same decimal
// mark.
pub fn percent_like(example: Str, part: Nat, whole: Nat) -> Text {
  point = example.find_in(ascii_set(".,")) else return percent(part, whole, 0)
  percent(part, whole, example.size - point - 1).replace(".", example[point..point + 1])
}

// Halves are rounded up.
fn decimal(numerator: Nat, denominator: Nat, places: Size) -> Text {
  scaled = numerator.mul(Nat.from_u64(10).pow(places))
  rounded = scaled.shl(1).add(denominator).div_rem(denominator.shl(1))
    else panic("a whole weighs something")
  digits = rounded.quotient.decimal().pad_start(places + 1, '0')
  point = digits.size - places
  if places == 0 { digits } else { "{digits[..point]}.{digits[point..]}" }
}
