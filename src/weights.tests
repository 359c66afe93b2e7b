fn shown(line: Str) -> Text? {
  (nanograms, rest) = try read(line)
  "{nanograms} {rest}"
}

fn nat(number: u64) -> Nat { Nat.from_u64(number) }

expect shown("1.5 kg red onions") == "1500000000000 red onions"
expect shown("20G\tsalt") == "20000000000 salt"
expect shown("0.5 mg saffron") == "500000 saffron"

test "anything but a positive weight in a known unit is refused" {
  line =
    each("salt", "2 eggs", "0 g salt", "-1 g salt", "1,5 g salt", "5 ml oil", "1.0000001 g salt")
  expect read(line) is none
}

expect read("99999999999999999999 kg salt") is none

expect grams(nat(300_000_000_000), nat(1), nat(3)) == "100 g"
expect grams(nat(2_000_000_000), nat(1), nat(3)) == "0.667 g"
expect grams(nat(1_000), nat(1), nat(3)) == "<0.001 g"
expect percent(nat(1), nat(8), 0) == "13"
expect percent(nat(1), nat(800), 2) == "0.13"
