// Reads and writes the value of `q`. Floats are never involved, so nothing is rounded.

pub const full = 1000

pub type Weight = Int where 0 <= it <= full

// Reads a decimal from 0 to 1, or returns none if it isn't a whole number of thousandths. Rounding
// would turn 0.0001 into a refusal. RFC 9110 allows neither ".2" nor "0.5000", but clients send
// them, and each has just one meaning.
pub fn parse(text: [u8]) -> Weight? {
  claim match result {
    some(weight) => spells(text, weight)
    none => every weight in 0..=1000 { not spells(text, weight) }
  }

  (whole, after_point) = text.cut('.')
  fraction = after_point else ""
  if whole.is_empty() and fraction.is_empty() { return none }

  ones = if whole.is_empty() { 0 } else { try whole.parse_digits(10) }
  if ones > 1 { return none }

  prove every n in 0..=1000 {
    if is_exactly(fraction, n) { has_three_places(fraction) }
  } by {
    exact_has_three_places(fraction, n)
  }

  var thousandths = ones * full, place_value = 100
  for at, byte in fraction {
    invariant is_digits(fraction[..at])
    invariant place_value
      == if at == 0 { 100 } else if at == 1 { 10 } else if at == 2 { 1 } else { 0 }
    invariant is_exactly(fraction[..at], thousandths - ones * 1000)

    digit = try byte.to_digit(10)
    if place_value == 0 and digit != 0 { return none }
    thousandths += Int(digit) * place_value
    place_value /= 10
  }

  Weight.of(thousandths)
}

// Writes the shortest decimal that RFC 9110 allows, such as "0.5" or "1".
pub fn format(weight: Weight) -> Text {
  "{weight / full}.{(weight % full).zero_pad(3)}".without_trailing_zeros()
}

// The one weight that `text` spells, if there is one.
pub spec fn spelled_by(text: [u8]) -> Int? {
  claim if result is some(weight) { 0 <= weight <= 1000 }
  claim every weight in 0..=1000 { spells(text, weight) == (result == weight) }

  range_list(0, 1001).find_where(weight => spells(text, weight))
}

// Whether `text` is a decimal number whose value is exactly this many thousandths.
pub spec fn spells(text: [u8], thousandths: Int) -> Bool {
  (whole, after_point) = text.cut('.')
  fraction = after_point else []
  whole.size + fraction.size > 0
    and is_digits(whole)
    and is_digits(fraction)
    and is_exactly(fraction, thousandths - value_of_digits(whole, 10) * 1000)
}

// Whether digits / 10^places equals thousandths / 1000. Nothing is divided, so nothing is rounded.
pub spec fn is_exactly(fraction: [u8], thousandths: Int) -> Bool {
  value_of_digits(fraction, 10) * 1000 == thousandths * Int(10).power(fraction.size)
}

pub spec fn is_digits(text: [u8]) -> Bool {
  every byte in text { '0' <= byte <= '9' }
}

spec fn has_three_places(fraction: [u8]) -> Bool {
  if is_digits(fraction) {
    every at in 3..fraction.size { fraction[at] == '0' }
  }
}

proof fn exact_has_three_places(fraction: [u8], thousandths: Int) {
  claim if is_exactly(fraction, thousandths) { has_three_places(fraction) }

  if fraction.size > 3 {
    exact_has_three_places(fraction[..fraction.size - 1], thousandths)
  }
}
