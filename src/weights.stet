// Reads and writes the value of `q`. Floats are never involved, so nothing is rounded.

pub const full = 1000

pub type Weight = Int where 0 <= it <= full

// Reads a decimal from 0 to 1, or returns none if it isn't a whole number of thousandths. Rounding
// would turn 0.0001 into a refusal. RFC 9110 allows neither ".2" nor "0.5000", but clients send
// them, and each has just one meaning.
pub fn parse(text: [u8]) -> Weight? {
  (whole, after_point) = text.cut('.')
  fraction = after_point else ""
  if whole.is_empty() and fraction.is_empty() { return none }

  ones = if whole.is_empty() { 0 } else { try whole.parse_digits(10) }
  if ones > 1 { return none }

  var thousandths = ones * full, place_value = 100
  for byte in fraction {
    digit = try byte.to_digit(10)
    if place_value == 0 and digit != 0 { return none }
    thousandths += Int(digit) * place_value
    place_value /= 10
  }

  Weight.of(thousandths)
}

// Writes the shortest decimal that RFC 9110 allows, such as "0.5" or "1".
pub fn format(weight: Weight) -> Text {
  "{weight / full}.{(weight % full).zero_pad(3)}".without_trailing_zeros()
}
