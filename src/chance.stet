// Writes the chance `part / whole` for people to read.
import big { Integer }

// Rounds to two places, but never to 0% or 100% unless the chance is exactly that. Halves round to
// even, so that a chance and its opposite still add up to 100%.
pub fn percentage(part: Integer, whole: Integer) -> Text {
  rounded = part.mul_int(10_000).div_rounded(whole, :half_even) else panic("the whole is zero")
  hundredths = rounded.to_int() else panic("the part is larger than the whole")
  if hundredths == 0 and not part.is_zero() { return "<0.01%" }
  if hundredths == 10_000 and part != whole { return ">99.99%" }
  "{hundredths / 100}.{(hundredths % 100).zero_pad(2)}%"
}

// The exact chance, in its lowest terms.
pub fn fraction(part: Integer, whole: Integer) -> Text {
  if part.is_zero() { return "0" }
  if part == whole { return "1" }
  common = part.magnitude.gcd(whole.magnitude).to_integer()
  "{divided(part, common)}/{divided(whole, common)}"
}

fn divided(number: Integer, factor: Integer) -> Integer {
  division = number.div_rem_floor(factor) else panic("the factor is zero")
  division.quotient
}
