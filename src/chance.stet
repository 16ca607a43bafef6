// Reads, compares and writes exact chances.
import big { Integer }
import ./names
import ./roster_line

// The chance `part / whole`, as the coordinator gave it, for a person or for a target.
pub data Chance { part: Int, whole: Int } where 0 <= part <= whole and whole > 0

pub Chance is Shown {
  fn text(self) -> Text { "{@part}/{@whole}" }
}

// On the command line, it's written as it is in the roster.
pub Chance is FromText {
  misfit = "must be a chance from 0% to 100%, such as 90%, 87.5% or 2/3"

  fn read(text: Str) -> Chance? {
    roster_line.parse_chance(names.single_spaced(text)) catch _ { return none }
  }
}

// Is above zero if this is the higher chance, and zero if they're equal.
pub fn Chance.lead_over(self, other: Chance) -> i128 {
  i128(@part) * other.whole - i128(other.part) * @whole
}

pub spec fn Chance.is_at_most(self, part: Int, whole: Int) -> Bool {
  @part * whole <= part * @whole
}

// Whether the chance `covered / total` is at least this one.
pub fn Chance.is_reached(self, covered: Integer, total: Integer) -> Bool {
  claim result == @is_at_most(covered.value(), total.value())

  covered.mul_int(@whole).compare(total.mul_int(@part)) >= 0
}

// Rounds to two places, but never to 0% or 100% unless the chance is exactly that. Halves round to
// even, so that a chance and its opposite still add up to 100%.
pub fn percentage(part: Integer, whole: Integer) -> Text {
  rounded = part.mul_int(10_000).div_rounded(whole, :half_even) else panic("the whole is zero")
  hundredths = rounded.to_int() else panic("the part is larger than the whole")
  if hundredths == 0 and not part.is_zero() { return "<0.01%" }
  if hundredths == 10_000 and part != whole { return ">99.99%" }
  "{hundredths / 100}.{(hundredths % 100).zero_pad(2)}%"
}

// The exact chance, in its lowest terms.
pub fn fraction(part: Integer, whole: Integer) -> Text {
  if part.is_zero() { return "0" }
  if part == whole { return "1" }
  common = part.magnitude.gcd(whole.magnitude).to_integer()
  "{divided(part, common)}/{divided(whole, common)}"
}

fn divided(number: Integer, factor: Integer) -> Integer {
  division = number.div_rem_floor(factor) else panic("the factor is zero")
  division.quotient
}
