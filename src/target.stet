// The chance of opening that the coordinator needs.
import big { Integer }
import ./names
import ./roster_line

pub data Target { part: Int, whole: Int } where 0 <= part <= whole and whole > 0

pub Target is Shown {
  fn text(self) -> Text { "{@part}/{@whole}" }
}

// It's written like a chance in the roster.
pub Target is FromText {
  misfit = "must be a chance from 0% to 100%, such as 90%, 87.5% or 2/3"

  fn read(text: Str) -> Target? {
    chance = roster_line.parse_attendance(names.single_spaced(text)) catch _ { return none }
    Target { part: chance.comes, whole: chance.out_of }
  }
}

pub spec fn Target.is_at_most(self, part: Int, whole: Int) -> Bool {
  @part * whole <= part * @whole
}

// Whether the chance `covered / total` is at least the target.
pub fn Target.is_reached(self, covered: Integer, total: Integer) -> Bool {
  claim result == @is_at_most(covered.value(), total.value())

  covered.mul_int(@whole).compare(total.mul_int(@part)) >= 0
}
