// Bounds the chance of opening, by following only the likeliest turnouts. A few hundred often have
// nearly all of the weight, where an exact answer would take millions.
import big { Integer }
import ./draft { Draft }
import ./team { Team }
import ./work { Work }

// The weight of the covered turnouts is from `low` to `high`.
pub data Bounds {
  low: Integer,
  high: Integer,
  work: Work,  // that they took, which is the least that finishing the draft would take
}

// Goes on from a draft. The turnouts that there's no room for count as covered in `high` alone.
pub fn Bounds.of(draft: Draft, team: Team, invited: [Int], max_width: Size) -> Bounds {
  proved require draft.is_for(team, invited)
  claim never panics except ["deep recursion"]
  claim terminates

  var (rough, unfollowed) = draft.narrowed(max_width)
  var work = 0.0
  while rough.at < team.people.size {
    decreases team.people.size - rough.at

    if rough.width() > max_width {
      (narrower, left_out) = rough.narrowed(max_width)
      (rough, unfollowed) = (narrower, unfollowed.add(left_out))
    }

    work += rough.work_to_advance(team, invited)
    unfollowed = unfollowed.mul_int(team.people[rough.at].attendance.whole)
    rough.advance(team, invited)
  }

  low = rough.covered(team, invited)
  Bounds { low, high: low.add(unfollowed), work }
}
