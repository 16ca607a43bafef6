import ./model
import ./samples { team_of_members }

// The positions whose bits are set.
fn members_of(set: Int) -> List<Int> {
  List.filled_by(8, at => at).filter(at => ((set >> at) & 1) == 1)
}

test "a target at or just above any group's chance takes the model's fewest reserves" (
  wanted: [Bool; 4],
  drawn: List<model.Member>,
) {
  needs = wanted.map(is_wanted => Int(is_wanted))
  members = drawn.first_items(5)
  team = team_of_members(needs, members)
  whole = 4.pow(members.size)
  chances = List
    .filled_by(1 << members.size, set => members_of(set))
    .filter(group => group.all(at => members[at].is_reserve))
    .map(group => (copy group, model.odds(needs, members, group).covered))
    .sorted_by(each => (each.0.size, -each.1, each.0[..]))

  for (_, chance) in chances {
    for part in chance..=min(chance + 1, whole) {
      fewest = chances.first_where(each => each.1 >= part)
      match Plan.of(team, Forecast.of(team, []), Chance { part, whole }) {
        :already_met => expect fewest is some((group, _)) and group.is_empty()
        :invite(steps) => {
          suggested = steps[steps.size - 1]
          expect fewest is some((group, covered))
            and suggested.reserves == group
            and suggested.covered.to_int() == covered
        }
        :out_of_reach(with_everyone) => {
          expect fewest is none
          expect with_everyone.covered.to_int() == chances.map(each => each.1).max()
        }
      }
    }
  }
}
