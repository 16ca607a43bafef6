// Finds the best reserves to invite together, by weighing each group of them.
import big { Integer }
import ./forecast { covered_weight }
import ./team { Team }

// Some reserves' positions, in the roster's order, and the weight of the covered turnouts if
// they're all invited.
pub data Group { reserves: List<Int>, covered: Integer }

// Returns the best group of this size, or none if it's no better than the best smaller one.
pub fn best_of_size(team: Team, size: Int, best_smaller: Group) -> Group? {
  var best = copy best_smaller
  try_groups(team, [], size, edit best)
  if best.reserves.size == size { best } else { none }
}

// Weighs each group of this size that begins with `chosen`, and keeps any that outdoes the best.
fn try_groups(team: Team, chosen: [Int], size: Int, edit best: Group) {
  if chosen.size == size {
    if strands_someone(team, chosen) { return }
    group = Group { reserves: chosen, covered: covered_weight(team, chosen) }
    if outdoes(team, group, best) { best = group }
    return
  }

  for next, person in team.people {
    if person.is_reserve and chosen.all(member => is_listed_before(team, member, next)) {
      try_groups(team, chosen + [next], size, edit best)
    }
  }
}

// A reserve whose ride isn't invited can't come, so the group is no better than it is without them.
fn strands_someone(team: Team, group: [Int]) -> Bool {
  group.any(
    member => team.people[member].ride is some(ride)
      and team.people[ride].is_reserve
      and not group.has(ride)
  )
}

fn outdoes(team: Team, a: Group, b: Group) -> Bool {
  order = a.covered.compare(b.covered)
  if order != 0 { return order > 0 }
  if a.reserves.size != b.reserves.size { return a.reserves.size < b.reserves.size }

  for at, member in a.reserves {
    if member != b.reserves[at] { return is_listed_before(team, member, b.reserves[at]) }
  }

  false
}

// A team that was read has one person to a line, but its type doesn't say so.
fn is_listed_before(team: Team, a: Int, b: Int) -> Bool {
  (team.people[a].line, a) < (team.people[b].line, b)
}
