// Finds the best reserves to invite together, by weighing each group of them that could be the
// best.
//
// It has three orders: the roster's, that of groups, and that of the reserves in a pool. Each has a
// function that the search calls, which is proved equal to the one whose name ends in `_spec`.
import big { Integer }
import ./chance { Chance }
import ./definition {
  covered_cases, gains_in_proportion, is_lone_reserve, more_never_hurts, skills_only_hinder,
  worth_of,
}
import ./lookout { Lookout, OutOfReach, falls_short }
import ./team { Team, ignores_skills, is_reserve }
import ./work { work_to_screen }

part proofs/groups, proofs/pools

// Some reserves' positions, in the roster's order, and the weight of the covered turnouts if
// they're all invited.
pub data Group { reserves: List<Int>, covered: Integer }

// Any list of people's positions.
pub spec data Choice { of: List<Int> }

// They're all reserves, and are in the roster's order, so nobody is there twice.
pub spec fn is_group(team: Team, members: [Int]) -> Bool {
  (every member in members { is_reserve(team, member) }) and every later, member in members {
    every earlier in 0..later { is_listed_before_spec(team, members[earlier], member) }
  }
}

spec fn is_listed_before_spec(team: Team, a: Int, b: Int) -> Bool {
  team.people.get(a) is some(first)
    and team.people.get(b) is some(second)
    and (first.line < second.line or (first.line == second.line and a < b))
}

// The higher chance wins, then the smaller group, and then the roster's order.
pub spec fn is_better_group_spec(team: Team, a: [Int], b: [Int]) -> Bool {
  covered_cases(team, a) > covered_cases(team, b)
    or (covered_cases(team, a) == covered_cases(team, b)
      and (a.size < b.size or (a.size == b.size and wins_tie(team, a, b))))
}

// At the first place where they differ, `a` has the person who is listed earlier.
spec fn wins_tie(team: Team, a: [Int], b: [Int]) -> Bool {
  decreases a.size

  if a.is_empty() or b.is_empty() { return false }
  if a[0] == b[0] {
    wins_tie(team, a[1..], b[1..])
  } else {
    is_listed_before_spec(team, a[0], b[0])
  }
}

// The group has the chance that inviting it really gives.
pub spec fn is_exact(team: Team, group: Group) -> Bool {
  is_group(team, group.reserves) and group.covered.value() == covered_cases(team, group.reserves)
}

// No group of up to this size beats these members.
pub spec fn is_unbeaten(team: Team, members: [Int], size: Int) -> Bool {
  every other: Choice {
    if is_group(team, other.of) and other.of.size <= size {
      not is_better_group_spec(team, other.of, members)
    }
  }
}

// Returns the best group of this size, or none if it's no better than the best smaller one. It
// fails if the lookout finds that the target is out of reach.
pub fn best_of_size(team: Team, size: Int, best_smaller: Group, edit lookout: Lookout) -> Group? {
  proved require is_exact(team, best_smaller)
    and best_smaller.reserves.size < size <= team.people.size
  proved require is_unbeaten(team, best_smaller.reserves, size - 1) and lookout.is_for(team)
  claim if succeeds and result is none { is_unbeaten(team, best_smaller.reserves, size) }
  claim if succeeds and result is some(group) {
    is_exact(team, group)
      and group.reserves.size == size
      and is_unbeaten(team, group.reserves, size)
  }

  claim lookout.is_for(team) and lookout.target == old lookout.target
  claim if fails OutOfReach { with_everyone } { falls_short(with_everyone, team, lookout.target) }
  claim never panics except ["deep recursion"]
  claim terminates

  var best = copy best_smaller
  try_groups(team, team.ignoring_skills(), [], size, edit best, edit lookout)
  prove every other: Choice {
    if is_group(team, other.of) and other.of.size <= size {
      not is_better_group_spec(team, other.of, best.reserves)
    }
  } by {
    passing_over_never_wins(team, other, best.reserves, size)
  }

  if best.reserves.size == size { best } else { none }
}

// Weighs each group of this size that begins with `chosen`, and keeps any that beats the best.
fn try_groups(
  team: Team,
  easier: Team,
  chosen: [Int],
  size: Int,
  edit best: Group,
  edit lookout: Lookout,
) {
  proved require ignores_skills(team, easier) and lookout.is_for(team)
  proved require is_group(team, chosen) and chosen.size <= size <= team.people.size
  proved require is_exact(team, best) and is_unbeaten(team, best.reserves, size - 1)
  claim is_exact(team, best) and is_no_worse(team, best.reserves, old best.reserves)
  claim best.reserves == old best.reserves or best.reserves.size == size
  claim every other: Choice {
    if succeeds and completes(team, chosen, size, other.of) {
      not is_better_group_spec(team, other.of, best.reserves)
    }
  }

  claim lookout.is_for(team) and lookout.target == old lookout.target
  claim if fails OutOfReach { with_everyone } { falls_short(with_everyone, team, lookout.target) }
  claim never panics except ["deep recursion"]
  claim terminates
  decreases size - chosen.size

  lookout.allow(team, work_to_screen(team, chosen.size))
  if passes_someone_over(team, chosen, size) { return }

  if chosen.size == size {
    if strands_someone(team, chosen) {
      proof stranding_never_wins(team, chosen, best.reserves)
      return
    }

    // Most groups lose to the best even if anyone could fill any place, which is far quicker to
    // weigh.
    proof skills_only_hinder(team, easier, chosen)
    if lookout.weigh(team, easier, chosen).compare(best.covered) < 0 { return }

    group = Group { reserves: chosen, covered: lookout.weigh(team, team, chosen) }
    if is_better_group(team, group, best) {
      proof winner_is_no_worse(team, chosen, best.reserves)
      best = group
    }

    return
  }

  for next, person in team.people {
    invariant every other: Choice {
      if completes(team, chosen, size, other.of) and other.of[chosen.size] < next {
        not is_better_group_spec(team, other.of, best.reserves)
      }
    }

    if person.is_reserve and chosen.all(member => is_listed_before(team, member, next)) {
      try_groups(team, easier, chosen + [next], size, edit best, edit lookout)
    }
  }
}

// A reserve whose ride isn't invited can't come, so the group is no better than it is without them.
fn strands_someone(team: Team, group: [Int]) -> Bool {
  proved require is_group(team, group)
  claim result == any member in group { is_stranded(team, group, member) }

  group.any(
    member => team.people[member].ride is some(ride)
      and team.people[ride].is_reserve
      and not group.has(ride)
  )
}

// Whether it's too late to choose someone who is ahead of one of the chosen in their pool.
fn passes_someone_over(team: Team, chosen: [Int], size: Int) -> Bool {
  proved require is_group(team, chosen)
  claim if result {
    every other: Choice { not completes(team, chosen, size, other.of) }
  }

  last = chosen.last() else return false
  any other in 0..team.people.size {
    (chosen.size == size or is_listed_before(team, other, last))
      and not chosen.has(other)
      and chosen.any(member => is_ahead_in_pool(team, other, member))
  }
}

// Reserves who have the same skills and travel alone are a pool. Of two of them, the likelier is
// the better one to invite, whoever else is. If they're as likely, the one who is listed first
// wins.
fn is_ahead_in_pool(team: Team, a: Int, b: Int) -> Bool {
  claim result == is_ahead_in_pool_spec(team, a, b)

  first = team.people[a]
  second = team.people[b]
  if not first.is_reserve or not second.is_reserve or first.skills != second.skills { return false }

  lead = first.attendance.lead_over(second.attendance)
  (lead > 0 or (lead == 0 and is_listed_before(team, a, b)))
    and first.ride is none
    and second.ride is none
    and team.people.all(person => person.ride != a and person.ride != b)
}

pub fn is_better_group(team: Team, a: Group, b: Group) -> Bool {
  proved require is_exact(team, a) and is_exact(team, b)
  claim result == is_better_group_spec(team, a.reserves, b.reserves)
  claim never panics
  claim terminates

  order = a.covered.compare(b.covered)
  if order != 0 { return order > 0 }
  if a.reserves.size != b.reserves.size { return a.reserves.size < b.reserves.size }

  for at, member in a.reserves {
    invariant wins_tie(team, a.reserves, b.reserves)
      == wins_tie(team, a.reserves[at..], b.reserves[at..])

    if member != b.reserves[at] { return is_listed_before(team, member, b.reserves[at]) }
  }

  false
}

// A team that was read has one person to a line, but its type doesn't say so.
fn is_listed_before(team: Team, a: Int, b: Int) -> Bool {
  claim result == is_listed_before_spec(team, a, b)

  (team.people[a].line, a) < (team.people[b].line, b)
}
