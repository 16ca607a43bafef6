// Why the search misses no group that could be the best.
part of groups

spec fn is_no_worse(team: Team, now: [Int], before: [Int]) -> Bool {
  every other: Choice {
    if is_better_group_spec(team, other.of, now) { is_better_group_spec(team, other.of, before) }
  }
}

// It's a group of this size that begins with `chosen`, and has the highest ranked of each pool.
spec fn completes(team: Team, chosen: [Int], size: Int, members: [Int]) -> Bool {
  is_group(team, members)
    and members.size == size
    and chosen.is_prefix_of(members)
    and passes_over_nobody(team, members)
}

spec fn is_stranded(team: Team, group: [Int], member: Int) -> Bool {
  team.people.get(member) is some(person)
    and person.ride is some(ride)
    and is_reserve(team, ride)
    and not group.has(ride)
}

proof fn ties_are_ordered(team: Team, a: [Int], b: [Int], c: [Int]) {
  claim if wins_tie(team, a, b) and wins_tie(team, b, c) { wins_tie(team, a, c) }
  decreases a.size

  if a.size > 0 and b.size > 0 and c.size > 0 { ties_are_ordered(team, a[1..], b[1..], c[1..]) }
}

proof fn never_wins_tie_with_itself(team: Team, members: [Int]) {
  claim not wins_tie(team, members, members)
  decreases members.size

  if members.size > 0 { never_wins_tie_with_itself(team, members[1..]) }
}

proof fn winner_is_no_worse(team: Team, winner: [Int], loser: [Int]) {
  require is_better_group_spec(team, winner, loser)
  claim is_no_worse(team, winner, loser) and not is_better_group_spec(team, winner, winner)

  never_wins_tie_with_itself(team, winner)
  prove every other: Choice {
    if is_better_group_spec(team, other.of, winner) { is_better_group_spec(team, other.of, loser) }
  } by {
    ties_are_ordered(team, other.of, winner, loser)
  }
}

proof fn stranding_never_wins(team: Team, group: [Int], best: [Int]) {
  require is_group(team, group), is_unbeaten(team, best, group.size - 1)
  require any member in group { is_stranded(team, group, member) }
  claim not is_better_group_spec(team, group, best)

  if group.find_where(member => is_stranded(team, group, member)) is some(at) {
    others = Choice { of: group.without(at) }
    more_never_hurts(team, group, others.of)
  }
}

// The same reserves, in the roster's order and without repeats.
spec fn as_group(team: Team, invited: [Int]) -> [Int] {
  claim is_group(team, result) and result.size <= invited.size
  claim every at in invited {
    if is_reserve(team, at) { result.has(at) }
  }

  last = invited.last() else return []
  others = as_group(team, invited[..invited.size - 1])
  if others.has(last) or not is_reserve(team, last) {
    others
  } else {
    with_member(team, others, last)
  }
}

spec fn with_member(team: Team, group: [Int], member: Int) -> [Int] {
  require is_group(team, group), is_reserve(team, member), not group.has(member)
  claim is_group(team, result) and result.size == group.size + 1 and result.has(member)
  claim every each in group { result.has(each) }
  claim every each in result { each == member or group.has(each) }

  last = group.last() else return [member]
  if is_listed_before_spec(team, last, member) { return group + [member] }
  with_member(team, group[..group.size - 1], member) + [last]
}

// A list in any order does no better than a group that's unbeaten at its size.
pub proof fn no_list_does_better(team: Team, best: [Int], size: Int) {
  require is_unbeaten(team, best, size)
  claim every other: Choice {
    if other.of.size <= size { covered_cases(team, other.of) <= covered_cases(team, best) }
  }

  prove every other: Choice {
    if other.of.size <= size { covered_cases(team, other.of) <= covered_cases(team, best) }
  } by {
    group = Choice { of: as_group(team, other.of) }
    more_never_hurts(team, other.of, group.of)
  }
}
