// Why the best group never has a reserve in place of one who is ahead of them in their pool.
part of groups

spec fn is_ahead_in_pool_spec(team: Team, a: Int, b: Int) -> Bool {
  if not is_lone_reserve(team, a) or not is_lone_reserve(team, b) { return false }
  lead = team.people[a].attendance.lead_over(team.people[b].attendance)
  team.people[a].skills == team.people[b].skills
    and (lead > 0 or (lead == 0 and is_listed_before_spec(team, a, b)))
}

spec fn is_passed_over(team: Team, group: [Int], other: Int) -> Bool {
  not group.has(other) and any member in group { is_ahead_in_pool_spec(team, other, member) }
}

spec fn passes_over_nobody(team: Team, group: [Int]) -> Bool {
  every other in 0..team.people.size { not is_passed_over(team, group, other) }
}

// For each member, how many are ahead of them. Swapping one for a higher one always lowers it.
spec fn total_rank(team: Team, group: [Int]) -> Int {
  group.sum(member => rank_among(team, member, team.people.size))
}

spec fn rank_among(team: Team, member: Int, count: Int) -> Int {
  claim result >= 0

  if count <= 0 { return 0 }
  rank_among(team, member, count - 1) + Int(is_ahead_in_pool_spec(team, count - 1, member))
}

// A group that beats `best` can be mended, one swap at a time, until it passes over nobody.
proof fn passing_over_never_wins(team: Team, group: Choice, best: [Int], size: Int) {
  require is_group(team, group.of), group.of.size <= size, is_unbeaten(team, best, size - 1)
  require every other: Choice {
    if completes(team, [], size, other.of) { not is_better_group_spec(team, other.of, best) }
  }

  claim not is_better_group_spec(team, group.of, best)
  decreases total_rank(team, group.of)

  everyone = range_list(0, team.people.size)
  if everyone.first_where(each => is_passed_over(team, group.of, each)) is some(better)
      and group.of.find_where(member => is_ahead_in_pool_spec(team, better, member)) is some(at) {
    rest = Choice { of: group.of.without(at) }
    swapped = Choice { of: with_member(team, rest.of, better) }
    swap_or_drop_wins(team, group.of, at, better)
    swap_lowers_rank(team, group.of, at, better)
    passing_over_never_wins(team, swapped, best, size)
    ties_are_ordered(team, swapped.of, group.of, best)
  }
}

// Either the member adds nothing, or the one who is ahead of them would do better.
proof fn swap_or_drop_wins(team: Team, group: [Int], at: Int, better: Int) {
  require is_group(team, group), 0 <= at < group.size
  require is_ahead_in_pool_spec(team, better, group[at]), not group.has(better)

  spec rest = group.without(at)
  spec swapped = with_member(team, rest, better)
  claim is_better_group_spec(team, rest, group) or is_better_group_spec(team, swapped, group)

  gains_in_proportion(team, rest, group[at], group)
  gains_in_proportion(team, rest, better, swapped)
  likelier_gains_more(
    team.people[better].attendance,
    team.people[group[at]].attendance,
    worth_of(team, rest, team.people[better].skills),
    covered_cases(team, swapped) - covered_cases(team, rest),
    covered_cases(team, group) - covered_cases(team, rest),
  )
  if is_listed_before_spec(team, better, group[at]) {
    first_difference_wins(team, swapped, group, better)
  }
}

proof fn likelier_gains_more(a: Chance, b: Chance, worth: Int, gain_a: Int, gain_b: Int) {
  require gain_a * a.whole == worth * a.part, gain_b * b.whole == worth * b.part
  claim if gain_b > 0 and a.lead_over(b) > 0 { gain_a > gain_b }
  claim if a.lead_over(b) == 0 { gain_a == gain_b }
}

proof fn first_difference_wins(team: Team, a: [Int], b: [Int], extra: Int) {
  require is_group(team, a), is_group(team, b), a.size == b.size, a.has(extra), not b.has(extra)
  require every member in b { a.has(member) or is_listed_before_spec(team, extra, member) }
  claim wins_tie(team, a, b)
  decreases a.size

  if a[0] == b[0] { first_difference_wins(team, a[1..], b[1..], extra) }
}

proof fn swap_lowers_rank(team: Team, group: [Int], at: Int, better: Int) {
  require is_group(team, group), 0 <= at < group.size
  require is_ahead_in_pool_spec(team, better, group[at]), not group.has(better)
  claim 0
    <= total_rank(team, with_member(team, group.without(at), better))
    < total_rank(team, group)

  fewer_are_ahead_of_the_higher(team, better, group[at], team.people.size)
  member_adds_their_rank(team, group.without(at), better)
}

proof fn member_adds_their_rank(team: Team, group: [Int], member: Int) {
  require is_group(team, group), is_reserve(team, member), not group.has(member)
  claim total_rank(team, with_member(team, group, member))
    == total_rank(team, group) + rank_among(team, member, team.people.size)
  decreases group.size

  if group.size > 0 {
    member_adds_their_rank(team, group[..group.size - 1], member)
  }
}

proof fn fewer_are_ahead_of_the_higher(team: Team, higher: Int, lower: Int, count: Int) {
  require is_ahead_in_pool_spec(team, higher, lower)
  claim rank_among(team, higher, count) + Int(higher < count) <= rank_among(team, lower, count)
  decreases count

  if count > 0 {
    fewer_are_ahead_of_the_higher(team, higher, lower, count - 1)
  }
}
