// Why a reserve who travels alone adds to the chance of opening in proportion to their own chance.
part of definition

// They're a reserve who neither takes nor gives a ride.
pub spec fn is_lone_reserve(team: Team, at: Int) -> Bool {
  is_reserve(team, at)
    and team.people[at].ride is none
    and every person in team.people { person.ride != at }
}

// In how many more cases the shift opens if someone with these skills is sure to be there too.
pub spec fn worth_of(team: Team, invited: [Int], skills: Skills) -> Int {
  needs = team.roles.map(role => role.need)
  cases_from(team.people, invited, :opens, 0, needs, [skills], []) - covered_cases(team, invited)
}

pub spec fn adds_only(team: Team, invited: [Int], extra: Int, more: [Int]) -> Bool {
  not invited.has(extra)
    and every at in 0..team.people.size { more.has(at) == (at == extra or invited.has(at)) }
}

pub proof fn gains_in_proportion(team: Team, invited: [Int], extra: Int, more: [Int]) {
  require is_lone_reserve(team, extra), adds_only(team, invited, extra, more)

  spec reserve = team.people[extra]
  claim (covered_cases(team, more) - covered_cases(team, invited)) * reserve.attendance.whole
    == worth_of(team, invited, reserve.skills) * reserve.attendance.part

  could_come_first(team, invited, extra, more, 0, [], [])
}

// The extra reserve's cases can be counted before everyone else's.
proof fn could_come_first(
  team: Team,
  invited: [Int],
  extra: Int,
  more: [Int],
  at: Int,
  crew: [Skills],
  absent: [Int],
) {
  require is_lone_reserve(team, extra), adds_only(team, invited, extra, more), 0 <= at <= extra

  spec needs = team.roles.map(role => role.need)
  spec chance = team.people[extra].attendance
  spec joined = [team.people[extra].skills] + crew
  claim chance.whole * cases_from(team.people, more, :opens, at, needs, crew, absent)
    == chance.part * cases_from(team.people, invited, :opens, at, needs, joined, absent)
      + (chance.whole - chance.part) * cases_from(
        team.people, invited, :opens, at, needs, crew, absent,
      )

  decreases extra - at

  (next, missed) = (crew + [team.people[at].skills], absent + [at])
  if at < extra {
    could_come_first(team, invited, extra, more, at + 1, next, absent)
    could_come_first(team, invited, extra, more, at + 1, crew, missed)
  } else {
    goes_on_alike(team, invited, extra, more, at + 1, joined, missed, next, absent)
    goes_on_alike(team, invited, extra, more, at + 1, crew, missed, crew, missed)
  }
}

// Nobody after the extra reserve depends on them, or on the order in which the crew came.
proof fn goes_on_alike(
  team: Team,
  invited: [Int],
  extra: Int,
  more: [Int],
  at: Int,
  crew: [Skills],
  absent: [Int],
  others: [Skills],
  other_absent: [Int],
) {
  require adds_only(team, invited, extra, more), 0 <= extra < at
  require is_permutation(crew, others), strand_the_same(team.people, at, absent, other_absent)

  spec needs = team.roles.map(role => role.need)
  claim cases_from(team.people, invited, :opens, at, needs, crew, absent)
    == cases_from(team.people, more, :opens, at, needs, others, other_absent)

  decreases team.people.size - at

  if team.people.get(at) is some(person) {
    (joined, others_joined) = (crew + [person.skills], others + [person.skills])
    (missed, other_missed) = (absent + [at], other_absent + [at])
    goes_on_alike(team, invited, extra, more, at + 1, joined, absent, others_joined, other_absent)
    goes_on_alike(team, invited, extra, more, at + 1, crew, missed, others, other_missed)
  } else if can_fill(needs, crew) {
    order_is_ignored(needs, crew, others)
  } else if can_fill(needs, others) {
    order_is_ignored(needs, others, crew)  // So either both crews fill the roles, or neither does.
  }
}
