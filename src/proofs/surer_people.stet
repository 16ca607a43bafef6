// Why the shift opens at least as often if people are surer to come.
part of definition

// They're the same people, with the same rides. Nobody is less likely to come, or has to be invited
// who didn't before.
pub spec fn is_as_sure(team: Team, surer: Team) -> Bool {
  surer.roles == team.roles
    and surer.people.size == team.people.size
    and every at, person in team.people { is_as_willing(person, surer.people[at]) }
}

spec fn is_as_willing(person: Person, surer: Person) -> Bool {
  surer.skills == person.skills
    and surer.ride == person.ride
    and surer.attendance.whole == person.attendance.whole
    and surer.attendance.part >= person.attendance.part
    and (person.is_reserve or not surer.is_reserve)
}

pub proof fn surer_never_hurts(team: Team, surer: Team, invited: [Int]) {
  require is_as_sure(team, surer)
  claim covered_cases(team, invited) <= covered_cases(surer, invited)
  claim all_cases(team.people) == all_cases(surer.people)

  surer_open_as_often(team, surer, invited, 0, [], [], [], [])
  as_many_cases(team, surer, team.people.size)
}

proof fn as_many_cases(team: Team, surer: Team, count: Int) {
  require is_as_sure(team, surer), 0 <= count <= team.people.size
  claim all_cases(team.people[..count]) == all_cases(surer.people[..count])
  decreases count

  if count > 0 { as_many_cases(team, surer, count - 1) }
}

proof fn surer_open_as_often(
  team: Team,
  surer: Team,
  invited: [Int],
  at: Int,
  crew: [Skills],
  absent: [Int],
  better: [Skills],
  less_absent: [Int],
) {
  spec needs = team.roles.map(role => role.need)

  require at >= 0, is_as_sure(team, surer), does_as_well(needs, crew, better)
  require every each in less_absent { absent.has(each) }

  claim cases_from(team.people, invited, :opens, at, needs, crew, absent)
    <= cases_from(surer.people, invited, :opens, at, needs, better, less_absent)

  decreases team.people.size - at

  if team.people.get(at) is some(person) {
    (joined, better_joined) = (crew + [person.skills], better + [person.skills])
    (missed, less_missed) = (absent + [at], less_absent + [at])
    comes = cases_present(person, invited.has(at), absent)
    prove comes <= cases_present(surer.people[at], invited.has(at), less_absent)

    // In each of their cases, they come in both teams, in neither, or only in the surer one.
    does_as_well_with(needs, crew, better, person.skills)
    surer_open_as_often(team, surer, invited, at + 1, joined, absent, better_joined, less_absent)
    surer_open_as_often(team, surer, invited, at + 1, crew, missed, better, less_missed)
    surer_open_as_often(team, surer, invited, at + 1, crew, missed, better_joined, less_absent)
  }
}
