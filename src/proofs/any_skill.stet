// Why a shift opens at least as often if anyone can fill any place.
part of definition

pub proof fn skills_only_hinder(team: Team, easier: Team, invited: [Int]) {
  require ignores_skills(team, easier)
  claim covered_cases(team, invited) <= covered_cases(easier, invited)

  stand_ins_open_as_often(team, easier, invited, 0, [], [])
}

proof fn stand_ins_open_as_often(
  team: Team,
  easier: Team,
  invited: [Int],
  at: Int,
  crew: [Skills],
  absent: [Int],
) {
  require ignores_skills(team, easier)

  spec needs = team.roles.map(role => role.need)
  spec places = [easier.roles[0].need]
  claim cases_from(team.people, invited, :opens, at, needs, crew, absent)
    <= cases_from(easier.people, invited, :opens, at, places, stand_ins(1, crew.size), absent)

  decreases team.people.size - at

  if team.people.get(at) is some(person) {
    prove stand_ins(1, crew.size + 1) == stand_ins(1, crew.size) + [easier.people[at].skills]
    stand_ins_open_as_often(team, easier, invited, at + 1, crew + [person.skills], absent)
    stand_ins_open_as_often(team, easier, invited, at + 1, crew, absent + [at])
  } else if can_fill(needs, crew) {
    takes_a_person_for_each_place(needs, crew)
    stand_ins_fill(places, crew.size)
  }
}
