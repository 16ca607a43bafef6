// Why inviting more reserves never lowers the chance of opening.
part of definition

// Whoever else arrives, the second crew can fill the needs if the first can.
spec fn does_as_well(needs: [Int], crew: [Skills], better: [Skills]) -> Bool {
  every late: Latecomers {
    if can_fill(needs, crew + late.crew) { can_fill(needs, better + late.crew) }
  }
}

proof fn does_as_well_with(needs: [Int], crew: [Skills], better: [Skills], skills: Skills) {
  require does_as_well(needs, crew, better)
  claim does_as_well(needs, crew + [skills], better + [skills])
  claim does_as_well(needs, crew, better + [skills])

  prove every late: Latecomers {
    if can_fill(needs, crew + [skills] + late.crew) {
      can_fill(needs, better + [skills] + late.crew)
    }
  } by {
    fills_as_well(needs, crew, better, Latecomers { crew: [skills] + late.crew })
  }

  prove every late: Latecomers {
    if can_fill(needs, crew + late.crew) { can_fill(needs, better + [skills] + late.crew) }
  } by {
    prove (better + [skills] + late.crew).without(better.size) == better + late.crew
    can_stand_by(needs, better + [skills] + late.crew, better.size)
  }
}

proof fn fills_as_well(needs: [Int], crew: [Skills], better: [Skills], late: Latecomers) {
  require does_as_well(needs, crew, better), can_fill(needs, crew + late.crew)
  claim can_fill(needs, better + late.crew)
}

proof fn opens_as_often(
  team: Team,
  invited: [Int],
  more: [Int],
  at: Int,
  needs: [Int],
  crew: [Skills],
  absent: [Int],
  better: [Skills],
  less_absent: [Int],
) {
  require at >= 0, keeps_all_who_can_come(team, invited, more), does_as_well(needs, crew, better)
  require every each in less_absent { absent.has(each) }
  require every earlier in 0..at {
    if is_reserve(team, earlier) and not invited.has(earlier) { absent.has(earlier) }
  }

  claim cases_from(team.people, invited, :opens, at, needs, crew, absent)
    <= cases_from(team.people, more, :opens, at, needs, better, less_absent)
  decreases team.people.size - at

  if team.people.get(at) is some(person) {
    (joined, better_joined) = (crew + [person.skills], better + [person.skills])
    (missed, less_missed) = (absent + [at], less_absent + [at])
    comes = cases_present(person, invited.has(at), absent)
    comes_with_more = cases_present(person, more.has(at), less_absent)
    prove comes == 0 or comes == comes_with_more

    does_as_well_with(needs, crew, better, person.skills)
    opens_as_often(team, invited, more, at + 1, needs, crew, missed, better, less_missed)
    if comes > 0 {
      opens_as_often(team, invited, more, at + 1, needs, joined, absent, better_joined, less_absent)
    } else {
      opens_as_often(team, invited, more, at + 1, needs, crew, missed, better_joined, less_absent)
    }
  }
}

// The chance of opening is no lower with `more` invited.
pub proof fn more_never_hurts(team: Team, invited: [Int], more: [Int]) {
  require keeps_all_who_can_come(team, invited, more)
  claim covered_cases(team, invited) <= covered_cases(team, more)

  opens_as_often(team, invited, more, 0, team.roles.map(role => role.need), [], [], [], [])
}

// Each reserve who is invited is in `more` too, unless their ride is a reserve who isn't invited.
pub spec fn keeps_all_who_can_come(team: Team, invited: [Int], more: [Int]) -> Bool {
  every at, person in team.people {
    if person.is_reserve and invited.has(at) and not more.has(at) {
      person.ride is some(ride) and is_reserve(team, ride) and not invited.has(ride)
    }
  }
}
