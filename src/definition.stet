// What the exact chances are: counts of equally likely cases, found by going through every turnout.
//
// Nothing here runs. The claims of the code that works the chances out are stated in these terms.
import ./rota {
  Skills, can_fill, can_stand_by, lacks, order_is_ignored, stand_ins, stand_ins_fill,
  takes_a_person_for_each_place,
}
import ./shortfall { Latecomers }
import ./team { Person, Team, ignores_skills, is_reserve }

part proofs/more_reserves
part proofs/any_skill
part proofs/surer_people
part proofs/lone_reserve

// The `whole` of a person's chance counts their equally likely cases. The team has their product.
pub spec fn all_cases(people: [Person]) -> Int {
  claim result > 0

  person = people.last() else return 1
  all_cases(people[..people.size - 1]) * person.attendance.whole
}

// In how many of those cases the shift opens.
pub spec fn covered_cases(team: Team, invited: [Int]) -> Int { cases_of(team, invited, :opens) }

// In how many of them one more person with this skill would fill one more place.
pub spec fn short_cases(team: Team, invited: [Int], role: Int) -> Int {
  cases_of(team, invited, :short_of(role))
}

pub spec type Outcome = opens | short_of(Int)

pub spec fn happens(outcome: Outcome, needs: [Int], crew: [Skills]) -> Bool {
  match outcome {
    :opens => can_fill(needs, crew)
    :short_of(role) => lacks(needs, crew, role)
  }
}

pub spec fn cases_of(team: Team, invited: [Int], outcome: Outcome) -> Int {
  cases_from(team.people, invited, outcome, 0, team.roles.map(role => role.need), [], [])
}

// Counts them by trying both outcomes for everyone from `at` on, with nothing merged. Of those
// before `at`, `crew` came and `absent` didn't.
pub spec fn cases_from(
  people: [Person],
  invited: [Int],
  outcome: Outcome,
  at: Int,
  needs: [Int],
  crew: [Skills],
  absent: [Int],
) -> Int {
  decreases people.size - at

  person = people.get(at) else return if happens(outcome, needs, crew) { 1 } else { 0 }
  comes = cases_present(person, invited.has(at), absent)
  if_present = cases_from(people, invited, outcome, at + 1, needs, crew + [person.skills], absent)
  if_absent = cases_from(people, invited, outcome, at + 1, needs, crew, absent + [at])
  comes * if_present + (person.attendance.whole - comes) * if_absent
}

// Passengers are absent whenever their ride is, and so is a reserve who isn't invited.
pub spec fn cases_present(person: Person, is_invited: Bool, absent: [Int]) -> Int {
  has_a_way_there = person.ride is none or (person.ride is some(ride) and not absent.has(ride))
  if has_a_way_there and (is_invited or not person.is_reserve) { person.attendance.part } else { 0 }
}

// Everyone from `at` on finds their ride absent in both lists, or in neither.
pub spec fn strand_the_same(people: [Person], at: Int, absent: [Int], other: [Int]) -> Bool {
  every later, person in people {
    if later >= at and person.ride is some(ride) { absent.has(ride) == other.has(ride) }
  }
}
