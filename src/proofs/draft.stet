// Why dropping the turnouts that have too few people left doesn't change the count.
part of draft

// How many people from `at` on are volunteers, or reserves who are invited.
spec fn expected_from(people: [Person], invited: [Int], at: Int) -> Int {
  claim result >= 0
  decreases people.size - at

  person = people.get(at) else return 0
  Int(invited.has(at) or not person.is_reserve) + expected_from(people, invited, at + 1)
}

spec fn is_hopeful(people: [Person], invited: [Int], at: Int, turnout: Turnout) -> Bool {
  turnout.shortfall.helpers.size + expected_from(people, invited, at)
    >= turnout.shortfall.needs.sum()
}

// Each place takes a person, so a crew that can't grow large enough never opens.
proof fn too_few_to_open(
  people: [Person],
  invited: [Int],
  at: Int,
  needs: [Int],
  crew: [Skills],
  absent: [Int],
) {
  require at >= 0, crew.size + expected_from(people, invited, at) < needs.sum()
  claim cases_from(people, invited, :opens, at, needs, crew, absent) == 0
  decreases people.size - at

  if people.get(at) is some(person) {
    too_few_to_open(people, invited, at + 1, needs, crew, absent + [at])
    if invited.has(at) or not person.is_reserve {
      too_few_to_open(people, invited, at + 1, needs, crew + [person.skills], absent)
    }
  } else if can_fill(needs, crew) {
    takes_a_person_for_each_place(needs, crew)
  }
}

proof fn only_the_hopeful_open(
  people: [Person],
  invited: [Int],
  at: Int,
  entries: [MapEntry<Turnout, Integer>],
) {
  require at >= 0

  spec hopeful = entries.filter(entry => is_hopeful(people, invited, at, entry.key))
  claim outcome_weight_of(people, invited, :opens, at, hopeful)
    == outcome_weight_of(people, invited, :opens, at, entries)

  decreases entries.size

  if entries.last() is some(entry) {
    only_the_hopeful_open(people, invited, at, entries[..entries.size - 1])
    if not is_hopeful(people, invited, at, entry.key) {
      Turnout { shortfall, absent_rides } = entry.key
      too_few_to_open(people, invited, at, shortfall.needs, shortfall.helpers, absent_rides)
      prove prospects(people, invited, :opens, at, entry.key) == 0
    }
  }
}
