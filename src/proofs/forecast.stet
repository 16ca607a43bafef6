// Why merging turnouts doesn't change the count.
part of forecast

spec fn total_weight(weights: Weights) -> Int { weight_of(weights.entry_list()) }

spec fn weight_of(entries: [MapEntry<Turnout, Integer>]) -> Int {
  entries.sum(entry => entry.value.value())
}

spec fn none_is_negative(weights: Weights) -> Bool {
  every _, weight in weights { weight.value() >= 0 }
}

spec fn have_every_role(team: Team, weights: Weights) -> Bool {
  every turnout, _ in weights { turnout.shortfall.needs.size == team.roles.size }
}

// In how many cases of the people from `at` on this turnout ends up covered.
spec fn prospects(people: [Person], invited: Int?, at: Int, turnout: Turnout) -> Int {
  opaque
  shortfall = turnout.shortfall
  cases_from(people, invited, at, shortfall.needs, shortfall.helpers, turnout.absent_rides)
}

// In how many of the whole team's cases these turnouts end up covered. Weighing a person never
// changes it.
spec fn covered_weight(people: [Person], invited: Int?, at: Int, weights: Weights) -> Int {
  covered_weight_of(people, invited, at, weights.entry_list())
}

spec fn covered_weight_of(
  people: [Person],
  invited: Int?,
  at: Int,
  entries: [MapEntry<Turnout, Integer>],
) -> Int {
  entries.sum(entry => entry.value.value() * prospects(people, invited, at, entry.key))
}

// Everyone from `at` on finds their ride absent in both lists, or in neither.
spec fn strand_the_same(people: [Person], at: Int, absent: [Int], other: [Int]) -> Bool {
  every later, person in people {
    if later >= at and person.ride is some(ride) { absent.has(ride) == other.has(ride) }
  }
}

// Two turnouts that are alike, and strand the same passengers, have the same prospects.
proof fn same_prospects(
  people: [Person],
  invited: Int?,
  at: Int,
  needs: [Int],
  crew: [Skills],
  absent: [Int],
  other_needs: [Int],
  others: [Skills],
  other_absent: [Int],
  late: Latecomers,
) {
  require at >= 0, are_alike(needs, crew, other_needs, others)
  require strand_the_same(people, at, absent, other_absent)
  claim cases_from(people, invited, at, needs, crew + late.crew, absent)
    == cases_from(people, invited, at, other_needs, others + late.crew, other_absent)
  decreases people.size - at

  if people.get(at) is some(person) {
    more = Latecomers { crew: late.crew + [person.skills] }
    same_prospects(
      people,
      invited,
      at + 1,
      needs,
      crew,
      absent,
      other_needs,
      others,
      other_absent,
      more,
    )
    same_prospects(
      people,
      invited,
      at + 1,
      needs,
      crew,
      absent + [at],
      other_needs,
      others,
      other_absent + [at],
      late,
    )
  }
}

proof fn present_is_kept(people: [Person], invited: Int?, at: Int, was: Turnout, now: Turnout) {
  require 0 <= at < people.size, strand_the_same(people, at + 1, now.absent_rides, was.absent_rides)
  require are_alike(
    now.shortfall.needs,
    now.shortfall.helpers,
    was.shortfall.needs,
    was.shortfall.helpers + [people[at].skills],
  )
  claim prospects(people, invited, at + 1, now) == prospects_if_present(people, invited, at, was)

  same_prospects(
    people,
    invited,
    at + 1,
    now.shortfall.needs,
    now.shortfall.helpers,
    now.absent_rides,
    was.shortfall.needs,
    was.shortfall.helpers + [people[at].skills],
    was.absent_rides,
    Latecomers { crew: [] },
  )
}

proof fn absent_is_kept(people: [Person], invited: Int?, at: Int, was: Turnout, now: Turnout) {
  require 0 <= at < people.size,
    strand_the_same(people, at + 1, now.absent_rides, was.absent_rides + [at])
  require now.shortfall == was.shortfall
  claim prospects(people, invited, at + 1, now) == prospects_if_absent(people, invited, at, was)

  same_prospects(
    people,
    invited,
    at + 1,
    now.shortfall.needs,
    now.shortfall.helpers,
    now.absent_rides,
    was.shortfall.needs,
    was.shortfall.helpers,
    was.absent_rides + [at],
    Latecomers { crew: [] },
  )
}

proof fn prospects_split(people: [Person], invited: Int?, at: Int, turnout: Turnout) {
  require 0 <= at < people.size

  spec comes = cases_present(people[at], invited == at, turnout.absent_rides)
  claim prospects(people, invited, at, turnout)
    == comes * prospects_if_present(people, invited, at, turnout)
      + (people[at].attendance.out_of - comes) * prospects_if_absent(people, invited, at, turnout)
}

spec fn prospects_if_present(people: [Person], invited: Int?, at: Int, turnout: Turnout) -> Int {
  opaque

  require 0 <= at < people.size

  crew = turnout.shortfall.helpers + [people[at].skills]
  cases_from(people, invited, at + 1, turnout.shortfall.needs, crew, turnout.absent_rides)
}

spec fn prospects_if_absent(people: [Person], invited: Int?, at: Int, turnout: Turnout) -> Int {
  opaque
  absent = turnout.absent_rides + [at]
  cases_from(people, invited, at + 1, turnout.shortfall.needs, turnout.shortfall.helpers, absent)
}

proof fn final_prospects(people: [Person], invited: Int?, turnout: Turnout) {
  claim prospects(people, invited, people.size, turnout)
    == if can_fill(turnout.shortfall.needs, turnout.shortfall.helpers) { 1 } else { 0 }
}

proof fn adds_to_every_count(
  entries: [MapEntry<Turnout, Integer>],
  turnout: Turnout,
  sum: Integer,
  extra: Int,
) {
  require sum.value()
    == extra + if map_get(entries, turnout) is some(was) { was.value() } else { 0 }
  claim every people: List<Person> {
    every invited: Int? {
      every at: Int {
        covered_weight_of(people, invited, at, map_with_entry(entries, turnout, sum))
          == covered_weight_of(people, invited, at, entries)
            + extra * prospects(people, invited, at, turnout)
      }
    }
  } by {
    map_sum_with(
      entries,
      turnout,
      sum,
      entry => entry.value.value() * prospects(people, invited, at, entry.key),
    )
  }
}
