// Why merging turnouts doesn't change the count.
part of turnouts

pub spec fn total_weight(weights: Weights) -> Int { weight_of(weights.entry_list()) }

spec fn weight_of(entries: [MapEntry<Turnout, Integer>]) -> Int {
  entries.sum(entry => entry.value.value())
}

pub spec fn none_is_negative(weights: Weights) -> Bool {
  every _, weight in weights { weight.value() >= 0 }
}

pub spec fn have_every_role(team: Team, weights: Weights) -> Bool {
  every turnout, _ in weights { turnout.shortfall.needs.size == team.roles.size }
}

// In how many cases of the people from `at` on this turnout has the outcome.
pub spec fn prospects(
  people: [Person],
  invited: [Int],
  outcome: Outcome,
  at: Int,
  turnout: Turnout,
) -> Int {
  opaque
  shortfall = turnout.shortfall
  cases_from(people, invited, outcome, at, shortfall.needs, shortfall.helpers, turnout.absent_rides)
}

// In how many of the whole team's cases these turnouts have the outcome. Weighing a person never
// changes it.
pub spec fn outcome_weight(
  people: [Person],
  invited: [Int],
  outcome: Outcome,
  at: Int,
  weights: Weights,
) -> Int {
  outcome_weight_of(people, invited, outcome, at, weights.entry_list())
}

pub spec fn outcome_weight_of(
  people: [Person],
  invited: [Int],
  outcome: Outcome,
  at: Int,
  entries: [MapEntry<Turnout, Integer>],
) -> Int {
  entries.sum(entry => entry.value.value() * prospects(people, invited, outcome, at, entry.key))
}

// Two turnouts that are alike, and strand the same passengers, have the same prospects.
proof fn same_prospects(
  people: [Person],
  invited: [Int],
  outcome: Outcome,
  at: Int,
  needs: [Int],
  crew: [Skills],
  absent: [Int],
  other_needs: [Int],
  others: [Skills],
  other_absent: [Int],
  late: Latecomers,
) {
  require at >= 0, are_alike(needs, crew, other_needs, others), needs.size == other_needs.size
  require strand_the_same(people, at, absent, other_absent)
  claim cases_from(people, invited, outcome, at, needs, crew + late.crew, absent)
    == cases_from(people, invited, outcome, at, other_needs, others + late.crew, other_absent)
  decreases people.size - at

  if people.get(at) is some(person) {
    more = Latecomers { crew: late.crew + [person.skills] }
    same_prospects(
      people,
      invited,
      outcome,
      at + 1,
      needs,
      crew,
      absent,
      other_needs,
      others,
      other_absent,
      more,
    )
    same_prospects(
      people,
      invited,
      outcome,
      at + 1,
      needs,
      crew,
      absent + [at],
      other_needs,
      others,
      other_absent + [at],
      late,
    )
  } else if outcome is :short_of(role) {
    lack_the_same(needs, crew, other_needs, others, late.crew, role)
  }
}

proof fn present_is_kept(
  people: [Person],
  invited: [Int],
  outcome: Outcome,
  at: Int,
  was: Turnout,
  now: Turnout,
) {
  require 0 <= at < people.size, strand_the_same(people, at + 1, now.absent_rides, was.absent_rides)
  require now.shortfall.needs.size == was.shortfall.needs.size
  require are_alike(
    now.shortfall.needs,
    now.shortfall.helpers,
    was.shortfall.needs,
    was.shortfall.helpers + [people[at].skills],
  )
  claim prospects(people, invited, outcome, at + 1, now)
    == prospects_if_present(people, invited, outcome, at, was)

  same_prospects(
    people,
    invited,
    outcome,
    at + 1,
    now.shortfall.needs,
    now.shortfall.helpers,
    now.absent_rides,
    was.shortfall.needs,
    was.shortfall.helpers + [people[at].skills],
    was.absent_rides,
    Latecomers { crew: [] },
  )
}

proof fn absent_is_kept(
  people: [Person],
  invited: [Int],
  outcome: Outcome,
  at: Int,
  was: Turnout,
  now: Turnout,
) {
  require 0 <= at < people.size,
    strand_the_same(people, at + 1, now.absent_rides, was.absent_rides + [at])
  require now.shortfall == was.shortfall
  claim prospects(people, invited, outcome, at + 1, now)
    == prospects_if_absent(people, invited, outcome, at, was)

  same_prospects(
    people,
    invited,
    outcome,
    at + 1,
    now.shortfall.needs,
    now.shortfall.helpers,
    now.absent_rides,
    was.shortfall.needs,
    was.shortfall.helpers,
    was.absent_rides + [at],
    Latecomers { crew: [] },
  )
}

proof fn prospects_split(
  people: [Person],
  invited: [Int],
  outcome: Outcome,
  at: Int,
  turnout: Turnout,
) {
  require 0 <= at < people.size

  spec comes = cases_present(people[at], invited.has(at), turnout.absent_rides)
  claim prospects(people, invited, outcome, at, turnout)
    == comes * prospects_if_present(people, invited, outcome, at, turnout)
      + (people[at].attendance.whole - comes) * prospects_if_absent(
        people, invited, outcome, at, turnout,
      )
}

spec fn prospects_if_present(
  people: [Person],
  invited: [Int],
  outcome: Outcome,
  at: Int,
  turnout: Turnout,
) -> Int {
  opaque

  require 0 <= at < people.size

  crew = turnout.shortfall.helpers + [people[at].skills]
  cases_from(people, invited, outcome, at + 1, turnout.shortfall.needs, crew, turnout.absent_rides)
}

spec fn prospects_if_absent(
  people: [Person],
  invited: [Int],
  outcome: Outcome,
  at: Int,
  turnout: Turnout,
) -> Int {
  opaque
  absent = turnout.absent_rides + [at]
  cases_from(
    people,
    invited,
    outcome,
    at + 1,
    turnout.shortfall.needs,
    turnout.shortfall.helpers,
    absent,
  )
}

proof fn final_prospects(people: [Person], invited: [Int], outcome: Outcome, turnout: Turnout) {
  claim prospects(people, invited, outcome, people.size, turnout)
    == if happens(outcome, turnout.shortfall.needs, turnout.shortfall.helpers) { 1 } else { 0 }
}

proof fn adds_to_every_count(
  entries: [MapEntry<Turnout, Integer>],
  turnout: Turnout,
  sum: Integer,
  extra: Int,
) {
  require sum.value()
    == extra + if map_get(entries, turnout) is some(was) { was.value() } else { 0 }
  claim every people: List<Person> {
    every invited: List<Int> {
      every at: Int {
        every outcome: Outcome {
          outcome_weight_of(people, invited, outcome, at, map_with_entry(entries, turnout, sum))
            == outcome_weight_of(people, invited, outcome, at, entries)
              + extra * prospects(people, invited, outcome, at, turnout)
        }
      }
    }
  } by {
    map_sum_with(
      entries,
      turnout,
      sum,
      entry => entry.value.value() * prospects(people, invited, outcome, at, entry.key),
    )
  }
}

pub spec fn weight_lacking(entries: [MapEntry<Turnout, Integer>], role: Int) -> Int {
  entries.sum(entry => if lacks(entry.key.shortfall.needs, entry.key.shortfall.helpers, role) {
    entry.value.value()
  } else {
    0
  })
}

pub proof fn final_shortage(
  people: [Person],
  invited: [Int],
  entries: [MapEntry<Turnout, Integer>],
  role: Int,
) {
  claim weight_lacking(entries, role)
    == outcome_weight_of(people, invited, :short_of(role), people.size, entries)
  decreases entries.size

  if entries.last() is some(entry) {
    final_prospects(people, invited, :short_of(role), entry.key)
    final_shortage(people, invited, entries[..entries.size - 1], role)
  }
}

pub spec fn weight_closed(entries: [MapEntry<Turnout, Integer>]) -> Int {
  entries.sum(entry => if can_fill(entry.key.shortfall.needs, entry.key.shortfall.helpers) {
    0
  } else {
    entry.value.value()
  })
}

pub proof fn closures_are_shortages(entries: [MapEntry<Turnout, Integer>], role_count: Int) {
  require every entry in entries {
    entry.value.value() >= 0 and entry.key.shortfall.needs.size == role_count
  }

  claim every role in 0..role_count { 0 <= weight_lacking(entries, role) <= weight_closed(entries) }
  claim if weight_closed(entries) > 0 {
    any role in 0..role_count { weight_lacking(entries, role) > 0 }
  }

  decreases entries.size

  if entries.last() is some(entry) {
    closed_just_if_short(entry.key.shortfall)
    closures_are_shortages(entries[..entries.size - 1], role_count)
  }
}

pub spec fn weight_open(entries: [MapEntry<Turnout, Integer>]) -> Int {
  entries.sum(entry => if can_fill(entry.key.shortfall.needs, entry.key.shortfall.helpers) {
    entry.value.value()
  } else {
    0
  })
}

pub proof fn final_cover(people: [Person], invited: [Int], entries: [MapEntry<Turnout, Integer>]) {
  claim weight_open(entries) == outcome_weight_of(people, invited, :opens, people.size, entries)
  decreases entries.size

  if entries.last() is some(entry) {
    final_prospects(people, invited, :opens, entry.key)
    final_cover(people, invited, entries[..entries.size - 1])
  }
}

pub proof fn open_or_closed(entries: [MapEntry<Turnout, Integer>]) {
  require every entry in entries { entry.value.value() >= 0 }
  claim weight_open(entries) + weight_closed(entries) == weight_of(entries)
  claim weight_open(entries) >= 0 and weight_closed(entries) >= 0
  decreases entries.size

  if entries.size > 0 { open_or_closed(entries[..entries.size - 1]) }
}
