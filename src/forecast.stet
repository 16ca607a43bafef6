// Weighs every turnout of a team, in whole numbers so that nothing is rounded.
//
// It takes the people one at a time, and splits each turnout so far into one where they come and
// one where they don't. Turnouts that can only go on in the same way are merged, so there are
// usually far fewer than two to the power of the team's size.
import big { Integer }
import ./rota { Skills, can_fill }
import ./shortfall { Latecomers, Shortfall, are_alike }
import ./team { Person, Team }

part proofs/forecast

// Each person has `out_of` equally likely cases, so the team has their product.
pub spec fn all_cases(people: [Person]) -> Int {
  claim result > 0

  person = people.last() else return 1
  all_cases(people[..people.size - 1]) * person.attendance.out_of
}

// In how many of those cases the shift opens.
pub spec fn covered_cases(team: Team, invited: Int?) -> Int {
  cases_from(team.people, invited, 0, team.roles.map(role => role.need), [], [])
}

// Counts them by trying both outcomes for everyone from `at` on, with nothing merged. Of those
// before `at`, `crew` came and `absent` didn't.
spec fn cases_from(
  people: [Person],
  invited: Int?,
  at: Int,
  needs: [Int],
  crew: [Skills],
  absent: [Int],
) -> Int {
  decreases people.size - at

  person = people.get(at) else return if can_fill(needs, crew) { 1 } else { 0 }
  comes = cases_present(person, invited == at, absent)
  if_present = cases_from(people, invited, at + 1, needs, crew + [person.skills], absent)
  if_absent = cases_from(people, invited, at + 1, needs, crew, absent + [at])
  comes * if_present + (person.attendance.out_of - comes) * if_absent
}

// Passengers are absent whenever their ride is, and so is a reserve who isn't invited.
spec fn cases_present(person: Person, is_invited: Bool, absent: [Int]) -> Int {
  has_a_way_there = person.ride is none or (person.ride is some(ride) and not absent.has(ride))
  if has_a_way_there and (is_invited or not person.is_reserve) {
    person.attendance.comes
  } else {
    0
  }
}

// Each chance is a weight, to be divided by `total`.
pub type Forecast {
  pub readonly total: Integer,
  pub readonly covered: Integer,
  pub readonly uncovered: Integer,
  pub readonly short: List<Integer>,  // for each role, the turnouts that are short of it
}
  // The covered and uncovered chances total one, and neither is negative.
  claim @covered.value() + @uncovered.value() == @total.value() and @total.value() > 0
  claim @covered.value() >= 0 and @uncovered.value() >= 0

// All that matters about the people who have been weighed so far.
type Turnout {
  shortfall: Shortfall,
  absent_rides: List<Int>,  // those who are absent, and have a passenger still to be weighed
}

type Weights = Map<Turnout, Integer>

// `invited` is the position of the one reserve who is asked to come, if any.
pub fn Forecast.of(team: Team, invited: Int?) -> Forecast {
  // The chance of opening is exact.
  claim result.covered.value() == covered_cases(team, invited)
  claim result.total.value() == all_cases(team.people)

  // There's always an answer, given the time and the memory.
  claim never panics except ["deep recursion"]
  claim terminates

  var weights = Weights(), total = Integer.from_int(1)
  weights[Turnout { shortfall: Shortfall.new(team.needs()), absent_rides: [] }] = total
  for at, person in team.people {
    invariant total.value() == all_cases(team.people[..at])
      and total_weight(weights) == total.value()
    invariant covered_weight(team.people, invited, at, weights) == covered_cases(team, invited)
    invariant none_is_negative(weights) and have_every_role(team, weights)

    weights = weigh_person(team, invited, at, weights)
    total = total.mul_int(person.attendance.out_of)
  }

  var covered = Integer.from_int(0), uncovered = Integer.from_int(0)
  for turnout, weight in weights {
    invariant covered.value() + uncovered.value() + weight_of(_rest.entry_list()) == total.value()
    invariant covered.value()
        + covered_weight_of(team.people, invited, team.people.size, _rest.entry_list())
      == covered_cases(team, invited)
    invariant covered.value() >= 0 and uncovered.value() >= 0

    proof final_prospects(team.people, invited, turnout)
    if turnout.shortfall.is_covered() {
      covered = covered.add(weight)
    } else {
      uncovered = uncovered.add(weight)
    }
  }

  short = List.filled_by(team.roles.size, role => weight_short_of(weights, role))
  Forecast { total, covered, uncovered, short }
}

// Splits each turnout by whether the person at this position comes.
fn weigh_person(team: Team, invited: Int?, at: Int, weights: Weights) -> Weights {
  require 0 <= at < team.people.size
  proved require have_every_role(team, weights)
  claim have_every_role(team, result)
  claim total_weight(result) == total_weight(weights) * team.people[at].attendance.out_of
  claim covered_weight(team.people, invited, at + 1, result)
    == covered_weight(team.people, invited, at, weights)
  claim if none_is_negative(weights) { none_is_negative(result) }

  var next = Weights()
  for turnout, weight in weights {
    invariant total_weight(next)
      == (total_weight(weights) - weight_of(_rest.entry_list())) * team.people[at].attendance.out_of
    invariant covered_weight(team.people, invited, at + 1, next)
        + covered_weight_of(team.people, invited, at, _rest.entry_list())
      == covered_weight(team.people, invited, at, weights)

    split(team, invited, at, turnout, weight, edit next)
  }

  next
}

// Shares out one turnout's weight between the turnouts that it can lead to.
fn split(
  team: Team,
  invited: Int?,
  at: Int,
  turnout: Turnout,
  weight: Integer,
  edit next: Weights,
) {
  proved require turnout.shortfall.needs.size == team.roles.size and have_every_role(team, next)
  claim have_every_role(team, next)
  claim total_weight(next)
    == total_weight(old next) + weight.value() * team.people[at].attendance.out_of
  claim covered_weight(team.people, invited, at + 1, next)
    == covered_weight(team.people, invited, at + 1, old next)
      + weight.value() * prospects(team.people, invited, at, turnout)
  claim if none_is_negative(old next) and weight.value() >= 0 { none_is_negative(next) }

  person = team.people[at]
  comes = ways_to_come(person, invited == at, turnout.absent_rides)
  stays_away = person.attendance.out_of - comes
  proof prospects_split(team.people, invited, at, turnout)
  if comes > 0 {
    present = Turnout {
      shortfall: turnout.shortfall.joined_by(person.skills),
      absent_rides: still_missed(team.people, at + 1, turnout.absent_rides),
    }

    proof present_is_kept(team.people, invited, at, turnout, present)
    add_weight(edit next, present, weight.mul_int(comes))
  }

  if stays_away > 0 {
    absent = Turnout {
      ..turnout,
      absent_rides: still_missed(team.people, at + 1, turnout.absent_rides + [at]),
    }

    proof absent_is_kept(team.people, invited, at, turnout, absent)
    add_weight(edit next, absent, weight.mul_int(stays_away))
  }
}

// Keeps those of the absent who were to bring someone from position `from` on.
fn still_missed(people: [Person], from: Int, absent: [Int]) -> List<Int> {
  claim strand_the_same(people, from, result, absent)

  absent.filter(ride => any later in from..people.size { people[later].ride == ride })
}

// In how many of their `out_of` equally likely cases the person comes.
fn ways_to_come(person: Person, is_invited: Bool, absent_rides: [Int]) -> Int {
  claim result == cases_present(person, is_invited, absent_rides)

  if person.is_reserve and not is_invited { return 0 }
  if person.ride is some(ride) and absent_rides.has(ride) { return 0 }
  person.attendance.comes
}

fn add_weight(edit weights: Weights, turnout: Turnout, weight: Integer) {
  claim total_weight(weights) == total_weight(old weights) + weight.value()
  claim every people: List<Person> {
    every invited: Int? {
      every at: Int {
        covered_weight(people, invited, at, weights)
          == covered_weight(people, invited, at, old weights)
            + weight.value() * prospects(people, invited, at, turnout)
      }
    }
  }

  claim if none_is_negative(old weights) and weight.value() >= 0 { none_is_negative(weights) }

  spec before = weights.entry_list()
  edit sum = weights.get_or_insert(turnout, Integer.from_int(0))
  sum = sum.add(weight)
  spec total = sum
  prove identical(weights.entry_list(), map_with_entry(before, turnout, total))
  proof adds_to_every_count(before, turnout, total, weight.value())
}

fn weight_short_of(weights: Weights, role: Int) -> Integer {
  proved require every turnout, _ in weights { 0 <= role < turnout.shortfall.needs.size }
  claim never panics

  var sum = Integer.from_int(0)
  for turnout, weight in weights {
    if turnout.shortfall.is_short_of(role) { sum = sum.add(weight) }
  }

  sum
}
