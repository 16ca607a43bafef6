// Weighs every turnout of a team, in whole numbers so that nothing is rounded.
//
// It takes the people one at a time, and splits each turnout so far into one where they come and
// one where they don't. Turnouts that can only go on in the same way are merged, so there are
// usually far fewer than two to the power of the team's size.
import big { Integer }
import ./definition { Outcome, cases_from, cases_present, happens, strand_the_same }
import ./rota { Skills, can_fill, lacks }
import ./shortfall { Latecomers, Shortfall, are_alike, closed_just_if_short, lack_the_same }
import ./team { Person, Team }

part proofs/turnouts

// All that matters about the people who have been weighed so far.
pub data Turnout {
  shortfall: Shortfall,
  absent_rides: List<Int>,  // those who are absent, and have a passenger still to be weighed
}

pub type Weights = Map<Turnout, Integer>

pub fn before_anyone(team: Team) -> Weights {
  var weights = Weights()
  nobody = Turnout { shortfall: Shortfall.new(team.needs()), absent_rides: [] }
  weights[nobody] = Integer.from_int(1)
  weights
}

// Splits each turnout by whether the person at this position comes.
pub fn weigh_person(team: Team, invited: [Int], at: Int, weights: Weights) -> Weights {
  require 0 <= at < team.people.size
  proved require have_every_role(team, weights)
  claim have_every_role(team, result)
  claim total_weight(result) == total_weight(weights) * team.people[at].attendance.whole
  claim every outcome: Outcome {
    outcome_weight(team.people, invited, outcome, at + 1, result)
      == outcome_weight(team.people, invited, outcome, at, weights)
  }

  claim if none_is_negative(weights) { none_is_negative(result) }

  var next = Weights()
  for turnout, weight in weights {
    invariant total_weight(next)
      == (total_weight(weights) - weight_of(_rest.entry_list())) * team.people[at].attendance.whole
    invariant every outcome: Outcome {
      outcome_weight(team.people, invited, outcome, at + 1, next)
          + outcome_weight_of(team.people, invited, outcome, at, _rest.entry_list())
        == outcome_weight(team.people, invited, outcome, at, weights)
    }

    invariant have_every_role(team, next)
      and if none_is_negative(weights) { none_is_negative(next) }

    split(team, invited, at, turnout, weight, edit next)
  }

  next
}

// Shares out one turnout's weight between the turnouts that it can lead to.
fn split(
  team: Team,
  invited: [Int],
  at: Int,
  turnout: Turnout,
  weight: Integer,
  edit next: Weights,
) {
  proved require turnout.shortfall.needs.size == team.roles.size and have_every_role(team, next)
  claim have_every_role(team, next)
  claim total_weight(next)
    == total_weight(old next) + weight.value() * team.people[at].attendance.whole
  claim every outcome: Outcome {
    outcome_weight(team.people, invited, outcome, at + 1, next)
      == outcome_weight(team.people, invited, outcome, at + 1, old next)
        + weight.value() * prospects(team.people, invited, outcome, at, turnout)
  } by {
    prospects_split(team.people, invited, outcome, at, turnout)
  }

  claim if none_is_negative(old next) and weight.value() >= 0 { none_is_negative(next) }

  person = team.people[at]
  comes = ways_to_come(person, invited.has(at), turnout.absent_rides)
  stays_away = person.attendance.whole - comes
  if comes > 0 {
    present = Turnout {
      shortfall: turnout.shortfall.joined_by(person.skills),
      absent_rides: still_missed(team.people, at + 1, turnout.absent_rides),
    }

    prove every outcome: Outcome {
      prospects(team.people, invited, outcome, at + 1, present)
        == prospects_if_present(team.people, invited, outcome, at, turnout)
    } by {
      present_is_kept(team.people, invited, outcome, at, turnout, present)
    }

    add_weight(edit next, present, weight.mul_int(comes))
  }

  if stays_away > 0 {
    absent = Turnout {
      ..turnout,
      absent_rides: still_missed(team.people, at + 1, turnout.absent_rides + [at]),
    }

    prove every outcome: Outcome {
      prospects(team.people, invited, outcome, at + 1, absent)
        == prospects_if_absent(team.people, invited, outcome, at, turnout)
    } by {
      absent_is_kept(team.people, invited, outcome, at, turnout, absent)
    }

    add_weight(edit next, absent, weight.mul_int(stays_away))
  }
}

// Keeps those of the absent who were to bring someone from position `from` on.
fn still_missed(people: [Person], from: Int, absent: [Int]) -> List<Int> {
  claim strand_the_same(people, from, result, absent)

  absent.filter(ride => any later in from..people.size { people[later].ride == ride })
}

// In how many of their equally likely cases the person comes.
pub fn ways_to_come(person: Person, is_invited: Bool, absent_rides: [Int]) -> Int {
  claim result == cases_present(person, is_invited, absent_rides)

  if person.is_reserve and not is_invited { return 0 }
  if person.ride is some(ride) and absent_rides.has(ride) { return 0 }
  person.attendance.part
}

fn add_weight(edit weights: Weights, turnout: Turnout, weight: Integer) {
  claim total_weight(weights) == total_weight(old weights) + weight.value()
  claim every people: List<Person> {
    every invited: List<Int> {
      every at: Int {
        every outcome: Outcome {
          outcome_weight(people, invited, outcome, at, weights)
            == outcome_weight(people, invited, outcome, at, old weights)
              + weight.value() * prospects(people, invited, outcome, at, turnout)
        }
      }
    }
  }

  claim if none_is_negative(old weights) and weight.value() >= 0 { none_is_negative(weights) }

  spec before = weights.entry_list()
  edit sum = weights.get_or_insert(turnout, Integer.from_int(0))
  sum = sum.add(weight)
  spec total = sum
  prove identical(weights.entry_list(), map_with_entry(before, turnout, total))
  proof adds_to_every_count(before, turnout, total, weight.value())
}

pub fn weight_covered(weights: Weights) -> Integer {
  claim result.value() == weight_open(weights.entry_list())
  claim never panics

  var sum = Integer.from_int(0)
  for turnout, weight in weights {
    if turnout.shortfall.is_covered() { sum = sum.add(weight) }
  }

  sum
}

pub fn weight_short_of(weights: Weights, role: Int) -> Integer {
  proved require every turnout, _ in weights { 0 <= role < turnout.shortfall.needs.size }
  claim result.value() == weight_lacking(weights.entry_list(), role)
  claim never panics

  var sum = Integer.from_int(0)
  for turnout, weight in weights {
    if turnout.shortfall.is_short_of(role) { sum = sum.add(weight) }
  }

  sum
}
