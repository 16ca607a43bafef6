// Weighs every turnout of a team, in whole numbers so that nothing is rounded.
//
// It takes the people one at a time, and splits each turnout so far into one where they come and
// one where they don't. Turnouts that can only go on in the same way are merged, so there are
// usually far fewer than two to the power of the team's size.
import big { Integer }
import ./shortfall { Shortfall }
import ./team { Person, Team }

// Each chance is a weight, to be divided by `total`.
pub type Forecast {
  pub readonly total: Integer,
  pub readonly covered: Integer,
  pub readonly uncovered: Integer,
  pub readonly short: List<Integer>,  // for each role, the turnouts that are short of it
}

// All that matters about the people who have been weighed so far.
type Turnout {
  shortfall: Shortfall,
  absent_rides: List<Int>,  // those who are absent, and have a passenger still to be weighed
}

type Weights = Map<Turnout, Integer>

// `invited` is the position of the one reserve who is asked to come, if any.
pub fn Forecast.of(team: Team, invited: Int?) -> Forecast {
  var weights = Weights(), total = Integer.from_int(1)
  weights[Turnout { shortfall: Shortfall.new(team.needs()), absent_rides: [] }] = total
  for at, person in team.people {
    weights = weigh_person(team.people, invited, at, weights)
    total = total.mul_int(person.attendance.out_of)
  }

  Forecast {
    total,
    covered: weight_where(weights, shortfall => shortfall.is_covered()),
    uncovered: weight_where(weights, shortfall => not shortfall.is_covered()),
    short: List.filled_by(team.roles.size, role => {
      weight_where(weights, shortfall => shortfall.is_short_of(role))
    }),
  }
}

// Splits each turnout by whether the person at this position comes.
fn weigh_person(people: [Person], invited: Int?, at: Int, weights: Weights) -> Weights {
  person = people[at]
  rides_to_come = people[at + 1..].filter_map(later => later.ride)
  var next = Weights()
  for turnout, weight in weights {
    comes = ways_to_come(person, invited == at, turnout.absent_rides)
    stays_away = person.attendance.out_of - comes
    if comes > 0 {
      shortfall = turnout.shortfall.joined_by(person.skills)
      absent_rides = turnout.absent_rides.filter(ride => rides_to_come.has(ride))
      add_weight(edit next, Turnout { shortfall, absent_rides }, weight.mul_int(comes))
    }

    if stays_away > 0 {
      absent_rides = (turnout.absent_rides + [at]).filter(ride => rides_to_come.has(ride))
      add_weight(edit next, Turnout { ..turnout, absent_rides }, weight.mul_int(stays_away))
    }
  }

  next
}

// In how many of their `out_of` equally likely cases the person comes.
fn ways_to_come(person: Person, is_invited: Bool, absent_rides: [Int]) -> Int {
  if person.is_reserve and not is_invited { return 0 }
  if person.ride is some(ride) and absent_rides.has(ride) { return 0 }
  person.attendance.comes
}

fn add_weight(edit weights: Weights, turnout: Turnout, weight: Integer) {
  edit sum = weights.get_or_insert(turnout, Integer.from_int(0))
  sum = sum.add(weight)
}

fn weight_where(weights: Weights, is_counted: fn(Shortfall) -> Bool) -> Integer {
  var sum = Integer.from_int(0)
  for turnout, weight in weights {
    if is_counted(turnout.shortfall) { sum = sum.add(weight) }
  }

  sum
}
