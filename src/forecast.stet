// The exact chances of opening and of each shortage, for a team and the reserves who are invited.
import big { Integer }
import ./definition { Outcome, all_cases, cases_of, covered_cases, short_cases }
import ./team { Team }
import ./turnouts {
  before_anyone, closures_are_shortages, final_cover, final_shortage, have_every_role,
  none_is_negative, open_or_closed, outcome_weight, total_weight, weigh_person, weight_covered,
  weight_lacking, weight_short_of,
}
import ./work { Work, work_to_weigh }

// Each chance is a weight, to be divided by `total`.
pub type Forecast {
  pub readonly total: Integer,
  pub readonly covered: Integer,
  pub readonly uncovered: Integer,
  pub readonly short: List<Integer>,  // for each role, the turnouts that are short of it
}
  // The covered and uncovered chances total one, and neither is negative.
  claim @covered.value() + @uncovered.value() == @total.value() and @total.value() > 0
  claim @covered.value() >= 0 and @uncovered.value() >= 0
  // No skill is blamed for more closures than there are, and closures never go unexplained.
  claim every weight in @short { 0 <= weight.value() <= @uncovered.value() }
  claim if @uncovered.value() > 0 {
    any weight in @short { weight.value() > 0 }
  }

// `invited` has the positions of the reserves who are asked to come.
pub fn Forecast.of(team: Team, invited: [Int]) -> Forecast {
  claim result.is_exact(team, invited)

  // There's always an answer, given the time and the memory.
  claim never panics except ["deep recursion"]
  claim terminates

  Forecast.in_steps(team, invited, allow_any_work)
}

fn allow_any_work(_work: Work) {}

// The chance of opening is exact, and so is the chance of each shortage.
pub spec fn Forecast.is_exact(self, team: Team, invited: [Int]) -> Bool {
  @covered.value() == covered_cases(team, invited)
    and @total.value() == all_cases(team.people)
    and @short.size == team.roles.size
    and every role, weight in @short { weight.value() == short_cases(team, invited, role) }
}

// Tells `before_step` of the work that it's about to do, and stops if that fails.
pub fn Forecast.in_steps<E>(team: Team, invited: [Int], before_step: fn(Work) fails E) -> Forecast {
  claim if succeeds { result.is_exact(team, invited) }
  claim never panics except ["deep recursion"]
  claim terminates

  var weights = before_anyone(team), total = Integer.from_int(1)
  for at, person in team.people {
    invariant total.value() == all_cases(team.people[..at])
      and total_weight(weights) == total.value()
    invariant every outcome: Outcome {
      outcome_weight(team.people, invited, outcome, at, weights) == cases_of(team, invited, outcome)
    }

    invariant none_is_negative(weights) and have_every_role(team, weights)

    before_step(work_to_weigh(team, invited, at, weights))
    weights = weigh_person(team, invited, at, weights)
    total = total.mul_int(person.attendance.whole)
  }

  proof final_cover(team.people, invited, weights.entry_list())
  proof open_or_closed(weights.entry_list())
  covered = weight_covered(weights)
  short = List.filled_by(team.roles.size, role => weight_short_of(weights, role))
  prove every role, weight in short { weight.value() == short_cases(team, invited, role) } by {
    final_shortage(team.people, invited, weights.entry_list(), role)
  }

  proof closures_are_shortages(weights.entry_list(), team.roles.size)
  prove every role in 0..team.roles.size {
    short[role].value() == weight_lacking(weights.entry_list(), role)
  }

  Forecast { total, covered, uncovered: total.sub(covered), short }
}
