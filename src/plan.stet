// Works out the fewest reserves to invite for a target.
import ./chance { Chance }
import ./definition { all_cases, covered_cases, more_never_hurts }
import ./forecast { Forecast }
import ./groups { Choice, Group, best_of_size, is_exact, is_unbeaten, no_list_does_better }
import ./lookout { Lookout }
import ./team { Team }

part proofs/plan

pub type Plan =
  | already_met
  | invite(List<Group>)     // the best group of each size that helps, ending with the suggested one
  | out_of_reach(Forecast)  // with every reserve invited

spec fn reaches(team: Team, invited: [Int], target: Chance) -> Bool {
  target.is_at_most(covered_cases(team, invited), all_cases(team.people))
}

// Each step is the best group of its size, and has a higher chance than any smaller group. The
// sizes rise, and one is only left out if no group of that size beats the step before it.
spec fn are_best_steps(team: Team, steps: [Group]) -> Bool {
  every at, step in steps {
    is_exact(team, step)
      and is_unbeaten(team, step.reserves, step.reserves.size)
      and last_of(steps[..at]).size < step.reserves.size
      and is_unbeaten(team, last_of(steps[..at]), step.reserves.size - 1)
  }
}

// Who is invited at the last of these steps. Before the first, it's nobody.
spec fn last_of(steps: [Group]) -> [Int] {
  if steps.last() is some(step) { step.reserves } else { [] }
}

// It really reaches the target. No fewer people do, and no others of that number do better.
spec fn is_fewest(team: Team, suggested: [Int], target: Chance) -> Bool {
  reaches(team, suggested, target) and every other: Choice {
    (if other.of.size < suggested.size { not reaches(team, other.of, target) })
      and if other.of.size == suggested.size {
        covered_cases(team, other.of) <= covered_cases(team, suggested)
      }
  }
}

pub fn Plan.of(team: Team, without_reserve: Forecast, target: Chance) -> Plan {
  proved require without_reserve.is_exact(team, [])
  claim (result is :already_met) == reaches(team, [], target)
  claim if result is :invite(steps) { not steps.is_empty() and are_best_steps(team, steps) }
  claim if result is :out_of_reach(forecast) { forecast.is_exact(team, team.reserves()) }

  // No favor is asked that isn't needed, and no way to reach the target is missed.
  claim if result is :invite(steps) { is_fewest(team, last_of(steps), target) }
  claim if result is :out_of_reach(_) {
    every other: Choice { not reaches(team, other.of, target) }
  }

  claim never panics except ["deep recursion"]
  claim terminates

  Forecast { total, covered, .. } = without_reserve
  if target.is_reached(covered, total) { return :already_met }

  everyone = team.reserves()
  var best = Group { reserves: [], covered }, steps = List<Group>()
  var lookout = Lookout.new(team, total, target)
  for smaller in 0..everyone.size {
    invariant is_exact(team, best)
      and best.reserves == last_of(steps)
      and best.reserves.size <= smaller

    // The table is right so far.
    invariant are_best_steps(team, steps) and steps.size <= smaller

    // The best of all the smaller groups falls short, so they all do.
    invariant is_unbeaten(team, best.reserves, smaller) and not reaches(team, best.reserves, target)

    size = smaller + 1
    spec before = best.reserves
    better = best_of_size(team, size, best, edit lookout) catch stopped {
      proof none_reach_if_all_cannot(team, everyone, target)
      return :out_of_reach(stopped.with_everyone)
    }

    best = better else continue
    steps.push(best)
    if target.is_reached(best.covered, total) {
      proof first_to_reach_is_fewest(team, before, best.reserves, target)
      return :invite(steps)
    }
  }

  proof none_this_small_reach(team, best.reserves, everyone.size, target)
  proof none_reach_if_all_cannot(team, everyone, target)
  :out_of_reach(Forecast.of(team, everyone))
}
