// Works out the fewest reserves to invite for a target.
import ./forecast { Forecast }
import ./groups { Group, best_of_size }
import ./target { Target }
import ./team { Team }

pub type Plan =
  | already_met
  | invite(List<Group>)     // the best group of each size that helps, ending with the suggested one
  | out_of_reach(Forecast)  // with every reserve invited

pub fn Plan.of(team: Team, without_reserve: Forecast, target: Target) -> Plan {
  Forecast { total, covered, .. } = without_reserve
  if target.is_reached(covered, total) { return :already_met }

  everyone = team.reserves()
  var best = Group { reserves: [], covered }, steps = List<Group>()
  for size in 1..=everyone.size {
    best = best_of_size(team, size, best) else continue
    steps.push(best)
    if target.is_reached(best.covered, total) { return :invite(steps) }
  }

  :out_of_reach(Forecast.of(team, everyone))
}
