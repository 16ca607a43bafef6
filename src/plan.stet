// Works out the fewest reserves to invite for a target.
import big { Integer }
import ./forecast { Bounds, Forecast }
import ./groups { Group, best_of_size }
import ./target { Target }
import ./team { Team }

pub type Plan =
  | already_met
  | invite(List<Group>)     // the best group of each size that helps, ending with the suggested one
  | out_of_reach(Forecast)  // with every reserve invited

pub fn Plan.of(team: Team, without_reserve: Forecast, target: Target) -> Plan {
  Forecast { total, covered, .. } = without_reserve
  if target.is_reached(covered, total) { return :already_met }

  everyone = team.reserves()
  var best = Group { reserves: [], covered }, steps = List<Group>()
  var outlook = Outlook.unknown, last_group_count = 1.0
  for size in 1..=everyone.size {
    // A forecast with everyone invited can take far more time and memory than finding a small
    // group. So it's only made once bounds show that it's needed, and the bounds only get about as
    // much work as the last size took.
    if outlook is :unknown {
      max_width = last_group_count * F64(Bounds.of(team, best.reserves, Size.largest()).width)
      outlook = look_ahead(team, total, target, max_width)
      if outlook is :too_high {
        with_everyone = Forecast.of(team, everyone)
        if not target.is_reached(with_everyone.covered, total) {
          return :out_of_reach(with_everyone)
        }
      }
    }

    last_group_count *= F64(everyone.size - size + 1) / F64(size)
    best = best_of_size(team, size, best) else continue
    steps.push(best)
    if target.is_reached(best.covered, total) { return :invite(steps) }
  }

  :out_of_reach(Forecast.of(team, everyone))
}

// How the target compares with the chance if every reserve is invited.
type Outlook = unknown | within_reach | too_high

// Tries tighter and tighter bounds. Its answer only decides what's worked out next.
fn look_ahead(team: Team, total: Integer, target: Target, max_width: F64) -> Outlook {
  var width: Size = 1
  while F64(width) <= max_width {
    bounds = Bounds.of(team, team.reserves(), width)
    if target.is_reached(bounds.low, total) { return :within_reach }
    if not target.is_reached(bounds.high, total) { return :too_high }
    width = Size.of(width * 2) else break
  }

  :unknown
}
