// Looks for any group that reaches a target, by adding whoever seems to be needed most.
//
// It's never suggested. It only shows that the target is within reach, which bounds can't do if
// inviting everyone leaves nothing to spare.
import ./chance { Chance }
import ./forecast { Forecast }
import ./team { Team }
import ./work { Work }

pub type Hunch { invited: List<Int> }

type OutOfWork {}

pub fn Hunch.new() -> Hunch { Hunch { invited: [] } }

// Returns true if it gets to a group that reaches the target, with at most this much more work.
pub fn Hunch.follow(edit self, team: Team, target: Chance, max_work: Work) -> Bool {
  claim never panics except ["deep recursion"]
  claim terminates

  var work = 0.0
  for _ in 0..=team.people.size {
    forecast = Forecast.in_steps(team, @invited, step => {
      work += step
      if work > max_work { fail OutOfWork {} }
    }) catch _ {
      return false
    }

    if target.is_reached(forecast.covered, forecast.total) { return true }

    needed = most_needed(team, Set.of(@invited), forecast)
    if needed.is_empty() { return false }
    @invited.append(needed)
  }

  false
}

// Picks the likeliest person to fill a shortage, among those who can't come yet. Returns the
// reserves that it takes to bring them.
fn most_needed(team: Team, invited: Set<Int>, forecast: Forecast) -> List<Int> {
  proved require forecast.short.size == team.roles.size

  shortages = forecast.short.map(weight => weight.divide_to_float(forecast.total))
  var best = List<Int>(), most_help = 0.0
  for at, person in team.people {
    var help = person.skills.filter_map(skill => shortages[skill]).sum()
    var reserves = List<Int>(), next: Int? = at
    while next is some(leg) {
      invariant if next is some(ride) { 0 <= ride <= at }
      decreases (next else -1) + 1

      traveler = team.people[leg]
      help *= F64(traveler.attendance.part) / F64(traveler.attendance.whole)
      if traveler.is_reserve and not invited.has(leg) { reserves.push(leg) }
      next = traveler.ride
    }

    if help > most_help and not reserves.is_empty() { (best, most_help) = (reserves, help) }
  }

  best
}
