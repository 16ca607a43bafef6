// Estimates processor time, so that a target's search can be paced without a clock. A poor estimate
// could cost time or memory, but never changes an answer.
import ./team { Team }
import ./turnouts { Weights, ways_to_come }

// One unit is roughly the time that it takes to copy and hash one helper in a turnout.
pub type Work = F64

// Beyond its helpers, a turnout has needs, absent rides and a weight, which count as five more.
const turnout_overhead = 5.0

// If the person may come, the helpers are matched to the roles again, and a second turnout is made.
// That counts as five times the work of only carrying a turnout over.
const matching_factor = 5.0

// The work of splitting each turnout by whether the person at this position comes.
pub fn work_to_weigh(team: Team, invited: [Int], at: Int, weights: Weights) -> Work {
  is_invited = invited.has(at)
  var work = 0.0
  for turnout, _ in weights {
    to_carry_over = turnout_overhead + F64(turnout.shortfall.helpers.size)
    may_come = ways_to_come(team.people[at], is_invited, turnout.absent_rides) > 0
    work += if may_come { to_carry_over * matching_factor } else { to_carry_over }
  }

  work
}

// The work of seeing whether a group of this size passes someone over, which compares each person
// in the team with each member. It's counted so that groups that aren't weighed aren't free.
pub fn work_to_screen(team: Team, group_size: Int) -> Work {
  F64(team.people.size) * F64(group_size)
}
