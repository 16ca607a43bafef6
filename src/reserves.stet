// Works out which reserve to invite.
import big { Integer }
import ./forecast { Forecast, covered_cases, covered_weight }
import ./team { Team }

// The weight of the covered turnouts if the person at this position is invited. Every forecast for
// a team has the same total, so weights compare as chances do.
pub data Invitation { reserve: Int, line: Int, covered: Integer }

pub type Advice {
  pub readonly without_reserve: Forecast,
  pub readonly invitations: List<Invitation>,  // from the most help to the least
  pub readonly best: Invitation?,              // none if no reserve would raise the chance
}

// The invitation is for a reserve, and has the chance that inviting them really gives.
spec fn is_exact(team: Team, invitation: Invitation) -> Bool {
  team.people.get(invitation.reserve) is some(person)
    and person.is_reserve
    and invitation.line == person.line
    and invitation.covered.value() == covered_cases(team, [invitation.reserve])
}

// `best` beats inviting nobody, and no reserve beats it. If it's none, then
// none of them beats inviting nobody.
spec fn is_best(team: Team, best: Invitation?) -> Bool {
  highest = covered_cases(team, if best is some(top) { [top.reserve] } else { [] })
  (if best is some(chosen) { is_exact(team, chosen) and highest > covered_cases(team, []) })
    and every other, person in team.people {
      if person.is_reserve { covered_cases(team, [other]) <= highest }
    }
}

// The higher chance wins, and a tie goes to whoever the roster lists first.
spec fn beats(a: Invitation, b: Invitation) -> Bool {
  a.covered.value() > b.covered.value()
    or (a.covered.value() == b.covered.value() and a.line < b.line)
}

// Each reserve before position `end` is there once, with their exact chance, and nobody else is.
spec fn lists_reserves_before(team: Team, invitations: [Invitation], end: Int) -> Bool {
  (every invitation in invitations { is_exact(team, invitation) })
    and every at, person in team.people {
      invitations.count(each => each.reserve == at) == Int(at < end and person.is_reserve)
    }
}

// Nobody is listed below someone whom they beat.
spec fn is_ranked(invitations: [Invitation]) -> Bool {
  every lower, invitation in invitations {
    every higher in 0..lower { not beats(invitation, invitations[higher]) }
  }
}

pub fn Advice.of(team: Team) -> Advice {
  claim result.without_reserve.is_exact(team, [])
  claim lists_reserves_before(team, result.invitations, team.people.size)
  claim is_ranked(result.invitations)

  // The suggested reserve raises the exact chance, and at least as much as any other.
  claim is_best(team, result.best)
  claim result.best is none or result.best == result.invitations.first()

  claim never panics except ["deep recursion"]
  claim terminates

  without_reserve = Forecast.of(team, [])
  unranked = invite_each(team)
  invitations = ranked(unranked)
  proof top_is_highest(team, invitations)
  best = top_if_helpful(invitations, without_reserve.covered)
  Advice { without_reserve, invitations, best }
}

fn invite_each(team: Team) -> List<Invitation> {
  claim lists_reserves_before(team, result, team.people.size)

  var invitations = List<Invitation>()
  for reserve, person in team.people {
    if person.is_reserve {
      covered = covered_weight(team, [reserve], _ => {})
      invitations.push(Invitation { reserve, line: person.line, covered })
    }
  }

  invitations
}

fn ranked(invitations: [Invitation]) -> List<Invitation> {
  claim is_permutation(result, invitations) and is_ranked(result)

  var sorted = copy invitations
  sorted.sort_with((a, b) => ranks_above(a, b))
  sorted
}

fn ranks_above(a: Invitation, b: Invitation) -> Bool {
  claim result == beats(a, b)
  claim never panics
  claim terminates

  order = a.covered.compare(b.covered)
  order > 0 or (order == 0 and a.line < b.line)
}

fn top_if_helpful(invitations: [Invitation], covered_without: Integer) -> Invitation? {
  top = try invitations.first()
  if top.covered.compare(covered_without) > 0 { top } else { none }
}

proof fn top_is_highest(team: Team, invitations: [Invitation]) {
  require lists_reserves_before(team, invitations, team.people.size), is_ranked(invitations)
  claim every at, person in team.people {
    if person.is_reserve {
      invitations.first() is some(top) and covered_cases(team, [at]) <= top.covered.value()
    }
  } by {
    count_range(invitations, each => each.reserve == at)
  }
}
