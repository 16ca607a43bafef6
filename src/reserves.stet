// Works out which reserve to invite.
import big { Integer }
import ./forecast { Forecast, all_cases, covered_cases, short_cases }
import ./team { Team }

// The weight of the covered turnouts if the person at this position is invited. Every forecast for
// a team has the same total, so weights compare as chances do.
pub data Invitation { reserve: Int, covered: Integer }

pub type Advice {
  pub readonly without_reserve: Forecast,
  pub readonly invitations: List<Invitation>,
  pub readonly best: Invitation?,  // none if no reserve would raise the chance
}

// The invitation is for a reserve, and has the chance that inviting them really gives.
spec fn is_exact(team: Team, invitation: Invitation) -> Bool {
  team.people.get(invitation.reserve) is some(person)
    and person.is_reserve
    and invitation.covered.value() == covered_cases(team, invitation.reserve)
}

// `best` beats inviting nobody, and no reserve before position `end` beats it. If it's none, then
// none of them beats inviting nobody.
spec fn is_best_before(team: Team, best: Invitation?, end: Int) -> Bool {
  highest = covered_cases(team, best?.reserve)
  (if best is some(chosen) {
    is_exact(team, chosen) and highest > covered_cases(team, none)
  })
    and every other, person in team.people {
      if other < end and person.is_reserve { covered_cases(team, other) <= highest }
    }
}

pub fn Advice.of(team: Team) -> Advice {
  claim result.without_reserve.covered.value() == covered_cases(team, none)
  claim result.without_reserve.total.value() == all_cases(team.people)
  claim result.without_reserve.short.size == team.roles.size
  claim every role, weight in result.without_reserve.short {
    weight.value() == short_cases(team, none, role)
  }

  claim every invitation in result.invitations { is_exact(team, invitation) }

  // The suggested reserve raises the exact chance, and at least as much as any other.
  claim is_best_before(team, result.best, team.people.size)

  claim never panics except ["deep recursion"]
  claim terminates

  without_reserve = Forecast.of(team, none)
  var invitations = List<Invitation>(), best: Invitation? = none
  for reserve, person in team.people {
    // The best so far is the best of the reserves who have been tried.
    invariant is_best_before(team, best, reserve)

    if not person.is_reserve { continue }
    invitation = Invitation { reserve, covered: Forecast.of(team, reserve).covered }
    is_best = match best {
      none => invitation.covered.compare(without_reserve.covered) > 0
      some(rival) => ranks_above(team, invitation, rival)
    }

    if is_best { best = invitation }
    invitations.push(invitation)
  }

  Advice { without_reserve, invitations, best }
}

// The higher chance wins, and a tie goes to whoever the roster lists first.
pub fn ranks_above(team: Team, a: Invitation, b: Invitation) -> Bool {
  order = a.covered.compare(b.covered)
  order > 0 or (order == 0 and team.people[a.reserve].line < team.people[b.reserve].line)
}
