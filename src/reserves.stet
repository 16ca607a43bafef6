// Works out which reserve to invite.
import big { Integer }
import ./forecast { Forecast }
import ./team { Team }

// The weight of the covered turnouts if the person at this position is invited. Every forecast for
// a team has the same total, so weights compare as chances do.
pub data Invitation { reserve: Int, covered: Integer }

pub type Advice {
  pub readonly without_reserve: Forecast,
  pub readonly invitations: List<Invitation>,
  pub readonly best: Invitation?,  // none if no reserve would raise the chance
}

pub fn Advice.of(team: Team) -> Advice {
  without_reserve = Forecast.of(team, none)
  var invitations = List<Invitation>(), best: Invitation? = none
  for reserve, person in team.people {
    if not person.is_reserve { continue }
    invitation = Invitation { reserve, covered: Forecast.of(team, reserve).covered }
    is_best = match best {
      none => invitation.covered.compare(without_reserve.covered) > 0
      some(rival) => ranks_above(team, invitation, rival)
    }

    if is_best { best = invitation }
    invitations.push(invitation)
  }

  Advice { without_reserve, invitations, best }
}

// The higher chance wins, and a tie goes to whoever the roster lists first.
pub fn ranks_above(team: Team, a: Invitation, b: Invitation) -> Bool {
  order = a.covered.compare(b.covered)
  order > 0 or (order == 0 and team.people[a.reserve].line < team.people[b.reserve].line)
}
