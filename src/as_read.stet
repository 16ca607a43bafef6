// Describes the team as it was read, so that the coordinator can see a slip in a valid roster.
import unicode { format_table }
import ./names { printable }
import ./team { Person, Team }
import ./wording { counted, names_of }

// The report's first lines: how many people there are, and who has confirmed.
pub fn heading(team: Team) -> Text {
  head_counts(team) + confirmed_names(team) + confirmed_passenger_lines(team)
}

fn head_counts(team: Team) -> Text {
  volunteers = counted(team.people.count(person => not person.is_reserve), "volunteer")
  reserves = counted(team.people.count(person => person.is_reserve), "reserve")
  passengers = counted(team.people.count(person => person.ride is not none), "passenger")
  "Team as read: {volunteers} and {reserves}, including {passengers}\n"
}

// Lists those who have confirmed, in the roster's order.
fn confirmed_names(team: Team) -> Text {
  var confirmed = List.filled_by(team.people.size, at => at)
  confirmed.retain(at => team.people[at].has_confirmed())
  confirmed.sort_by(at => team.people[at].line)
  if confirmed.is_empty() { return "" }
  "Confirmed: {names_of(team, confirmed)}\n"
}

pub fn skill_counts(team: Team) -> Text {
  var rows: List<List<Text>> = [["Skill", "Places", "Volunteers", "Reserves"]]
  for skill, role in team.roles {
    volunteers = team.people.count(person => not person.is_reserve and person.skills.has(skill))
    reserves = team.people.count(person => person.is_reserve and person.skills.has(skill))
    rows.push([printable(role.name), "{role.need}", "{volunteers}", "{reserves}"])
  }

  format_table(rows, [:left, :right, :right, :right])
}

// Has a line for each person whose ride depends on a reserve.
pub fn reserve_ride_lines(team: Team) -> Text {
  var lines = ""
  for (at, ride) in depending_on(team, person => person.is_reserve) {
    lines.add("{names_of(team, [at])} can only come if {names_of(team, [ride])} is invited.\n")
  }

  lines
}

// Has a line for each person who has confirmed, but may still be absent.
fn confirmed_passenger_lines(team: Team) -> Text {
  var lines = ""
  for (at, ride) in depending_on(team, may_stay_away) {
    if not team.people[at].has_confirmed() { continue }
    passenger = names_of(team, [at])
    lines.add("{passenger} has confirmed, but can only come if {names_of(team, [ride])} does.\n")
  }

  lines
}

fn may_stay_away(person: Person) -> Bool {
  person.is_reserve or person.attendance.part < person.attendance.whole
}

// Pairs each person with the first who counts among their ride, their ride's ride and so on, if any
// does. The pairs are of positions, and are in the roster's order.
fn depending_on(team: Team, counts: fn(Person) -> Bool) -> List<(Int, Int)> {
  var nearest = List<Int?>(), pairs = List<(Int, Int)>()
  for at, person in team.people {
    nearest.push(match person.ride {
      none => none
      some(ride) => if counts(team.people[ride]) { ride } else { nearest[ride] }
    })

    if nearest[at] is some(ride) { pairs.push((at, ride)) }
  }

  pairs.sorted_by(pair => team.people[pair.0].line)
}
