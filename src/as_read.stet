// Describes the team as it was read, so that the coordinator can see a slip in a valid roster.
import unicode { format_table }
import ./names { printable }
import ./team { Team }

// The parts that a report begins with.
pub fn describe(team: Team) -> List<Text> {
  heading = head_counts(team) + confirmed_names(team)
  [heading, skill_counts(team), dependents(team)].filter(text => not text.is_empty())
}

fn head_counts(team: Team) -> Text {
  volunteers = counted(team.people.count(person => not person.is_reserve), "volunteer")
  reserves = counted(team.people.count(person => person.is_reserve), "reserve")
  passengers = counted(team.people.count(person => person.ride is not none), "passenger")
  "Team as read: {volunteers} and {reserves}, including {passengers}\n"
}

// Lists those who have confirmed, in the roster's order.
fn confirmed_names(team: Team) -> Text {
  confirmed = team.people.filter(person => person.has_confirmed()).sorted_by(person => person.line)
  if confirmed.is_empty() { return "" }
  "Confirmed: {confirmed.map(person => printable(person.name)).join(", ")}\n"
}

// Unlike `with_noun`, this puts no commas in the number, since the report's others have none.
pub fn counted(count: Int, noun: Str) -> Text {
  "{count} {noun}{if count == 1 { "" } else { "s" }}"
}

fn skill_counts(team: Team) -> Text {
  var rows: List<List<Text>> = [["Skill", "Places", "Volunteers", "Reserves"]]
  for skill, role in team.roles {
    volunteers = team.people.count(person => not person.is_reserve and person.skills.has(skill))
    reserves = team.people.count(person => person.is_reserve and person.skills.has(skill))
    rows.push([printable(role.name), "{role.need}", "{volunteers}", "{reserves}"])
  }

  format_table(rows, [:left, :right, :right, :right])
}

// Has a line for each person whose ride depends on a reserve, in the roster's order.
fn dependents(team: Team) -> Text {
  var lines = List<(Int, Text)>()
  for at, depends_on in nearest_reserves(team) {
    reserve = team.people[depends_on else continue]
    person = team.people[at]
    line = "{printable(person.name)} can only come if {printable(reserve.name)} is invited.\n"
    lines.push((person.line, line))
  }

  lines.sort_by(each => each.0)
  lines.map(each => each.1).join("")
}

// For each person, the position of the first reserve among their ride, their ride's ride and so on.
fn nearest_reserves(team: Team) -> List<Int?> {
  var nearest = List<Int?>()
  for person in team.people {
    nearest.push(match person.ride {
      none => none
      some(ride) => if team.people[ride].is_reserve { ride } else { nearest[ride] }
    })
  }

  nearest
}
