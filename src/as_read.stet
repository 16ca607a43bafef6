// Describes the team as it was read, so that the coordinator can see a slip in a valid roster.
import unicode { format_table }
import ./names { printable }
import ./team { Team }

// The parts that a report begins with.
pub fn describe(team: Team) -> List<Text> { [head_counts(team), skill_counts(team)] }

fn head_counts(team: Team) -> Text {
  volunteers = counted(team.people.count(person => not person.is_reserve), "volunteer")
  reserves = counted(team.people.count(person => person.is_reserve), "reserve")
  passengers = counted(team.people.count(person => person.ride is not none), "passenger")
  "Team as read: {volunteers} and {reserves}, including {passengers}\n"
}

// Unlike `with_noun`, this puts no commas in the number, since the report's others have none.
fn counted(count: Int, noun: Str) -> Text { "{count} {noun}{if count == 1 { "" } else { "s" }}" }

fn skill_counts(team: Team) -> Text {
  var rows: List<List<Text>> = [["Skill", "Places", "Volunteers", "Reserves"]]
  for skill, role in team.roles {
    volunteers = team.people.count(person => not person.is_reserve and person.skills.has(skill))
    reserves = team.people.count(person => person.is_reserve and person.skills.has(skill))
    rows.push([printable(role.name), "{role.need}", "{volunteers}", "{reserves}"])
  }

  format_table(rows, [:left, :right, :right, :right])
}
