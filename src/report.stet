// Writes what the command prints.
import unicode { format_table }
import ./chance { fraction, percentage }
import ./forecast { Forecast }
import ./team { Team }

pub fn write(team: Team) -> Text {
  forecast = Forecast.of(team, none)
  [chances(forecast), shortages(team, forecast)].join("\n")
}

fn chances(forecast: Forecast) -> Text {
  var rows = List<List<Text>>()
  for (outcome, part) in [("opening", forecast.covered), ("not opening", forecast.uncovered)] {
    exact = "exactly {fraction(part, forecast.total)}"
    rows.push(["Chance of {outcome}", percentage(part, forecast.total), exact])
  }

  format_table(rows, [:left, :right])
}

// Lists the skills that ever run short, with the most frequent first.
fn shortages(team: Team, forecast: Forecast) -> Text {
  if forecast.uncovered.is_zero() { return "No skill can run short.\n" }

  var ranked = List.filled_by(team.roles.size, role => (role, copy forecast.short[role]))
  ranked.retain(((_, weight)) => not weight.is_zero())
  ranked.sort_with((a, b) => a.1.compare(b.1) > 0)

  var rows: List<List<Text>> = [["Skill in short supply", "Chance", "Share of closures"]]
  for (role, weight) in ranked {
    share = percentage(weight, forecast.uncovered)
    rows.push([team.roles[role].name, percentage(weight, forecast.total), share])
  }

  format_table(rows, [:left, :right, :right])
}
