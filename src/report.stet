// Writes what the command prints.
import unicode { format_table }
import ./chance { fraction, percentage }
import ./forecast { Forecast }
import ./team { Team }

pub fn write(team: Team) -> Text {
  forecast = Forecast.of(team, none)
  chances(forecast)
}

fn chances(forecast: Forecast) -> Text {
  var rows = List<List<Text>>()
  for (outcome, part) in [("opening", forecast.covered), ("not opening", forecast.uncovered)] {
    exact = "exactly {fraction(part, forecast.total)}"
    rows.push(["Chance of {outcome}", percentage(part, forecast.total), exact])
  }

  format_table(rows, [:left, :right])
}
