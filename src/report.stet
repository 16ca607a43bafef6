// Writes what the command prints.
import unicode { format_table }
import ./as_read
import ./chance { fraction, percentage }
import ./forecast { Forecast }
import ./names { printable }
import ./reserves { Advice }
import ./team { Team }

const what_short_means = """
  (Short means that one more person with the skill would fill another place.
  Several skills can be short at once.)

  """

pub fn write(team: Team) -> Text {
  advice = Advice.of(team)
  forecast = advice.without_reserve
  var parts = as_read.describe(team)
  parts.append([chances(forecast), shortages(team, forecast), suggestion(team, advice)])
  parts.join("\n")
}

fn chances(forecast: Forecast) -> Text {
  var rows = List<List<Text>>()
  for (outcome, part) in [("opening", forecast.covered), ("not opening", forecast.uncovered)] {
    exact = "exactly {fraction(part, forecast.total)}"
    rows.push(["Chance of {outcome}", percentage(part, forecast.total), exact])
  }

  format_table(rows, [:left, :right])
}

// Lists the skills that ever run short, with the most frequent first.
fn shortages(team: Team, forecast: Forecast) -> Text {
  if forecast.uncovered.is_zero() { return "No skill can run short.\n" }

  var ranked = List.filled_by(team.roles.size, role => (role, copy forecast.short[role]))
  ranked.retain(((_, weight)) => not weight.is_zero())
  ranked.sort_with((a, b) => a.1.compare(b.1) > 0)

  var rows: List<List<Text>> = [["Skill in short supply", "Chance", "Share of closures"]]
  for (role, weight) in ranked {
    share = percentage(weight, forecast.uncovered)
    rows.push([printable(team.roles[role].name), percentage(weight, forecast.total), share])
  }

  format_table(rows, [:left, :right, :right]) + what_short_means
}

// Names the best reserve, and then ranks them all.
fn suggestion(team: Team, advice: Advice) -> Text {
  if advice.invitations.is_empty() { return "The roster lists no reserves.\n" }
  best = advice.best else return "No single reserve would raise the chance of opening.\n"

  Forecast { total, covered: before, .. } = advice.without_reserve
  var rows: List<List<Text>> = [["If you invite", "Gain", "Chance of opening"]]
  for invitation in advice.invitations {
    rows.push([
      printable(team.people[invitation.reserve].name),
      percentage(invitation.covered.sub(before), total),
      percentage(invitation.covered, total),
      "exactly {fraction(invitation.covered, total)}",
    ])
  }

  name = printable(team.people[best.reserve].name)
  "Best reserve to invite: {name}\n\n{format_table(rows, [:left, :right, :right])}"
}
