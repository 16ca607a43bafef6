// Writes what the command prints.
import big { Integer }
import unicode { format_table }
import ./as_read
import ./chance { Chance, fraction, percentage }
import ./forecast { Forecast }
import ./groups { Group }
import ./names { printable }
import ./plan { Plan }
import ./reserves { Advice }
import ./team { Team }
import ./wording { counted, names_of }

const what_short_means = """
  (Short means that one more person with the skill would fill another place.
  Several skills can be short at once.)

  """

pub fn write(team: Team, target: Chance?) -> Text {
  advice = Advice.of(team)
  forecast = advice.without_reserve
  var parts: List<Text> = [
    as_read.heading(team),
    as_read.skill_counts(team),
    as_read.reserve_ride_lines(team),
    chances(forecast),
    shortages(team, forecast),
    suggestion(team, advice),
  ]
  if target is some(wanted) { parts.push(way_to_reach(team, forecast, wanted)) }
  parts.retain(part => not part.is_empty())
  parts.join("\n")
}

fn chances(forecast: Forecast) -> Text {
  var rows = List<List<Text>>()
  for (outcome, part) in [("opening", forecast.covered), ("not opening", forecast.uncovered)] {
    exact = "exactly {fraction(part, forecast.total)}"
    rows.push(["Chance of {outcome}", percentage(part, forecast.total), exact])
  }

  format_table(rows, [:left, :right])
}

fn shortages(team: Team, forecast: Forecast) -> Text {
  if forecast.uncovered.is_zero() { return "No skill can run short.\n" }
  shortage_table("Skill in short supply", team, forecast) + what_short_means
}

// Lists the skills that ever run short, with the most frequent first.
fn shortage_table(heading: Str, team: Team, forecast: Forecast) -> Text {
  var ranked = List.filled_by(team.roles.size, role => (role, copy forecast.short[role]))
  ranked.retain(((_, weight)) => not weight.is_zero())
  ranked.sort_with((a, b) => a.1.compare(b.1) > 0)

  var rows: List<List<Text>> = [[heading, "Chance", "Share of closures"]]
  for (role, weight) in ranked {
    share = percentage(weight, forecast.uncovered)
    rows.push([printable(team.roles[role].name), percentage(weight, forecast.total), share])
  }

  format_table(rows, [:left, :right, :right])
}

// Names the best reserve, and then ranks them all.
fn suggestion(team: Team, advice: Advice) -> Text {
  if advice.ranking.is_empty() {
    had_reserves = team.people.any(person => person.confirmation is :by_reserve)
    if had_reserves { return "No reserve is left to invite.\n" }
    return "The roster lists no reserves.\n"
  }

  best = advice.best else return "No single reserve would raise the chance of opening.\n"

  ranking = gains_table("If you invite", team, advice.without_reserve, advice.ranking)
  "Best reserve to invite: {names_of(team, best.reserves)}\n\n{ranking}"
}

fn way_to_reach(team: Team, without_reserve: Forecast, target: Chance) -> Text {
  proved require without_reserve.is_exact(team, [])

  wanted = with_exact(Integer.from_int(target.part), Integer.from_int(target.whole))
  answer: Text = match Plan.of(team, without_reserve, target) {
    :already_met => "Already met, with no reserve.\n"
    :invite(steps) => {
      group = steps[steps.size - 1].reserves
      gains = gains_table("Best group", team, without_reserve, steps)
      "Invite {counted(group.size, "reserve")}: {names_of(team, group)}\n\n{gains}"
    }
    :out_of_reach(with_everyone) => {
      highest = with_exact(with_everyone.covered, with_everyone.total)
      still_short = shortage_table("Still in short supply", team, with_everyone)
      "Out of reach. With every reserve invited: {highest}\n\n{still_short}"
    }
  }

  "Target: {wanted}\n{answer}"
}

// Has a row for each group, with what it gains over inviting nobody.
fn gains_table(heading: Str, team: Team, without_reserve: Forecast, groups: [Group]) -> Text {
  Forecast { total, covered: before, .. } = without_reserve
  var rows: List<List<Text>> = [[heading, "Gain", "Chance of opening"]]
  for group in groups {
    rows.push([
      names_of(team, group.reserves),
      percentage(group.covered.sub(before), total),
      percentage(group.covered, total),
      "exactly {fraction(group.covered, total)}",
    ])
  }

  format_table(rows, [:left, :right, :right])
}

fn with_exact(part: Integer, whole: Integer) -> Text {
  "{percentage(part, whole)}, exactly {fraction(part, whole)}"
}
