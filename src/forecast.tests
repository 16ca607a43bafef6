import ./model
import ./samples { team_of, team_of_members, volunteer }

fn chance(team: Team, invited: Int? = none) -> Text {
  forecast = Forecast.of(team, invited)
  "{forecast.covered}/{forecast.total}"
}

test "two drivers who travel apart are safer than two who share a ride" {
  expect chance(team_of([1], [volunteer(1, 2, [0]), volunteer(1, 2, [0])])) == "3/4"
  expect chance(team_of([1], [volunteer(1, 2, [0]), volunteer(1, 2, [0], ride: 0)])) == "2/4"
}

test "a passenger's passenger needs both rides" {
  people = [volunteer(1, 2, []), volunteer(2, 3, [], ride: 0), volunteer(4, 5, [0], ride: 1)]
  expect chance(team_of([1], people)) == "8/30"
}

test "a reserve and their passengers only come if the reserve is invited" {
  reserve = Person { ..volunteer(1, 2, []), is_reserve: true }
  team = team_of([1], [reserve, volunteer(1, 1, [0], ride: 0)])
  expect chance(team) == "0/2"
  expect chance(team, 0) == "1/2"
}

test "with nobody on the team, a shift only opens if it needs nobody" {
  expect chance(team_of([1], [])) == "0/1"
  expect chance(team_of([0], [])) == "1/1"
}

test "a chance that's too close to one for a float is still exact" {
  forecast = Forecast.of(team_of([1], List.filled(100, volunteer(9, 10, [0]))), none)
  expect forecast.total == Integer.from_int(10).pow(100)
  expect forecast.uncovered == Integer.from_int(1)
}

test "every chance matches the model" (wanted: [model.Need; 4], drawn: List<model.Member>) {
  needs = wanted.map(need => Int(need))
  members = drawn.first_items(6)
  invited = members.find_where(member => member.is_reserve)
  forecast = Forecast.of(team_of_members(needs, members), invited)
  odds = model.odds(needs, members, invited)

  expect forecast.total.to_int() == odds.total
  expect forecast.covered.to_int() == odds.covered
  expect forecast.uncovered.to_int() == odds.total - odds.covered
  for role in 0..4 { expect forecast.short[role].to_int() == odds.short[role] }
}

test "dropping hopeless turnouts gives the full forecast's chance" (
  wanted: [model.Need; 4],
  drawn: List<model.Member>,
) {
  team = team_of_members(wanted.map(need => Int(need)), drawn.first_items(12))
  for invited in 0..team.people.size {
    expect covered_weight(team, invited) == Forecast.of(team, invited).covered
  }
}

test "a turnout is kept while the invited reserve could still fill its last place" {
  reserve = Person { ..volunteer(1, 2, [0]), is_reserve: true }
  team = team_of([2], [volunteer(1, 1, [0]), volunteer(0, 1, [0]), reserve])
  expect covered_weight(team, 2).to_int() == 1
  expect covered_weight(team, none).is_zero()
}
