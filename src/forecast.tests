import ./model
import ./samples { positions_of, team_of, team_of_members, volunteer }
import ./team { Person }

fn chance(team: Team, invited: [Int] = []) -> Text {
  forecast = Forecast.of(team, invited)
  "{forecast.covered}/{forecast.total}"
}

test "two drivers who travel apart are safer than two who share a ride" {
  expect chance(team_of([1], [volunteer(1, 2, [0]), volunteer(1, 2, [0])])) == "3/4"
  expect chance(team_of([1], [volunteer(1, 2, [0]), volunteer(1, 2, [0], ride: 0)])) == "2/4"
}

test "a passenger's passenger needs both rides" {
  people = [volunteer(1, 2, []), volunteer(2, 3, [], ride: 0), volunteer(4, 5, [0], ride: 1)]
  expect chance(team_of([1], people)) == "8/30"
}

test "a reserve and their passengers only come if the reserve is invited" {
  reserve = Person { ..volunteer(1, 2, []), is_reserve: true }
  team = team_of([1], [reserve, volunteer(1, 1, [0], ride: 0)])
  expect chance(team) == "0/2"
  expect chance(team, [0]) == "1/2"
}

test "a reserve who rides with a reserve only comes if both are invited" {
  ride = Person { ..volunteer(1, 2, []), is_reserve: true }
  team = team_of([1], [ride, Person { ..volunteer(2, 3, [0], ride: 0), is_reserve: true }])
  expect chance(team, [0]) == "0/6" and chance(team, [1]) == "0/6"
  expect chance(team, [0, 1]) == "2/6"
}

test "with nobody on the team, a shift only opens if it needs nobody" {
  expect chance(team_of([1], [])) == "0/1"
  expect chance(team_of([0], [])) == "1/1"
}

test "a chance that's too close to one for a float is still exact" {
  forecast = Forecast.of(team_of([1], List.filled(100, volunteer(9, 10, [0]))), [])
  expect forecast.total == Integer.from_int(10).pow(100)
  expect forecast.uncovered == Integer.from_int(1)
}

test "every chance matches the model, whoever is invited" (
  wanted: [model.Need; 4],
  drawn: List<model.Member>,
  is_asked: [Bool; 6],
) {
  needs = wanted.map(need => Int(need))
  members = drawn.first_items(6)
  invited = positions_of(is_asked)
  forecast = Forecast.of(team_of_members(needs, members), invited)
  odds = model.odds(needs, members, invited)

  expect forecast.total.to_int() == odds.total
  expect forecast.covered.to_int() == odds.covered
  expect forecast.uncovered.to_int() == odds.total - odds.covered
  for role in 0..4 { expect forecast.short[role].to_int() == odds.short[role] }
}
