import ./forecast { Forecast }
import ./model
import ./samples { positions_of, team_of, team_of_members, volunteer }

test "dropping hopeless turnouts gives the full forecast's chance" (
  wanted: [model.Need; 4],
  drawn: List<model.Member>,
  is_asked: [Bool; 12],
) {
  team = team_of_members(wanted.map(need => Int(need)), drawn.first_items(12))
  for invited in List.filled_by(team.people.size, at => copy [at][..]) + [positions_of(is_asked)] {
    expect covered_weight(team, invited) == Forecast.of(team, invited).covered
  }
}

test "a turnout is kept while the invited reserve could still fill its last place" {
  reserve = Person { ..volunteer(1, 2, [0]), is_reserve: true }
  team = team_of([2], [volunteer(1, 1, [0]), volunteer(0, 1, [0]), reserve])
  expect covered_weight(team, [2]).to_int() == 1
  expect covered_weight(team, []).is_zero()
}
