import ./roster

const hidden_nurse = """
  role cook: 1
  role nurse: 1
  volunteer Ann: 100%, cook
  volunteer Bo: 50%, nurse, rides with Cy
  reserve Cy: 50%, rides with Di
  reserve Di: 50%
  reserve Ed: 100%, cook
  """

test "a hunch invites the rides of whoever is needed, and goes on when it's given more work" {
  team = roster.parse(hidden_nurse)
  target = Chance { part: 1, whole: 8 }
  var hunch = Hunch.new()
  expect not hunch.follow(team, target, 1.0)
  expect hunch.follow(team, target, F64.infinity())
  expect hunch.invited.map(at => team.people[at].name).join(" ") == "Cy Di"
}

test "a hunch gives up on a target that's out of reach" {
  var hunch = Hunch.new()
  expect not hunch.follow(roster.parse(hidden_nurse), Chance { part: 1, whole: 7 }, F64.infinity())
}
