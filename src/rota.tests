import ./model

const driver = 0
const first_aider = 1
const cook = 2

test "one person with two skills fills one role, and leaves both short" {
  crew: List<Skills> = [[driver, first_aider], [cook]]
  rota = fullest_rota([1, 1, 1], crew)
  expect rota == [driver, cook]
  expect short_roles([1, 1, 1], crew, rota) == [true, true, false]
}

test "people move aside for someone with fewer skills" {
  crew: List<Skills> = [[driver, first_aider], [first_aider, cook], [driver]]
  expect fullest_rota([1, 1, 1], crew) == [first_aider, cook, driver]
}

test "a spare person takes no role" {
  expect fullest_rota([0, 0, 2], [[cook], [driver], [cook], [cook]]) == [cook, none, cook, none]
}

test "the rota and its short roles match the model" (
  wanted: [model.Need; 4],
  people: List<model.Abilities>,
) {
  needs = wanted.map(need => Int(need))
  crew = people.first_items(7).map(model.skills_of)
  rota = fullest_rota(needs, crew)

  for person, taken in rota {
    if taken is some(role) { expect crew[person].has(role) }
  }

  expect needs.sum() - rota.count(taken => taken is not none) == model.fewest_gaps(needs, crew)
  for role, is_short in short_roles(needs, crew, rota) {
    expect head_count(rota, role) <= needs[role]
    expect is_short == model.is_short(needs, crew, role)
  }
}
