import random
import ./model

const driver = 0
const first_aider = 1
const cook = 2

fn after(needs: [Int], crew: [Skills]) -> Shortfall {
  var shortfall = Shortfall.new(needs)
  for skills in crew { shortfall = shortfall.joined_by(skills) }
  shortfall
}

test "one person can't be both the driver and the first aider" {
  expect not after([1, 1], [[driver, first_aider]]).is_covered()
  expect after([1, 1], [[driver, first_aider], [driver]]).is_covered()
}

test "turnouts that lack the same thing are equal" {
  expect after([1, 1, 2], [[driver], [first_aider, driver], [cook]])
    == after([1, 1, 2], [[cook, driver], [driver], [first_aider], [driver]])
}

test "needs that add up to more than an Int are simply not covered" {
  expect not after([Int.max_value(), Int.max_value()], [[driver]]).is_covered()
}

test "the check refuses a rota that doesn't settle a role" {
  expect settles([1, 1], [[driver]], [driver], [false, true])
  expect not settles([2, 1], [[driver]], [driver], [false, true])  // There are too few drivers.
  expect not settles([1, 0], [[first_aider]], [driver], [false, false])  // They can't drive.
  expect not settles([1, 1], [[driver, first_aider]], [driver], [false, true])  // They could move.
}

test "each arrival leaves the shortfall that the model finds" (
  wanted: [model.Need; 4],
  people: List<model.Abilities>,
) {
  needs = wanted.map(need => Int(need))
  crew = people.first_items(7).map(model.skills_of)
  for arrived in 0..=crew.size {
    shortfall = after(needs, crew[..arrived])
    expect shortfall.is_covered() == (model.fewest_gaps(needs, crew[..arrived]) == 0)
    for role in 0..needs.size {
      expect shortfall.is_short_of(role) == model.is_short(needs, crew[..arrived], role)
    }
  }
}

test "the model agrees on up to 50 arrivals, eight roles and six places in a role" (seed: u64) {
  var rng = random.new(seed)
  needs = List.filled_by(1 + rng.below(8), _ => rng.below(7))
  var shortfall = Shortfall.new(needs), crew = List<model.SkillBits>()
  for _ in 0..50 {
    skills = model.draw_skills(edit rng, needs.size)
    shortfall = shortfall.joined_by(skills)
    crew.push(model.bits_of(skills))

    expect shortfall.is_covered() == (model.gaps_by_counting(needs, crew) == 0)
    if shortfall.is_covered() { break }
    for role in 0..needs.size {
      expect shortfall.is_short_of(role) == model.is_short_by_counting(needs, crew, role)
    }
  }
}
