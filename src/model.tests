// A slow and obvious version of SPEC.md for the tests to compare with. It calls none of the
// program's code.
import random

pub type Need = Int where 0 <= it <= 2

// Which of four roles someone can do.
pub type Abilities = [Bool; 4]

pub fn skills_of(abilities: Abilities) -> List<Int> {
  var skills = List<Int>()
  for role, is_able in abilities {
    if is_able { skills.push(role) }
  }

  skills
}

// Tries every way to give each person one role or none, and returns the fewest places left empty.
pub fn fewest_gaps(needs: [Int], crew: [List<Int>]) -> Int {
  skills = crew.first() else return needs.sum()
  var fewest = fewest_gaps(needs, crew[1..])
  for role in skills {
    if needs[role] == 0 { continue }
    var left = copy needs
    left[role] -= 1
    fewest = min(fewest, fewest_gaps(left, crew[1..]))
  }

  fewest
}

// A role is short if one more person with that skill would leave fewer places empty.
pub fn is_short(needs: [Int], crew: [List<Int>], role: Int) -> Bool {
  var larger = copy crew
  larger.push([role])
  fewest_gaps(needs, larger) < fewest_gaps(needs, crew)
}

// Each person's skills are the bits of a number.
pub type SkillBits = Int

// Gives the same answer as `fewest_gaps`, and is quick for a large crew. By Hall's theorem, it's
// the most that the places in any group of roles outnumber the people who can help with that group.
pub fn gaps_by_counting(needs: [Int], crew: [SkillBits]) -> Int {
  var most = 0
  for group in 0..(1 << needs.size) {
    var places = 0
    for role, need in needs { places += need * ((group >> role) & 1) }
    most = max(most, places - crew.count(skills => (skills & group) != 0))
  }

  most
}

pub fn is_short_by_counting(needs: [Int], crew: [SkillBits], role: Int) -> Bool {
  gaps_by_counting(needs, crew + [1 << role]) < gaps_by_counting(needs, crew)
}

pub fn bits_of(skills: [Int]) -> SkillBits { skills.sum(role => 1 << role) }

// Draws up to three different skills.
pub fn draw_skills(edit rng: random.Rng, role_count: Int) -> List<Int> {
  var skills = List<Int>()
  for _ in 0..3 {
    if rng.below(4) > 0 { skills.push_unique(rng.below(role_count)) }
  }

  skills
}

test "counting finds the same gaps as trying every way" (
  wanted: [Need; 4],
  people: List<Abilities>,
) {
  needs = wanted.map(need => Int(need))
  crew = people.first_items(7).map(skills_of)
  expect gaps_by_counting(needs, crew.map(skills => bits_of(skills))) == fewest_gaps(needs, crew)
}

pub type Quarters = Int where 0 <= it <= 4

// Someone for a test to generate. `ride` picks one of the people before them.
pub data Member { abilities: Abilities, quarters: Quarters, ride: u8?, is_reserve: Bool }

pub fn ride_of(members: [Member], at: Int) -> Int? {
  if at == 0 { none } else { members[at].ride.map(pick => Int(pick) % at) }
}

// Each chance is out of `total`, which is 4 to the power of the number of members.
pub data Odds { total: Int = 0, covered: Int = 0, short: [Int; 4] = [0; 4] }

// Goes through every set of people who are willing to come.
pub fn odds(needs: [Int], members: [Member], invited: [Int]) -> Odds {
  var sums = Odds {}
  for willing in 0..(1 << members.size) {
    var weight = 1, crew = List<List<Int>>()
    for at, member in members {
      weight *= if ((willing >> at) & 1) == 1 { member.quarters } else { 4 - member.quarters }
      if arrives(members, invited, willing, at) { crew.push(skills_of(member.abilities)) }
    }

    if weight == 0 { continue }
    sums.total += weight
    if fewest_gaps(needs, crew) == 0 { sums.covered += weight }
    for role in 0..needs.size {
      if is_short(needs, crew, role) { sums.short[role] += weight }
    }
  }

  sums
}

fn arrives(members: [Member], invited: [Int], willing: Int, at: Int) -> Bool {
  if ((willing >> at) & 1) == 0 or (members[at].is_reserve and not invited.has(at)) { return false }
  ride = ride_of(members, at) else return true
  arrives(members, invited, willing, ride)
}
