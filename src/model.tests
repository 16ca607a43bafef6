// A slow and obvious version of SPEC.md for the tests to compare with. It calls none of the
// program's code.

pub type Need = Int where 0 <= it <= 2

// Which of four roles someone can do.
pub type Abilities = [Bool; 4]

pub fn skills_of(abilities: Abilities) -> List<Int> {
  var skills = List<Int>()
  for role, is_able in abilities {
    if is_able { skills.push(role) }
  }

  skills
}

// Tries every way to give each person one role or none, and returns the fewest places left empty.
pub fn fewest_gaps(needs: [Int], crew: [List<Int>]) -> Int {
  skills = crew.first() else return needs.sum()
  var fewest = fewest_gaps(needs, crew[1..])
  for role in skills {
    if needs[role] == 0 { continue }
    var left = copy needs
    left[role] -= 1
    fewest = min(fewest, fewest_gaps(left, crew[1..]))
  }

  fewest
}

// A role is short if one more person with that skill would leave fewer places empty.
pub fn is_short(needs: [Int], crew: [List<Int>], role: Int) -> Bool {
  var larger = copy crew
  larger.push([role])
  fewest_gaps(needs, larger) < fewest_gaps(needs, crew)
}
