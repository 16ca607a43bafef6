// What a turnout still lacks, with everything that can't matter any more left out.
//
// Once some roles can be filled by people who are no use anywhere else, neither those roles nor
// those people can change what happens when more arrive. Dropping them makes many turnouts look the
// same, so that they can be weighed together.
import ./rota { Skills, can_fill, fullest_rota, head_count, one_less, short_roles }
import ./rota {
  Places, Reshuffle, are_roles, are_short_roles, fills_all_but, heads, is_in, is_placed_in,
  is_valid, is_well_formed, lacks, lacks_only_what_it_needs, leaves_a_place, makes_room,
  order_is_ignored, places_filled, stand_ins, stand_ins_finish, takes_a_person_for_each_place,
}

part proofs/shortfall

pub type Shortfall {
  // How many people each role takes, or 0 once the role is settled.
  pub readonly needs: List<Int>,
  // The skills of those who can help with the other roles, sorted so that equal crews are equal.
  pub readonly helpers: List<Skills>,
}
  claim is_well_formed(@needs, @helpers)
  claim every role, need in @needs { (need > 0) == lacks(@needs, @helpers, role) }
  // Until every role is settled, there are more places than helpers.
  claim if any need in @needs { need > 0 } { @helpers.size < @needs.sum() }

// Any number of people who might still arrive.
pub spec data Latecomers { crew: List<Skills> }

// Whoever else arrives, one crew can fill its needs just when the other can.
pub spec fn are_alike(needs: [Int], crew: [Skills], other_needs: [Int], others: [Skills]) -> Bool {
  every late: Latecomers {
    can_fill(needs, crew + late.crew) == can_fill(other_needs, others + late.crew)
  }
}

// The shortfall before anyone has arrived.
pub fn Shortfall.new(needs: [Int]) -> Shortfall {
  proved require every need in needs { need >= 0 }

  proof starts_short(needs)
  Shortfall { needs, helpers: [] }
}

// The shortfall after one more person has arrived.
pub fn Shortfall.joined_by(self, skills: Skills) -> Shortfall {
  proved require are_roles(skills, @needs.size)
  claim result.needs.size == @needs.size

  // The matching always passes its check.
  claim never panics except ["deep recursion"]
  claim terminates

  // Nothing that's left out could ever change whether the shift is covered.
  claim are_alike(result.needs, result.helpers, @needs, @helpers + [skills])

  var crew = copy @helpers
  crew.push(skills)
  rota = fullest_rota(@needs, crew)
  is_short = short_roles(@needs, crew, rota)
  if not settles(@needs, crew, rota, is_short) { panic("the rota doesn't fill the settled roles") }

  var helpers = useful_skills(crew, is_short)
  helpers.sort()
  needs = List.filled_by(@needs.size, role => if is_short[role] { @needs[role] } else { 0 })
  proof settling_is_safe(@needs, crew, rota, is_short, needs, helpers)
  proof too_few_helpers(@needs, crew, rota, is_short, needs)
  proof keeps_the_short_roles(@needs, crew, rota, is_short, needs, helpers)
  Shortfall { needs, helpers }
}

// Whether one more person with this skill would fill one more place.
pub fn Shortfall.is_short_of(self, role: Int) -> Bool {
  claim result == lacks(@needs, @helpers, role)

  @needs[role] > 0
}

// Whether there would be a person for each place if this many more arrived, whatever their skills.
pub fn Shortfall.has_enough_with(self, more: Int) -> Bool {
  claim result == (@helpers.size + more >= @needs.sum())
  claim never panics

  i128(@helpers.size) + more >= @needs.sum(need => i128(need))
}

// Whether every place can be filled.
pub fn Shortfall.is_covered(self) -> Bool {
  claim result == can_fill(@needs, @helpers)
  claim never panics

  prove if can_fill(@needs, @helpers) { @needs.sum() <= @helpers.size } by {
    takes_a_person_for_each_place(@needs, @helpers)
  }

  if @needs.all(need => need <= 0) { return true }
  if i128(@helpers.size) >= @needs.sum(need => i128(need)) { panic("a filled role wasn't settled") }
  false
}

// Checks that the rota fills each role that isn't short, with people who have its skill and who
// couldn't help with a role that is.
fn settles(needs: [Int], crew: [Skills], rota: [Int?], is_short: [Bool]) -> Bool {
  claim if result {
    is_short.size == needs.size and are_well_placed(crew, rota, is_short)
  }

  claim if result {
    every role, need in needs { is_short[role] or rota.count(taken => taken == role) >= need }
  }

  rota.size == crew.size
    and is_short.size == needs.size
    and (every role, need in needs { is_short[role] or head_count(rota, role) >= need })
    and every person, skills in crew { is_well_placed(skills, rota[person], is_short) }
}

fn is_well_placed(skills: Skills, taken: Int?, is_short: [Bool]) -> Bool {
  claim if result { is_good_place(skills, taken, is_short) }

  role = taken else return true
  is_short[role] or (skills.has(role) and not skills.any(skill => is_short[skill]))
}

// Keeps each person's skills for the roles that are short, and leaves out anyone who has none.
fn useful_skills(crew: [Skills], is_short: [Bool]) -> List<Skills> {
  claim result == useful_crew(crew, is_short)

  var helpers = List<Skills>()
  for skills in crew {
    useful = skills.filter(skill => is_short[skill])
    if not useful.is_empty() { helpers.push(useful) }
  }

  helpers
}
