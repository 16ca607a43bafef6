// Matches the people who turned up to the roles.
//
// Roles are numbered from 0. `needs` says how many people each role takes, and `crew` lists the
// skills of each person who is there.
part proofs/rota

// The roles that one person can do.
pub type Skills = List<Int>

// The role that each person in a crew takes, if any. It has no room for a second role.
pub type Rota = List<Int?>

// What it means for a crew to fill every role: each person takes one place that they have the skill
// for, or none, and no place is left.
pub spec fn can_fill(needs: [Int], crew: [Skills]) -> Bool {
  skills = crew.last() else return every need in needs { need <= 0 }
  others = crew[..crew.size - 1]
  can_fill(needs, others) or any role in skills { can_fill(one_less(needs, role), others) }
}

// The needs that are left after one person takes this role.
pub spec fn one_less(needs: [Int], role: Int) -> [Int] {
  if 0 <= role < needs.size { needs.with_item_at(role, needs[role] - 1) } else { needs }
}

// Returns a rota that fills as many places as any rota could.
pub fn fullest_rota(needs: [Int], crew: [Skills]) -> Rota {
  var rota: Rota = List.filled(crew.size, none)
  var tried = List.filled(needs.size, false)
  for person in 0..crew.size {
    for edit was_tried in tried { was_tried = false }
    _ = find_place(needs, crew, person, edit rota, edit tried)
  }

  rota
}

// Gives the person a place in a role that hasn't been tried, moving others aside if they can go
// elsewhere. If that can't be done, it returns false and leaves the rota as it was.
fn find_place(
  needs: [Int],
  crew: [Skills],
  person: Int,
  edit rota: Rota,
  edit tried: List<Bool>,
) -> Bool {
  for role in crew[person] {
    if tried[role] { continue }
    tried[role] = true

    var has_room = head_count(rota, role) < needs[role]
    for other in 0..crew.size {
      if has_room { break }
      has_room = rota[other] == role and find_place(needs, crew, other, edit rota, edit tried)
    }

    if has_room {
      rota[person] = role
      return true
    }
  }

  false
}

// Returns how many people the rota puts in the role.
pub fn head_count(rota: [Int?], role: Int) -> Int { rota.count(taken => taken == role) }

// Says, for each role, whether one more person with that skill would fill one more place. That's so
// if the role has an empty place, or if they'd free someone to move to a role that is short.
// `rota` has to be a fullest one.
pub fn short_roles(needs: [Int], crew: [Skills], rota: [Int?]) -> List<Bool> {
  var is_short = List.filled_by(needs.size, role => head_count(rota, role) < needs[role])
  var has_spread = true
  while has_spread {
    has_spread = false
    for person, taken in rota {
      if taken is some(role) and not is_short[role] and crew[person].any(skill => is_short[skill]) {
        is_short[role] = true
        has_spread = true
      }
    }
  }

  is_short
}
