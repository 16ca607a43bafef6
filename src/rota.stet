// Matches the people who turned up to the roles.
//
// Roles are numbered from 0. `needs` says how many people each role takes, and `crew` lists the
// skills of each person who is there.
part proofs/rota

// The roles that one person can do.
pub type Skills = List<Int>

// The role that each person in a crew takes, if any. It has no room for a second role.
pub type Rota = List<Int?>

// What it means for a crew to fill every role: each person takes one place that they have the skill
// for, or none, and no place is left.
pub spec fn can_fill(needs: [Int], crew: [Skills]) -> Bool {
  skills = crew.last() else return every need in needs { need <= 0 }
  others = crew[..crew.size - 1]
  can_fill(needs, others) or any role in skills { can_fill(one_less(needs, role), others) }
}

// The needs that are left after one person takes this role.
pub spec fn one_less(needs: [Int], role: Int) -> [Int] {
  if 0 <= role < needs.size { needs.with_item_at(role, needs[role] - 1) } else { needs }
}

// What it means for a role to be short: one more person with that skill would fill one more place.
pub spec fn lacks(needs: [Int], crew: [Skills], role: Int) -> Bool {
  any empty: Places {
    fills_all_but(needs, crew + [[role]], empty.count)
      and not fills_all_but(needs, crew, empty.count)
  }
}

pub spec data Places { count: Int }

// The crew leaves at most this many places empty, since that many stand-ins would fill the rest.
pub spec fn fills_all_but(needs: [Int], crew: [Skills], count: Int) -> Bool {
  can_fill(needs, crew + stand_ins(needs.size, count))
}

// People who can do every role.
pub spec fn stand_ins(role_count: Int, count: Int) -> [Skills] {
  claim result.size == max(count, 0)

  if count <= 0 {
    []
  } else {
    stand_ins(role_count, count - 1) + [range_list(0, role_count)]
  }
}

// Nobody needs less than nothing, and every skill is one of the roles.
pub spec fn is_well_formed(needs: [Int], crew: [Skills]) -> Bool {
  (every need in needs { need >= 0 }) and every skills in crew { are_roles(skills, needs.size) }
}

pub spec fn are_roles(skills: [Int], role_count: Int) -> Bool {
  every role in skills { 0 <= role < role_count }
}

pub spec fn heads(rota: [Int?], role: Int) -> Int { rota.count(taken => taken == role) }

// Everyone has the skill for their place, and no role has more people than it takes.
pub spec fn is_valid(needs: [Int], crew: [Skills], rota: [Int?]) -> Bool {
  rota.size == crew.size
    and (every person, taken in rota {
      if taken is some(role) { crew[person].has(role) }
    })
    and every role, need in needs { heads(rota, role) <= need }
}

// Some of the roles, with a flag for each.
pub spec data RoleSet { flags: List<Bool> }

pub spec fn is_in(flags: [Bool], role: Int) -> Bool { 0 <= role < flags.size and flags[role] }

pub spec fn is_placed_in(flags: [Bool], taken: Int?) -> Bool {
  taken is some(role) and is_in(flags, role)
}

pub spec fn are_in(flags: [Bool], skills: [Int]) -> Bool {
  every role in skills { is_in(flags, role) }
}

// These roles are full, and nobody in them could move to any other, so they'll never have room.
pub spec fn is_jammed(needs: [Int], crew: [Skills], rota: [Int?], flags: [Bool]) -> Bool {
  rota.size == crew.size
    and flags.size == needs.size
    and (every role, need in needs {
      if flags[role] { heads(rota, role) >= need }
    })
    and every person, taken in rota {
      if is_placed_in(flags, taken) { are_in(flags, crew[person]) }
    }
}

// Nobody who is left over could be given a place, since all of their skills are for jammed roles.
pub spec fn is_fullest(needs: [Int], crew: [Skills], rota: [Int?]) -> Bool {
  any roles: RoleSet {
    is_jammed(needs, crew, rota, roles.flags) and shuts_out(crew, rota, roles.flags, crew.size)
  }
}

pub spec fn shuts_out(crew: [Skills], rota: [Int?], flags: [Bool], end: Int) -> Bool {
  rota.size == crew.size and every person, taken in rota {
    if person < end and taken is none { are_in(flags, crew[person]) }
  }
}

pub spec fn places_filled(rota: [Int?]) -> Int { rota.count(taken => taken is not none) }

// Another way to give the same crew their places.
pub spec data Reshuffle { rota: List<Int?> }

// The reshuffle fills as many places as the rota, and has one free in this role.
pub spec fn makes_room(
  needs: [Int],
  crew: [Skills],
  rota: [Int?],
  reshuffle: Reshuffle,
  role: Int,
) -> Bool {
  is_valid(needs, crew, reshuffle.rota)
    and places_filled(reshuffle.rota) == places_filled(rota)
    and 0 <= role < needs.size
    and heads(reshuffle.rota, role) < needs[role]
}

// Room can be made in each flagged role. The others are full, and everyone who could help with a
// flagged role is in one.
pub spec fn are_short_roles(needs: [Int], crew: [Skills], rota: [Int?], flags: [Bool]) -> Bool {
  flags.size == needs.size
    and rota.size == crew.size
    and (every role, need in needs {
      if flags[role] {
        any reshuffle: Reshuffle { makes_room(needs, crew, rota, reshuffle, role) }
      } else {
        heads(rota, role) >= need
      }
    })
    and every person, skills in crew {
      is_placed_in(flags, rota[person]) or every skill in skills { not is_in(flags, skill) }
    }
}

// Returns a rota that fills as many places as any rota could.
pub fn fullest_rota(needs: [Int], crew: [Skills]) -> Rota {
  proved require is_well_formed(needs, crew)
  claim is_valid(needs, crew, result)
  claim is_fullest(needs, crew, result)
  claim terminates
  claim never panics except ["deep recursion"]

  var rota: Rota = List.filled(crew.size, none)
  var tried = List.filled(needs.size, false)
  spec var jam = RoleSet { flags: tried }
  for person in 0..crew.size {
    invariant every later in person..crew.size { rota[later] is none }

    // The roles that a failed search tried stay jammed, so nobody needs a second search.
    invariant is_jammed(needs, crew, rota, jam.flags)
    invariant shuts_out(crew, rota, jam.flags, person)

    for edit was_tried in tried { was_tried = false }
    is_placed = find_place(needs, crew, person, edit rota, edit tried)
    spec jam = if is_placed { jam } else { joined(jam, tried) }
  }

  rota
}

// Gives the person a place in a role that hasn't been tried, moving others aside if they can go
// elsewhere. If that can't be done, it returns false and leaves the rota as it was.
fn find_place(
  needs: [Int],
  crew: [Skills],
  person: Int,
  edit rota: Rota,
  edit tried: List<Bool>,
) -> Bool {
  proved require is_well_formed(needs, crew) and is_valid(needs, crew, rota)
  proved require 0 <= person < crew.size and tried.size == needs.size
  proved require rota[person] is none or is_placed_in(tried, rota[person])
  claim has_grown(old tried, tried)
  claim if result { has_moved(needs, crew, person, old tried, old rota, rota) }
  claim if result { avoids_jams(needs, crew, old rota, rota) }
  claim if not result { rota == old rota and are_in(tried, crew[person]) }
  claim if not result { are_dead_ends(needs, crew, rota, old tried, tried) }
  claim terminates
  claim never panics except ["deep recursion"]
  decreases tried.count(was_tried => not was_tried)

  for at, role in crew[person] {
    invariant rota == old rota and has_grown(old tried, tried)
    invariant are_in(tried, crew[person][..at])
    invariant are_dead_ends(needs, crew, rota, old tried, tried)

    if tried[role] { continue }
    tried[role] = true

    var has_room = head_count(rota, role) < needs[role]
    for other in 0..crew.size {
      invariant has_grown(old tried, tried) and tried[role]
      invariant tried.count(was_tried => not was_tried)
        < (old tried).count(was_tried => not was_tried)
      invariant if has_room { has_made_room(needs, crew, role, old tried, old rota, rota) }
      invariant if has_room {
        avoids_jams(needs, crew, old rota, rota) and is_in_no_jam(needs, crew, old rota, role)
      }

      invariant if not has_room { rota == old rota and heads(rota, role) >= needs[role] }
      invariant if not has_room {
        are_dead_ends(needs, crew, rota, (old tried).with_item_at(role, true), tried)
      }

      invariant if not has_room {
        every earlier in 0..other {
          if rota[earlier] == role { are_in(tried, crew[earlier]) }
        }
      }

      if has_room { break }
      has_room = rota[other] == role and find_place(needs, crew, other, edit rota, edit tried)
    }

    if has_room {
      rota[person] = role
      return true
    }
  }

  false
}

// Returns how many people the rota puts in the role.
pub fn head_count(rota: [Int?], role: Int) -> Int { rota.count(taken => taken == role) }

// Says, for each role, whether one more person with that skill would fill one more place. That's so
// if the role has an empty place, or if they'd free someone to move to a role that is short.
pub fn short_roles(needs: [Int], crew: [Skills], rota: [Int?]) -> List<Bool> {
  proved require is_well_formed(needs, crew)
  proved require is_valid(needs, crew, rota) and is_fullest(needs, crew, rota)
  claim are_short_roles(needs, crew, rota, result)
  claim terminates
  claim never panics

  var is_short = List.filled_by(needs.size, role => head_count(rota, role) < needs[role])
  var has_spread = true
  spec var reshuffles = range_list(0, needs.size).map(_ => Reshuffle { rota })
  while has_spread {
    // Each role that's marked so far has a reshuffle that makes room in it.
    invariant are_explained(needs, crew, rota, is_short, reshuffles)
    invariant if not has_spread {
      every person, taken in rota { stays_put(crew[person], taken, is_short) }
    }

    decreases is_short.count(flag => not flag) + Int(has_spread)

    has_spread = false
    for person, taken in rota {
      invariant if not has_spread {
        every earlier in 0..person { stays_put(crew[earlier], rota[earlier], is_short) }
      }

      if taken is some(role) and not is_short[role] and crew[person].any(skill => is_short[skill]) {
        spec reshuffles = with_move(needs, crew, rota, is_short, reshuffles, person, role)
        is_short[role] = true
        has_spread = true
      }
    }
  }

  is_short
}
