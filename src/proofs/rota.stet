part of rota

// One person never fills two roles at once, so a shift with more places than people never opens.
pub proof fn takes_a_person_for_each_place(needs: [Int], crew: [Skills]) {
  require can_fill(needs, crew)
  claim needs.sum() <= crew.size

  if crew.last() is some(skills) {
    others = crew[..crew.size - 1]
    if can_fill(needs, others) {
      takes_a_person_for_each_place(needs, others)
    } else if skills.first_where(role => can_fill(one_less(needs, role), others)) is some(role) {
      takes_a_person_for_each_place(one_less(needs, role), others)
    }
  }
}

// A shift that needs nobody opens, whoever comes.
pub proof fn fills_nothing(needs: [Int], crew: [Skills]) {
  require every need in needs { need <= 0 }
  claim can_fill(needs, crew)

  if crew.size > 0 { fills_nothing(needs, crew[..crew.size - 1]) }
}

// The order in which people turn up makes no difference.
pub proof fn order_is_ignored(needs: [Int], crew: [Skills], shuffled: [Skills]) {
  require is_permutation(crew, shuffled), can_fill(needs, crew)
  claim can_fill(needs, shuffled)
  decreases crew.size

  if crew.last() is some(skills) {
    others = crew[..crew.size - 1]
    if shuffled.find(skills) is some(at) {
      rest = shuffled.without(at)
      if can_fill(needs, others) {
        order_is_ignored(needs, others, rest)
        can_stand_by(needs, shuffled, at)
      } else if skills.first_where(role => can_fill(one_less(needs, role), others)) is some(role) {
        order_is_ignored(one_less(needs, role), others, rest)
        can_take_a_role(needs, shuffled, at, role)
      }
    }
  }
}

// Anyone may be the one who takes no role, and not just the last person.
pub proof fn can_stand_by(needs: [Int], crew: [Skills], at: Int) {
  require 0 <= at < crew.size, can_fill(needs, crew.without(at))
  claim can_fill(needs, crew)
  decreases crew.size

  last = crew.size - 1
  if at < last {
    others = crew[..last]
    rest = others.without(at)
    if can_fill(needs, rest) {
      can_stand_by(needs, others, at)
    } else if crew[last].first_where(role => can_fill(one_less(needs, role), rest)) is some(role) {
      can_stand_by(one_less(needs, role), others, at)
    }
  }
}

// Anyone may be the first to choose a role, and not just the last person.
proof fn can_take_a_role(needs: [Int], crew: [Skills], at: Int, role: Int) {
  require 0 <= at < crew.size, crew[at].has(role), can_fill(one_less(needs, role), crew.without(at))
  claim can_fill(needs, crew)
  decreases crew.size

  last = crew.size - 1
  if at < last {
    others = crew[..last]
    rest = others.without(at)
    left = one_less(needs, role)
    if can_fill(left, rest) {
      can_take_a_role(needs, others, at, role)
    } else if crew[last].first_where(other => can_fill(one_less(left, other), rest))
        is some(other) {
      can_take_a_role(one_less(needs, other), others, at, role)
    }
  }
}

spec fn joined(roles: RoleSet, flags: [Bool]) -> RoleSet {
  claim result.flags.size == flags.size
  claim every role, flag in flags { result.flags[role] == (flag or is_in(roles.flags, role)) }

  RoleSet { flags: range_list(0, flags.size).map(role => flags[role] or is_in(roles.flags, role)) }
}

spec fn has_grown(before: [Bool], after: [Bool]) -> Bool {
  after.size == before.size
    and (every role, flag in before {
      if flag { after[role] }
    })
    and after.count(was_tried => not was_tried) <= before.count(was_tried => not was_tried)
}

// Each role that has been tried since is full, and so is everything else that its people can do.
spec fn are_dead_ends(
  needs: [Int],
  crew: [Skills],
  rota: [Int?],
  before: [Bool],
  tried: [Bool],
) -> Bool {
  rota.size == crew.size
    and (every role, need in needs {
      if is_in(tried, role) and not is_in(before, role) { heads(rota, role) >= need }
    })
    and every person, taken in rota {
      if is_placed_in(tried, taken) and not is_placed_in(before, taken) {
        are_in(tried, crew[person])
      }
    }
}

// Someone has stayed where they were, or has gone from one untried role to another.
spec fn is_fair_move(tried: [Bool], from: Int?, to: Int?) -> Bool {
  to == from
    or (from is not none
      and to is not none
      and not is_placed_in(tried, from)
      and not is_placed_in(tried, to))
}

// The person has gone to an untried role, and no role has lost anyone else.
spec fn has_moved(
  needs: [Int],
  crew: [Skills],
  person: Int,
  tried: [Bool],
  before: [Int?],
  after: [Int?],
) -> Bool {
  is_valid(needs, crew, after)
    and before.size == after.size
    and 0 <= person < after.size
    and after[person] is not none
    and not is_placed_in(tried, after[person])
    and (every other in 0..after.size {
      other == person or is_fair_move(tried, before[other], after[other])
    })
    and every role in 0..needs.size {
      left = heads(before, role) - Int(before[person] == role)
      heads(after, role) >= left and if is_in(tried, role) { heads(after, role) == left }
    }
}

// The role has a free place, and no other role has fewer people than it had.
spec fn has_made_room(
  needs: [Int],
  crew: [Skills],
  role: Int,
  tried: [Bool],
  before: [Int?],
  after: [Int?],
) -> Bool {
  is_valid(needs, crew, after)
    and before.size == after.size
    and 0 <= role < needs.size
    and heads(after, role) < needs[role]
    and (every other in 0..after.size { is_fair_move(tried, before[other], after[other]) })
    and every each in 0..needs.size {
      heads(after, each) >= heads(before, each) - Int(each == role)
        and if is_in(tried, each) { heads(after, each) == heads(before, each) }
    }
}

// Nobody has moved into a role that was jammed.
spec fn avoids_jams(needs: [Int], crew: [Skills], before: [Int?], after: [Int?]) -> Bool {
  before.size == after.size and every person, taken in after {
    if taken != before[person] and taken is some(role) { is_in_no_jam(needs, crew, before, role) }
  }
}

spec fn is_in_no_jam(needs: [Int], crew: [Skills], rota: [Int?], role: Int) -> Bool {
  every roles: RoleSet {
    if is_jammed(needs, crew, rota, roles.flags) { not is_in(roles.flags, role) }
  }
}

spec fn stays_put(skills: [Int], taken: Int?, is_short: [Bool]) -> Bool {
  taken is none
    or is_placed_in(is_short, taken)
    or every skill in skills { not is_in(is_short, skill) }
}

// Each role that isn't full is marked. Each that's marked has a reshuffle which makes room in it,
// and only moves people who are in marked roles.
spec fn are_explained(
  needs: [Int],
  crew: [Skills],
  rota: [Int?],
  is_short: [Bool],
  reshuffles: [Reshuffle],
) -> Bool {
  is_short.size == needs.size and reshuffles.size == needs.size and every role, need in needs {
    if is_short[role] {
      makes_room(needs, crew, rota, reshuffles[role], role)
        and moves_only(is_short, rota, reshuffles[role].rota)
        and is_in_no_jam(needs, crew, rota, role)
    } else {
      heads(rota, role) >= need
    }
  }
}

spec fn moves_only(flags: [Bool], before: [Int?], after: [Int?]) -> Bool {
  after.size == before.size
    and every person, taken in before { is_placed_in(flags, taken) or after[person] == taken }
}

// Adds a reshuffle for the person's role: make room in a short role that they can do, and move
// them there.
spec fn with_move(
  needs: [Int],
  crew: [Skills],
  rota: [Int?],
  is_short: [Bool],
  reshuffles: [Reshuffle],
  person: Int,
  role: Int,
) -> [Reshuffle] {
  require is_valid(needs, crew, rota), are_explained(needs, crew, rota, is_short, reshuffles)
  require 0 <= person < crew.size, rota[person] == role, 0 <= role < needs.size, not is_short[role]
  require any skill in crew[person] { is_in(is_short, skill) }
  claim are_explained(needs, crew, rota, is_short.with_item_at(role, true), result)

  skill = crew[person].first_where(each => is_in(is_short, each)) else return reshuffles
  reshuffles.with_item_at(role, Reshuffle {
    rota: reshuffles[skill].rota.with_item_at(person, skill),
  })
}

// A rota with room in one role fills fewer places than there are.
pub proof fn leaves_a_place(needs: [Int], crew: [Skills], rota: [Int?], role: Int) {
  require is_well_formed(needs, crew), is_valid(needs, crew, rota)
  require 0 <= role < needs.size, heads(rota, role) < needs[role]
  claim places_filled(rota) < needs.sum()
  decreases crew.size

  if crew.size > 0 {
    last = crew.size - 1
    left = if rota[last] is some(taken) { one_less(needs, taken) } else { needs }
    leaves_a_place(left, crew[..last], rota[..last], role)
  }
}

// A stand-in for each place that a rota leaves empty is enough.
pub proof fn stand_ins_finish(needs: [Int], crew: [Skills], rota: [Int?], count: Int) {
  require is_well_formed(needs, crew), is_valid(needs, crew, rota)
  require needs.sum() <= places_filled(rota) + count
  claim fills_all_but(needs, crew, count)

  extra = stand_ins(needs.size, count)
  stand_ins_go_first(needs, crew, rota, count)
  order_is_ignored(needs, extra + crew, crew + extra)
}

proof fn stand_ins_go_first(needs: [Int], crew: [Skills], rota: [Int?], count: Int) {
  require is_well_formed(needs, crew), is_valid(needs, crew, rota)
  require needs.sum() <= places_filled(rota) + count
  claim can_fill(needs, stand_ins(needs.size, count) + crew)
  decreases crew.size

  if crew.size > 0 {
    last = crew.size - 1
    left = if rota[last] is some(taken) { one_less(needs, taken) } else { needs }
    stand_ins_go_first(left, crew[..last], rota[..last], count)
  } else {
    stand_ins_fill(needs, count)
  }
}

pub proof fn stand_ins_fill(needs: [Int], count: Int) {
  require needs.sum() <= count, every need in needs { need >= 0 }
  claim can_fill(needs, stand_ins(needs.size, count))
  decreases count

  if needs.find_where(need => need > 0) is some(role) {
    stand_ins_fill(one_less(needs, role), count - 1)
  } else {
    fills_nothing(needs, stand_ins(needs.size, count))
  }
}

// A crew that fills some needs fills any that are no greater.
proof fn fills_fewer(needs: [Int], fewer: [Int], crew: [Skills]) {
  require can_fill(needs, crew), fewer.size == needs.size
  require every role, need in fewer { need <= max(needs[role], 0) }
  claim can_fill(fewer, crew)
  decreases crew.size

  if crew.last() is some(skills) {
    others = crew[..crew.size - 1]
    if can_fill(needs, others) {
      fills_fewer(needs, fewer, others)
    } else if skills.first_where(role => can_fill(one_less(needs, role), others)) is some(role) {
      fills_fewer(one_less(needs, role), one_less(fewer, role), others)
    }
  }
}

// A role that takes nobody is never short.
pub proof fn lacks_only_what_it_needs(needs: [Int], crew: [Skills], role: Int) {
  require 0 <= role < needs.size, needs[role] <= 0
  claim not lacks(needs, crew, role)

  prove every empty: Places {
    if fills_all_but(needs, crew + [[role]], empty.count) {
      fills_all_but(needs, crew, empty.count)
    }
  } by {
    extra = stand_ins(needs.size, empty.count)
    order_is_ignored(needs, crew + [[role]] + extra, crew + extra + [[role]])
    if can_fill(one_less(needs, role), crew + extra) {
      fills_fewer(one_less(needs, role), needs, crew + extra)
    }
  }
}
