// Why settled roles, and the people who are no use anywhere else, can be dropped.
part of shortfall

spec fn useful_part(skills: [Int], is_short: [Bool]) -> List<Int> {
  skills.filter(skill => is_in(is_short, skill))
}

spec fn useful_crew(crew: [Skills], is_short: [Bool]) -> List<Skills> {
  claim every skills in result { are_roles(skills, is_short.size) }

  skills = crew.last() else return []
  others = useful_crew(crew[..crew.size - 1], is_short)
  useful = useful_part(skills, is_short)
  if useful.is_empty() { others } else { others + [useful] }
}

spec fn is_good_place(skills: [Int], taken: Int?, is_short: [Bool]) -> Bool {
  role = taken else return true
  is_in(is_short, role)
    or (skills.has(role) and every skill in skills { not is_in(is_short, skill) })
}

spec fn are_well_placed(crew: [Skills], rota: [Int?], is_short: [Bool]) -> Bool {
  rota.size == crew.size and every at, skills in crew { is_good_place(skills, rota[at], is_short) }
}

// `less` has the same needs in the short roles, and none in the others.
spec fn is_narrowed(needs: [Int], less: [Int], is_short: [Bool]) -> Bool {
  needs.size == is_short.size and less.size == is_short.size and every role in 0..is_short.size {
    if is_short[role] { less[role] == needs[role] } else { less[role] <= 0 }
  }
}

spec fn fills_the_settled(needs: [Int], rota: [Int?], is_short: [Bool]) -> Bool {
  every role, need in needs {
    is_in(is_short, role) or rota.count(taken => taken == role) >= need
  }
}

proof fn settling_is_safe(
  needs: [Int],
  crew: [Skills],
  rota: [Int?],
  is_short: [Bool],
  less: [Int],
  helpers: [Skills],
) {
  require is_narrowed(needs, less, is_short), fills_the_settled(needs, rota, is_short)
  require are_well_placed(crew, rota, is_short),
    is_permutation(helpers, useful_crew(crew, is_short))
  claim are_alike(less, helpers, needs, crew)

  useful = useful_crew(crew, is_short)
  prove every late: Latecomers {
    can_fill(less, helpers + late.crew) == can_fill(needs, crew + late.crew)
  } by {
    holds_for_latecomers(needs, crew, rota, is_short, less, late.crew)
    if can_fill(less, helpers + late.crew) {
      order_is_ignored(less, helpers + late.crew, useful + late.crew)
    }

    if can_fill(less, useful + late.crew) {
      order_is_ignored(less, useful + late.crew, helpers + late.crew)
    }
  }
}

proof fn holds_for_latecomers(
  needs: [Int],
  crew: [Skills],
  rota: [Int?],
  is_short: [Bool],
  less: [Int],
  late: [Skills],
) {
  require is_narrowed(needs, less, is_short), fills_the_settled(needs, rota, is_short)
  require are_well_placed(crew, rota, is_short)
  claim can_fill(needs, crew + late) == can_fill(less, useful_crew(crew, is_short) + late)
  decreases late.size

  useful = useful_crew(crew, is_short)
  if late.last() is some(skills) {
    others = late[..late.size - 1]
    holds_for_latecomers(needs, crew, rota, is_short, less, others)
    prove every role in skills {
      can_fill(one_less(needs, role), crew + others)
        == can_fill(one_less(less, role), useful + others)
    } by {
      holds_for_latecomers(
        one_less(needs, role),
        crew,
        rota,
        is_short,
        one_less(less, role),
        others,
      )
    }
  } else {
    if can_fill(needs, crew) { loses_no_cover(needs, crew, is_short, less) }
    if can_fill(less, useful) { invents_no_cover(needs, crew, rota, is_short, less) }
  }
}

// Whoever had a short role is still there to take it.
proof fn loses_no_cover(needs: [Int], crew: [Skills], is_short: [Bool], less: [Int]) {
  require is_narrowed(needs, less, is_short), can_fill(needs, crew)
  claim can_fill(less, useful_crew(crew, is_short))
  decreases crew.size

  if crew.last() is some(skills) {
    others = crew[..crew.size - 1]
    kept = useful_crew(others, is_short)
    prove (kept + [useful_part(skills, is_short)])[..kept.size] == kept
    if can_fill(needs, others) {
      loses_no_cover(needs, others, is_short, less)
    } else if skills.first_where(role => can_fill(one_less(needs, role), others)) is some(role) {
      if is_in(is_short, role) {
        loses_no_cover(one_less(needs, role), others, is_short, one_less(less, role))
      } else {
        loses_no_cover(one_less(needs, role), others, is_short, less)
      }
    }
  }
}

// The rota fills the settled roles with people who were dropped, so nobody is used twice.
proof fn invents_no_cover(
  needs: [Int],
  crew: [Skills],
  rota: [Int?],
  is_short: [Bool],
  less: [Int],
) {
  require is_narrowed(needs, less, is_short), fills_the_settled(needs, rota, is_short)
  require are_well_placed(crew, rota, is_short), can_fill(less, useful_crew(crew, is_short))
  claim can_fill(needs, crew)
  decreases crew.size

  if crew.last() is some(skills) {
    last = crew.size - 1
    (others, earlier) = (crew[..last], rota[..last])
    kept = useful_crew(others, is_short)
    useful = useful_part(skills, is_short)

    if rota[last] is some(role) and not is_in(is_short, role) {
      invents_no_cover(one_less(needs, role), others, earlier, is_short, less)
    } else if can_fill(less, kept) {
      invents_no_cover(needs, others, earlier, is_short, less)
    } else if useful.first_where(role => can_fill(one_less(less, role), kept)) is some(role) {
      prove skills.has(role) and is_in(is_short, role)
      invents_no_cover(one_less(needs, role), others, earlier, is_short, one_less(less, role))
    }
  }
}

// The rota fills each place in the settled roles, and has one for each helper too.
proof fn places_every_helper(
  needs: [Int],
  crew: [Skills],
  rota: [Int?],
  is_short: [Bool],
  less: [Int],
) {
  require is_narrowed(needs, less, is_short), fills_the_settled(needs, rota, is_short)
  require rota.size == crew.size, every role, flag in is_short { flag or less[role] == 0 }
  require every person, skills in crew {
    is_placed_in(is_short, rota[person]) or every skill in skills { not is_in(is_short, skill) }
  }

  claim needs.sum() - less.sum() + useful_crew(crew, is_short).size <= places_filled(rota)
  decreases crew.size

  if crew.size > 0 {
    last = crew.size - 1
    if rota[last] is some(role) and not is_in(is_short, role) {
      places_every_helper(one_less(needs, role), crew[..last], rota[..last], is_short, less)
    } else {
      places_every_helper(needs, crew[..last], rota[..last], is_short, less)
    }
  }
}

proof fn too_few_helpers(
  needs: [Int],
  crew: [Skills],
  rota: [Int?],
  is_short: [Bool],
  less: [Int],
) {
  require is_well_formed(needs, crew), are_short_roles(needs, crew, rota, is_short)
  require is_narrowed(needs, less, is_short),
    every role, flag in is_short { flag or less[role] == 0 }
  claim every need in less {
    if need > 0 { useful_crew(crew, is_short).size < less.sum() }
  }

  places_every_helper(needs, crew, rota, is_short, less)
  prove every role in 0..needs.size {
    every reshuffle: Reshuffle {
      if makes_room(needs, crew, rota, reshuffle, role) { places_filled(rota) < needs.sum() }
    }
  } by {
    leaves_a_place(needs, crew, reshuffle.rota, role)
  }
}

// Crews that are alike are short of the same roles.
pub proof fn lack_the_same(
  needs: [Int],
  crew: [Skills],
  other_needs: [Int],
  others: [Skills],
  late: [Skills],
  role: Int,
) {
  require are_alike(needs, crew, other_needs, others), needs.size == other_needs.size
  claim lacks(needs, crew + late, role) == lacks(other_needs, others + late, role)

  prove every empty: Places {
    fills_all_but(needs, crew + late, empty.count)
        == fills_all_but(other_needs, others + late, empty.count)
      and fills_all_but(needs, crew + late + [[role]], empty.count)
        == fills_all_but(other_needs, others + late + [[role]], empty.count)
  } by {
    extra = stand_ins(needs.size, empty.count)
    fill_the_same(needs, crew, other_needs, others, Latecomers { crew: late + extra })
    fill_the_same(needs, crew, other_needs, others, Latecomers { crew: late + [[role]] + extra })
  }
}

proof fn fill_the_same(
  needs: [Int],
  crew: [Skills],
  other_needs: [Int],
  others: [Skills],
  late: Latecomers,
) {
  require are_alike(needs, crew, other_needs, others)
  claim can_fill(needs, crew + late.crew) == can_fill(other_needs, others + late.crew)
}

// A newcomer takes the place that the reshuffle frees. Without them, the helpers are too few for
// that.
proof fn room_means_short(
  needs: [Int],
  crew: [Skills],
  less: [Int],
  helpers: [Skills],
  reshuffle: Reshuffle,
  role: Int,
) {
  require is_well_formed(needs, crew), is_valid(needs, crew, reshuffle.rota)
  require 0 <= role < needs.size, heads(reshuffle.rota, role) < needs[role]
  require are_alike(less, helpers, needs, crew), less.size == needs.size
  require needs.sum() - less.sum() + helpers.size <= places_filled(reshuffle.rota)
  claim lacks(needs, crew, role)

  empty = Places { count: needs.sum() - places_filled(reshuffle.rota) - 1 }
  extra = stand_ins(needs.size, empty.count)
  leaves_a_place(needs, crew, reshuffle.rota, role)
  stand_ins_finish(needs, crew + [[role]], reshuffle.rota + [role], empty.count)
  fill_the_same(less, helpers, needs, crew, Latecomers { crew: extra })
  if can_fill(less, helpers + extra) { takes_a_person_for_each_place(less, helpers + extra) }
  prove not fills_all_but(needs, crew, empty.count)
}

// The roles that are kept are just those that are short.
proof fn keeps_the_short_roles(
  needs: [Int],
  crew: [Skills],
  rota: [Int?],
  is_short: [Bool],
  less: [Int],
  helpers: [Skills],
) {
  require is_well_formed(needs, crew), are_short_roles(needs, crew, rota, is_short)
  require is_narrowed(needs, less, is_short),
    every role, flag in is_short { flag or less[role] == 0 }
  require are_alike(less, helpers, needs, crew), helpers.size == useful_crew(crew, is_short).size
  claim every role, need in less { (need > 0) == lacks(less, helpers, role) }

  places_every_helper(needs, crew, rota, is_short, less)
  prove every role, need in less { (need > 0) == lacks(less, helpers, role) } by {
    lack_the_same(less, helpers, needs, crew, [], role)
    if need <= 0 { lacks_only_what_it_needs(less, helpers, role) }
    prove every reshuffle: Reshuffle {
      if makes_room(needs, crew, rota, reshuffle, role) { lacks(needs, crew, role) }
    } by {
      room_means_short(needs, crew, less, helpers, reshuffle, role)
    }
  }
}

// Before anyone arrives, each role that takes someone is short.
proof fn starts_short(needs: [Int]) {
  require every need in needs { need >= 0 }
  claim every role, need in needs { (need > 0) == lacks(needs, [], role) }

  prove every role, need in needs { (need > 0) == lacks(needs, [], role) } by {
    if need > 0 {
      room_means_short(needs, [], needs, [], Reshuffle { rota: [] }, role)
    } else {
      lacks_only_what_it_needs(needs, [], role)
    }
  }
}

// A turnout fails to cover the shift just when it's short of some role.
pub proof fn closed_just_if_short(shortfall: Shortfall) {
  spec needs = shortfall.needs
  claim can_fill(needs, shortfall.helpers)
    == every role in 0..needs.size { not lacks(needs, shortfall.helpers, role) }

  if can_fill(needs, shortfall.helpers) { takes_a_person_for_each_place(needs, shortfall.helpers) }
}
