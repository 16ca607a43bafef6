part of rota

// One person never fills two roles at once, so a shift with more places than people never opens.
pub proof fn takes_a_person_for_each_place(needs: [Int], crew: [Skills]) {
  require can_fill(needs, crew)
  claim needs.sum() <= crew.size

  if crew.last() is some(skills) {
    others = crew[..crew.size - 1]
    if can_fill(needs, others) {
      takes_a_person_for_each_place(needs, others)
    } else if skills.first_where(role => can_fill(one_less(needs, role), others)) is some(role) {
      takes_a_person_for_each_place(one_less(needs, role), others)
    }
  }
}

// A shift that needs nobody opens, whoever comes.
pub proof fn fills_nothing(needs: [Int], crew: [Skills]) {
  require every need in needs { need <= 0 }
  claim can_fill(needs, crew)

  if crew.size > 0 { fills_nothing(needs, crew[..crew.size - 1]) }
}

// The order in which people turn up makes no difference.
pub proof fn order_is_ignored(needs: [Int], crew: [Skills], shuffled: [Skills]) {
  require is_permutation(crew, shuffled), can_fill(needs, crew)
  claim can_fill(needs, shuffled)
  decreases crew.size

  if crew.last() is some(skills) {
    others = crew[..crew.size - 1]
    if shuffled.find(skills) is some(at) {
      rest = shuffled.without(at)
      if can_fill(needs, others) {
        order_is_ignored(needs, others, rest)
        can_stand_by(needs, shuffled, at)
      } else if skills.first_where(role => can_fill(one_less(needs, role), others)) is some(role) {
        order_is_ignored(one_less(needs, role), others, rest)
        can_take_a_role(needs, shuffled, at, role)
      }
    }
  }
}

// Anyone may be the one who takes no role, and not just the last person.
proof fn can_stand_by(needs: [Int], crew: [Skills], at: Int) {
  require 0 <= at < crew.size, can_fill(needs, crew.without(at))
  claim can_fill(needs, crew)
  decreases crew.size

  last = crew.size - 1
  if at < last {
    others = crew[..last]
    rest = others.without(at)
    if can_fill(needs, rest) {
      can_stand_by(needs, others, at)
    } else if crew[last].first_where(role => can_fill(one_less(needs, role), rest)) is some(role) {
      can_stand_by(one_less(needs, role), others, at)
    }
  }
}

// Anyone may be the first to choose a role, and not just the last person.
proof fn can_take_a_role(needs: [Int], crew: [Skills], at: Int, role: Int) {
  require 0 <= at < crew.size, crew[at].has(role), can_fill(one_less(needs, role), crew.without(at))
  claim can_fill(needs, crew)
  decreases crew.size

  last = crew.size - 1
  if at < last {
    others = crew[..last]
    rest = others.without(at)
    left = one_less(needs, role)
    if can_fill(left, rest) {
      can_take_a_role(needs, others, at, role)
    } else if crew[last].first_where(other => can_fill(one_less(left, other), rest))
        is some(other) {
      can_take_a_role(one_less(needs, other), others, at, role)
    }
  }
}
