// Why the first size to reach a target is the smallest, and why the search may stop early.
part of plan

proof fn none_this_small_reach(team: Team, best: [Int], size: Int, target: Chance) {
  require is_unbeaten(team, best, size), not reaches(team, best, target)
  claim every other: Choice {
    if other.of.size <= size { not reaches(team, other.of, target) }
  }

  no_list_does_better(team, best, size)
}

proof fn first_to_reach_is_fewest(team: Team, before: [Int], suggested: [Int], target: Chance) {
  require is_unbeaten(team, before, suggested.size - 1), not reaches(team, before, target)
  require is_unbeaten(team, suggested, suggested.size), reaches(team, suggested, target)
  claim is_fewest(team, suggested, target)

  none_this_small_reach(team, before, suggested.size - 1, target)
  no_list_does_better(team, suggested, suggested.size)
}

proof fn none_reach_if_all_cannot(team: Team, everyone: [Int], target: Chance) {
  require every at, person in team.people {
    if person.is_reserve { everyone.has(at) }
  }

  require not reaches(team, everyone, target)
  claim every other: Choice { not reaches(team, other.of, target) }

  prove every other: Choice { not reaches(team, other.of, target) } by {
    more_never_hurts(team, other.of, everyone)
  }
}
