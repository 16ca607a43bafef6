// Works out which reserve to invite.
import big { Integer }
import ./definition { covered_cases }
import ./draft { covered_weight }
import ./forecast { Forecast }
import ./groups { Group, is_better_group, is_better_group_spec, is_exact }
import ./team { Team }

// Each of its groups is one reserve.
pub type Advice {
  pub readonly without_reserve: Forecast,
  pub readonly ranking: List<Group>,  // from the most help to the least
  pub readonly best: Group?,          // none if no reserve would raise the chance
}

// It's one reserve, with the chance that inviting them really gives.
spec fn is_exact_single(team: Team, group: Group) -> Bool {
  group.reserves.size == 1 and is_exact(team, group)
}

// `best` beats inviting nobody, and no reserve beats it. If it's none, then
// none of them beats inviting nobody.
spec fn is_best(team: Team, best: Group?) -> Bool {
  highest = covered_cases(team, if best is some(top) { top.reserves } else { [] })
  (if best is some(chosen) {
    is_exact_single(team, chosen) and highest > covered_cases(team, [])
  })
    and every other, person in team.people {
      if person.is_reserve { covered_cases(team, [other]) <= highest }
    }
}

// Each reserve before position `end` is there once, with their exact chance, and nobody else is.
spec fn lists_reserves_before(team: Team, singles: [Group], end: Int) -> Bool {
  (every single in singles { is_exact_single(team, single) }) and every at, person in team.people {
    singles.count(single => single.reserves == [at]) == Int(at < end and person.is_reserve)
  }
}

// Nobody is listed below someone whom they beat.
spec fn is_ranked(team: Team, singles: [Group]) -> Bool {
  every lower, single in singles {
    every higher in 0..lower {
      not is_better_group_spec(team, single.reserves, singles[higher].reserves)
    }
  }
}

pub fn Advice.of(team: Team) -> Advice {
  claim result.without_reserve.is_exact(team, [])
  claim lists_reserves_before(team, result.ranking, team.people.size)
  claim is_ranked(team, result.ranking)

  // The suggested reserve raises the exact chance, and at least as much as any other.
  claim is_best(team, result.best)
  claim result.best is none or result.best == result.ranking.first()

  claim never panics except ["deep recursion"]
  claim terminates

  without_reserve = Forecast.of(team, [])
  ranking = rank_each(team)
  proof top_is_highest(team, ranking)
  best = top_if_helpful(ranking, without_reserve.covered)
  Advice { without_reserve, ranking, best }
}

// Weighs each reserve, and puts them below those whom they don't beat.
fn rank_each(team: Team) -> List<Group> {
  claim lists_reserves_before(team, result, team.people.size) and is_ranked(team, result)
  claim never panics except ["deep recursion"]
  claim terminates

  var ranking = List<Group>()
  for at, person in team.people {
    invariant lists_reserves_before(team, ranking, at) and is_ranked(team, ranking)

    if not person.is_reserve { continue }
    single = Group { reserves: [at], covered: covered_weight(team, [at]) }
    place = ranking.partition_point(other => not is_better_group(team, single, other))
    proof stays_ranked(team, ranking, place, single)
    ranking.insert(place, single)
  }

  ranking
}

fn top_if_helpful(ranking: [Group], covered_without: Integer) -> Group? {
  top = try ranking.first()
  if top.covered.compare(covered_without) > 0 { top } else { none }
}

// It's enough for a newcomer to be in order with their two neighbors.
proof fn stays_ranked(team: Team, ranking: [Group], place: Int, single: Group) {
  require is_ranked(team, ranking), 0 <= place <= ranking.size
  require is_exact_single(team, single), every each in ranking { is_exact_single(team, each) }
  require place == 0 or not is_better_group_spec(team, single.reserves, ranking[place - 1].reserves)
  require place == ranking.size
    or is_better_group_spec(team, single.reserves, ranking[place].reserves)
  claim is_ranked(team, ranking[..place] + [single] + ranking[place..])
}

proof fn top_is_highest(team: Team, ranking: [Group]) {
  require lists_reserves_before(team, ranking, team.people.size), is_ranked(team, ranking)
  claim every at, person in team.people {
    if person.is_reserve {
      ranking.first() is some(top) and covered_cases(team, [at]) <= top.covered.value()
    }
  } by {
    count_range(ranking, single => single.reserves == [at])
  }
}
