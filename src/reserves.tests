import ./model
import ./roster
import ./samples { team_of_members }

fn best_of(text: Str) -> Text? {
  team = roster.parse(text)
  Advice.of(team).best.map(best => copy team.people[best.reserves[0]].name)
}

test "a reserve with their own way there beats a keener one who shares the weak link's car" {
  expect best_of("""
    role cook: 1
    volunteer Ann: 50%, cook
    reserve Keen: 100%, cook, rides with Ann
    reserve Unsure: 10%, cook
    """)
    == "Unsure"
}

test "a reserve with no skills can help by bringing someone" {
  expect best_of("role cook: 1\nvolunteer Ann: 90%, cook, rides with Bo\nreserve Bo: 50%") == "Bo"
}

test "a tie goes to the first in the roster, even if a ride puts them later in the team" {
  expect best_of("""
    role cook: 1
    reserve First: 1/2, cook, rides with Ann
    reserve Second: 50%, cook
    volunteer Ann: 100%
    """)
    == "First"
}

test "the smallest of differences decides" {
  expect best_of("""
    role cook: 1
    reserve Ann: 9223372036854775805/9223372036854775806, cook
    reserve Bo: 9223372036854775806/9223372036854775807, cook
    """)
    == "Bo"
}

test "nobody is suggested if no one reserve would help" {
  expect best_of("role cook: 2\nreserve Ann: 90%, cook\nreserve Bo: 90%, cook") is none
  expect best_of("role cook: 1\nvolunteer Ann: 100%, cook\nreserve Bo: 90%, cook") is none
}

test "the best reserve is the model's" (wanted: [Bool; 4], drawn: List<model.Member>) {
  needs = wanted.map(is_wanted => if is_wanted { 1 } else { 0 })
  members = drawn.first_items(5)
  var best: List<Int>? = none, highest = model.odds(needs, members, []).covered
  for at in 0..members.size {
    covered = model.odds(needs, members, [at]).covered
    if covered > highest { (best, highest) = ([at], covered) }
  }

  advice = Advice.of(team_of_members(needs, members))
  expect advice.best?.reserves == best
  expect advice.ranking.size == members.count(member => member.is_reserve)
  for single in advice.ranking {
    expect single.reserves.size == 1
    expect single.covered.to_int() == model.odds(needs, members, single.reserves).covered
  }
}

test "inviting a reserve never lowers the chance" (
  wanted: [model.Need; 4],
  drawn: List<model.Member>,
) {
  advice = Advice.of(team_of_members(wanted.map(need => Int(need)), drawn.first_items(12)))
  for single in advice.ranking {
    expect single.covered.compare(advice.without_reserve.covered) >= 0
  }
}
