import ./forecast { Forecast }
import ./roster

// The names in the best group of each size, or "-" for a size that's no better than a smaller one.
fn best_groups(text: Str) -> List<Text> {
  team = roster.parse(text)
  without_reserve = Forecast.of(team, [])
  Forecast { total, covered, .. } = without_reserve
  var lookout = Lookout.new(team, total, target: none)
  var best = Group { reserves: [], covered }, found = List<Text>()
  for size in 1..=team.people.count(person => person.is_reserve) {
    if best_of_size(team, size, best, edit lookout) is some(group) {
      found.push(group.reserves.map(at => copy team.people[at].name).join(" "))
      best = group
    } else {
      found.push("-")
    }
  }

  found
}

test "the best group needn't contain a smaller best group" {
  expect best_groups("""
    role cook: 1
    reserve Quin: 90%, cook, rides with Mo
    reserve Ola: 40%, cook
    reserve Mo: 100%
    """)
    == ["Ola", "Quin Mo", "Quin Ola Mo"]
}

test "a size that's no better than a smaller one, or than nobody, has no group" {
  expect best_groups("""
    role cook: 2
    reserve Idle: 100%
    reserve Ann: 50%, cook
    reserve Bo: 50%, cook
    """)
    == ["-", "Ann Bo", "-"]
}

test "a tie is broken at the first place where the groups differ in the roster's order" {
  // Ann and Di tie with Bo and Cy, who are both listed before Di. Rides reorder the team.
  expect best_groups("""
    role cook: 1
    reserve Ann: 50%, cook, rides with Di
    reserve Bo: 100%
    reserve Cy: 50%, cook, rides with Bo
    reserve Di: 100%
    """)
    == ["-", "Ann Di", "-", "Ann Bo Cy Di"]
}

test "the smallest of differences between groups decides" {
  expect best_groups("""
    role cook: 2
    reserve Ann: 100%, cook
    reserve Bo: 9223372036854775805/9223372036854775806, cook
    reserve Cy: 9223372036854775806/9223372036854775807, cook
    """)
    == ["-", "Ann Cy", "Ann Bo Cy"]
}

test "in a pool, the likeliest go first, and equal chances tie however they're written" {
  expect best_groups("""
    role cook: 2
    reserve Ann: 0%, cook
    reserve Bo: 1/2, cook
    reserve Cy: 50%, cook
    reserve Di: 2/3, cook
    """)
    == ["-", "Bo Di", "Bo Cy Di", "-"]
}

test "someone who gives or takes a ride isn't ranked by their own chance" {
  expect best_groups("""
    role cook: 2
    volunteer Ann: 10%, cook
    volunteer Bo: 100%, cook, rides with Ed
    reserve Cy: 90%, cook
    reserve Ed: 50%, cook
    """)[0]
    == "Ed"
  expect best_groups("""
    role cook: 1
    volunteer Ann: 10%
    reserve Bo: 90%, cook, rides with Ann
    reserve Cy: 50%, cook
    """)[0]
    == "Cy"
}

test "more places than a number can hold are never filled" {
  expect best_groups("""
    role cook: 9223372036854775807
    role driver: 9223372036854775807
    reserve Ann: 100%, cook, driver
    """)
    == ["-"]
}
