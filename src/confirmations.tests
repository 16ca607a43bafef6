import ./as_read
import ./chance { fraction }
import ./forecast { Forecast }
import ./model
import ./roster
import ./samples { team_of_members }

fn chance_with(text: Str, given: [Text]) -> Text {
  forecast = Forecast.of(apply(roster.parse(text), given), [])
  fraction(forecast.covered, forecast.total)
}

test "a volunteer or a reserve who has confirmed comes, whatever their chance" {
  text = "role cook: 1\n{each("volunteer", "reserve")} Ann: {each("0%", "2/3", "100%")}, cook"
  expect chance_with(text, ["Ann"]) == "1"
}

const one_car = """
  role cook: 1
  volunteer Ann: 1/2
  volunteer Bo: 1/3, rides with Ann
  volunteer Cy: 1/5, cook, rides with Bo
  """

test "a passenger who has confirmed is still absent whenever their ride is" {
  expect chance_with(one_car, ["Cy"]) == "1/6"
  expect chance_with(one_car, ["Cy", "Bo"]) == "1/2"
  expect chance_with(one_car, ["Cy", "Bo", "Ann"]) == "1"
}

test "a ride who has confirmed doesn't answer for their passengers" {
  expect chance_with(one_car, ["Ann"]) == "1/15"
}

test "a name matches as it does within the roster, and twice is the same as once" {
  team = roster.parse("role cook: 1\nreserve Zoë O’Neil: 0%, cook\nvolunteer Bo: 50%")
  once = apply(team, ["Zoë O’Neil"])
  expect once != team

  spelling: Text = each("ZOË O'NEIL", " zoe\u{308}\u{a0} o'neil ", "Zo\u{200b}ë O’Neil")
  expect apply(team, [spelling]) == once
  expect apply(team, [spelling, "Zoë O’Neil"]) == once
}

test "a name that isn't a person's is refused, wherever it comes" {
  team = roster.parse("role cook: 1\nvolunteer Zoë: 50%, cook\nvolunteer Mary Jo: 50%")
  wrong: Text = each("Zoe", "Mary", "MaryJo", "cook", "Zoë, Mary Jo", "", " ", "\u{200b}")
  var given: List<Text> = ["Zoë", "Mary Jo"]
  given.insert(each(0..3), wrong)
  expect apply(team, given) fails UnknownName { name: wrong }
}

test "a name that isn't UTF-8 isn't taken for someone else's" {
  team = roster.parse("role cook: 1\nvolunteer Rene: 50%, cook\nvolunteer Renée: 50%")
  latin_1 = system.decode_file_name(concat(["Ren", [u8(0xe9)], "e"]))
  expect apply(team, [latin_1]) fails UnknownName { name: latin_1 }
}

test "one more confirmation never lowers the chance, whoever is invited" (
  wanted: [model.Need; 4],
  drawn: List<model.Member>,
  is_asked: [Bool; 6],
  has_rung: [Bool; 6],
) {
  team = team_of_members(wanted.map(need => Int(need)), drawn.first_items(6))
  everyone = List.filled_by(team.people.size, at => at)
  invited = everyone.filter(at => is_asked[at])
  given = everyone.filter(at => has_rung[at]).map(at => team.people[at].name)
  before = Forecast.of(apply(team, given), invited)
  for person in team.people {
    after = Forecast.of(apply(team, given + [person.name]), invited)
    expect after.covered.mul(before.total).compare(before.covered.mul(after.total)) >= 0
  }
}

test "someone who has confirmed has a line about their ride just if they might be absent" (
  drawn: List<model.Member>,
  has_rung: [Bool; 6],
) {
  listed = team_of_members([0, 0, 0, 0, 1], drawn.first_items(6))
  rung = List.filled_by(listed.people.size, at => at).filter(at => has_rung[at])
  team = apply(listed, rung.map(at => listed.people[at].name))
  for at in rung {
    // Only they can fill the one place, so the shift opens just when they come.
    var people = copy team.people
    people[at].skills = [4]
    might_be_absent = not Forecast.of(Team { ..team, people }, []).uncovered.is_zero()
    warning = "\nPerson {at} has confirmed, but can only come if "
    expect as_read.heading(team).contains(warning) == might_be_absent
  }
}
