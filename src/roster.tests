import ./plain_reader { alphabet }

fn refusal(roster: Str) -> Text {
  _ = parse(roster) catch e { return e.message() }
  "accepted"
}

test "lines come in any order, and names ignore case" {
  team = parse("""
    volunteer Bo: 1/2, COOK, driver, cook, rides with zoë
    role driver: 1
    volunteer Cy: 1/2
    reserve ZOË: 1/2, driver
    role cook: 3
    """)
  expect team.roles == [Role { name: "driver", need: 1 }, Role { name: "cook", need: 3 }]
  expect team.people.map(person => "{person.name} {person.line} {person.skills}")
    == ["Cy 3 []", "ZOË 4 [0]", "Bo 1 [0, 1]"]
  expect team.people[2].ride == 1
}

test "a file from Windows reads the same" {
  expect parse("\u{feff}role cook: 1\r\nvolunteer Bo: 5%, cook\r\n")
    == parse("role cook: 1\nvolunteer Bo: 5%, cook")
}

test "files that each begin with a byte-order mark can be joined" {
  roles = "role cook: 1\r\n"
  people = "volunteer Ann: 50%, cook\r\nvolunteer Bo: 50%, cook\r\n"
  expect parse("\u{feff}{roles}\u{feff}# The people\r\n\u{feff}{people}")
    == parse("{roles}# The people\r\n{people}")
}

test "every kind of line end stops a comment, and counts as one line" {
  end = each("\n", "\r\n", "\r", "\u{b}", "\u{c}", "\u{85}", "\u{2028}", "\u{2029}")
  team = parse("role cook: 1\n# a note{end}volunteer Bo: 5%, cook{end}{end}reserve Cy: 5%\n")
  expect team.people.map(person => "{person.name} {person.line}").sorted() == ["Bo 3", "Cy 5"]
}

test "a mistake is refused, with its line" {
  expect refusal("# nothing yet") == "the roster has no roles, such as 'role cook: 3'"
  expect refusal("\n\ncook: 3") == "line 3: a line starts with role, volunteer, reserve or #"
  expect refusal("role cook: 1\nrole Cook: 2") == "line 2: 'Cook' is listed twice"
  expect refusal("role a: 1\nvolunteer Bo: 5%\nreserve bo: 5%") == "line 3: 'bo' is listed twice"
  expect refusal("role cook: 1\nvolunteer Bo: 5%, cok")
    == "line 2: 'cok' isn't a role or 'rides with NAME' (check spelling and commas)"
  expect refusal("role cook: 1\nvolunteer Bo: 5%, rides with Al")
    == "line 2: no volunteer or reserve is called 'Al'"
  expect refusal("role cook: 1\nvolunteer Bo: 5%, rides with Bo")
    == "line 2: the rides that this person depends on go round in a circle"
}

test "a misspelled ride isn't answered by advice to make it a role" {
  items = each("cook, ride with Ann", "cook rides with Ann")
  message = refusal("role cook: 1\nvolunteer Ann: 50%\nvolunteer Bo: 90%, {items}")
  expect message.starts_with("line 3: ") and not message.contains("with Ann: 0")
}

test "a name that's repeated in another spelling is refused" {
  again = each("Ann  Lee", "Ann\u{a0}Lee", "Ann\tLee", "ann lee\u{200b}", "Ａnn Lee")
  expect parse(
    "role cook: 2\nvolunteer Ann Lee: 50%, cook\nvolunteer {again}: 50%, cook"
  ) fails :at_line(3, :listed_twice(_))
  expect parse("role Ann Lee: 1\nrole {again}: 1") fails :at_line(2, :listed_twice(_))
}

test "someone who is listed again in capitals, or from another keyboard, isn't counted twice" {
  (first, again) = each(
    ("Ali", "ALİ"),
    ("Yıldız", "YILDIZ"),
    (`Al "Red" Fox`, "Al „Red“ Fox"),
    ("Ka'iulani", "Kaʻiulani"),
    ("O`Neil", "O\u{ff40}Neil"),
    ("Mary-Jo", "Mary﹘Jo"),
    ("Ann", "Ann\u{fffc}"),
    ("Ann", "Ann\u{2800}"),
  )
  expect parse(
    "role cook: 2\nvolunteer {first}: 90%, cook\nvolunteer {again}: 90%, cook"
  ) fails :at_line(3, :listed_twice(_))
}

test "a skill or a ride is found in another spelling" {
  team = parse("""
    role first aider: 1
    volunteer Ann O’Neil: 50%
    volunteer Bo: 50%, first\u{a0}aider\u{200b}, rides with Ann  O'Neil
    """)
  expect team.people[1].skills == [0] and team.people[1].ride == 0
}

test "wherever a ride is written in someone's line, it counts or it's refused" {
  line = "{each("volunteer", "reserve")} Bo Ray: 90%, cook"
  words = each("rides with", "RİDES\u{a0} With", "ri\u{200b}des\tｗith")
  (opening, closing) = each(("", ""), (" ", " "), (" (", ")"), (", ", ""), (" - ", ""))
  for at in 0..=line.size {
    written = "{line[..at]}{opening}{words} Ann{closing}{line[at..]}"
    team = parse("role cook: 1\nvolunteer Ann: 50%\n{written}") catch e {
      expect e is :at_line(3, _)
      continue
    }

    expect team.people.any(person => person.line == 3 and person.ride is not none)
  }
}

type Seat = Int where 0 <= it < 5

test "everyone keeps their own ride, unless the rides go round in a circle" (rides: [Seat?; 5]) {
  var roster = "role cook: 1"
  for at, ride in rides {
    roster.add("\nvolunteer p{at}: 50%")
    if ride is some(other) { roster.add(", rides with p{other}") }
  }

  // After five steps, anyone who is still following a ride is in a circle.
  var following = rides.filter_map(ride => ride)
  for _ in 0..5 { following = following.filter_map(at => rides[at]) }
  if not following.is_empty() {
    expect parse(roster) fails :at_line(_, :circular_rides)
    return
  }

  people = parse(roster).people
  expect people.size == 5
  for at, ride in rides {
    person = people.first_where(each => each.name == "p{at}") else panic("someone was lost")
    expect person.ride.map(other => copy people[other].name) == ride.map(other => "p{other}")
  }
}

test "a damaged roster is read or refused, and never crashes" (position: u16, new_byte: u8?) {
  var input = copy "# a\nrole é: 1\nvolunteer B: 8.5%, é\nreserve C: 2/3, rides with B\n".bytes
  index = Int(position) % input.size
  if new_byte is some(byte) { input[index] = byte } else { input.truncate(index) }
  _ = parse(input) catch e { expect not e.message().is_empty() }
}

// The names are one slip apart, so that damage can turn one into another.
const sample = """
  # a note
  volunteer Al a: 87.5%, cook, rides with Al
  role cook: 2
  Reserve Ala: 2/3, cook a, cook, rides with Al a
  role cook a: 10
  #
  volunteer Al: 100%
  """

// What the program takes a roster to mean, in the words of the plain reader.
fn meaning(roster: Str) -> List<Text>? {
  team = parse(roster) catch _ { return none }
  var sentences = team.roles.map(role => "{role.name} takes {role.need}")
  for person in team.people {
    var journey = copy person.name, ride = person.ride
    while ride is some(at) {
      journey.add(" with {team.people[at].name}")
      ride = team.people[at].ride
    }

    kind = if person.is_reserve { "reserve" } else { "volunteer" }
    chance = "{person.attendance.part}/{person.attendance.whole}"
    skills = person.skills.map(role => copy team.roles[role].name).sorted()
    sentences.push("line {person.line}: {kind} {journey}, {chance}, {skills}")
  }

  sentences.sorted()
}

fn expect_plain_meaning(roster: Str) {
  (found, plain) = (meaning(roster), plain_reader.meaning(roster))
  if found != plain {
    panic("{[roster]} was read as {found else []}, and not as {plain else []}")
  }
}

// Each copy of the sample that has one character left out, changed or added.
fn with_one_slip() -> List<Text> {
  var copies = List<Text>()
  for at in 0..sample.size {
    (before, after) = (sample[..at], sample[at + 1..])
    copies.push(before + after)
    for char in alphabet.chars {
      copies.push("{before}{char}{after}")
      copies.push("{before}{char}{sample[at..]}")
    }
  }

  copies
}

test "after any one slip, a roster is refused or means just what it says" {
  expect meaning(sample)?.size == 5
  for at in 0..sample.size { expect_plain_meaning(sample[..at]) }
  for roster in with_one_slip() { expect_plain_meaning(roster) }
}

test "any line may start with one byte-order mark, but not with two" {
  end = each("\n", "\r\n", "\r", "\u{b}", "\u{c}", "\u{85}", "\u{2028}", "\u{2029}")
  lines = "{sample}\n\n role washer: 0".lines()
  for at in 0..lines.size {
    (before, after) = (lines[..at].map(each => "{each}{end}").join(""), lines[at..].join(end))
    expect parse("{before}\u{feff}{after}") == parse(before + after)
    expect refusal("{before}\u{feff}\u{feff}{after}").starts_with("line {at + 1}: ")
  }
}

test "no refusal quotes a line that would get a slip accepted" {
  for roster in with_one_slip() {
    for quoted in refusal(roster).split('\'') {
      if quoted.has(':') { expect meaning("{roster}\n{quoted}") is none }
    }
  }
}

type Slip = insert(u8, u8) | delete(u8) | repeat_line(u8) | delete_line(u8)

test "after several slips, a roster is refused or means just what it says" (slips: List<Slip>) {
  var lines = sample.lines().map(line => line.char_list())
  chars = alphabet.char_list()
  for index, slip in slips.first_items(6) {
    line = (index + slips.size) % lines.size
    match slip {
      :insert(at, pick) => {
        lines[line].insert(Int(at) % (lines[line].size + 1), chars[Int(pick) % chars.size])
      }
      :delete(at) => if not lines[line].is_empty() {
        lines[line].remove(Int(at) % lines[line].size)
      }
      :repeat_line(at) => lines.insert(Int(at) % lines.size, copy lines[line])
      :delete_line(at) => lines.remove(Int(at) % lines.size)
    }

    expect_plain_meaning(lines.map(each => each.map(char => "{char}").join("")).join("\n"))
  }
}

test "a line that's pasted twice is refused, whatever is hidden in the copy" {
  line = each("volunteer Al a: 87.5%, cook", "role cook a: 10")
  hidden = each("\u{200b}", "\u{ad}", "\u{2060}", "\u{feff}", "\u{202c}", "\u{1b}")
  for at in 0..=line.size {
    expect parse("{sample}\n{line[..at]}{hidden}{line[at..]}") fails :at_line(8, _)
  }
}
