// A second reader of rosters for the tests to compare with, written from README.md and NOTES.md. It
// calls none of the program's code, and only knows the characters that `alphabet` has besides ASCII
// letters and digits.

pub const alphabet = "aZ09 \t\n\r\u{b}\u{0}#:,./%-+é\u{a0}\u{200b}\u{2028}\u{feff}"

type Refused {}

data Line { number: Int, kind: Text, name: Text, items: List<Text> }

// Says all that the roster means, in a sorted sentence for each role and person, or none if it has
// a mistake.
pub fn meaning(roster: Str) -> List<Text>? {
  sentences(read_lines(roster)).sorted() catch _ { return none }
}

fn read_lines(roster: Str) -> List<Line> {
  var text = copy roster, lines = List<Line>()
  for end in ["\r\n", "\r", "\u{b}", "\u{2028}"] { text = text.replace(end, "\n") }
  text = "\n{text}".replace("\n\u{feff}", "\n")[1..]  // One mark may start any line.
  for index, line in text.replace("\u{a0}", " ").split('\n').list() {
    if line.trim().is_empty() or line.trim().starts_with("#") { continue }
    [heading, details] = line.split(':').list() else fail Refused {}
    words = heading.words().list()
    if words.size < 2 or heading.has(',') { fail Refused {} }
    items = details.split(',').map(item => item.words().list().join(" "))
    name = words[1..].join(" ")
    lines.push(Line { number: index + 1, kind: words[0].lower_ascii(), name, items })
  }

  lines
}

fn sentences(lines: [Line]) -> List<Text> {
  roles = lines.filter(line => line.kind == "role")
  people = lines.filter(line => line.kind is "volunteer" | "reserve")
  if roles.is_empty() or roles.size + people.size < lines.size { fail Refused {} }
  roles.map(role => role_sentence(role, roles))
    + people.map(person => person_sentence(person, roles, people))
}

fn role_sentence(role: Line, roles: [Line]) -> Text {
  [need] = role.items else fail Refused {}
  "{named(role.name, roles).name} takes {number(need)}"
}

fn person_sentence(person: Line, roles: [Line], people: [Line]) -> Text {
  if as_seen(person.name).contains("rides with") { fail Refused {} }
  skill_items = person.items[1..].filter(item => not is_ride(item))
  skills = Set.of(skill_items.map(item => named(item, roles).name)).keys().sorted()

  // Follows the rides as far as they go. A journey with more legs than people is a circle.
  var journey = [named(person.name, people).name].map(name => copy name), passenger = copy person
  while ride_of(passenger, people) is some(ride) {
    if journey.size > people.size { fail Refused {} }
    journey.push(ride.name)
    passenger = ride
  }

  "line {person.number}: {person.kind} {journey.join(" with ")}, {chance(person.items[0])}, {skills}"
}

fn is_ride(item: Str) -> Bool { item.lower_ascii().starts_with("rides with ") }

fn ride_of(person: Line, people: [Line]) -> Line? {
  rides = person.items.filter(item => is_ride(item))
  if rides.size > 1 { fail Refused {} }
  item = try rides.first()
  named(item["rides with ".size..], people)
}

// The one line that has this name.
fn named(name: Str, lines: [Line]) -> Line {
  matches = lines.filter(line => as_seen(line.name) == as_seen(name))
  if matches.size != 1 or as_seen(name).is_empty() { fail Refused {} }
  matches[0]
}

fn as_seen(name: Str) -> Text {
  visible = name.replace("\u{200b}", "").replace("\u{0}", "").replace("\u{feff}", "")
  visible.lower_ascii().words().list().join(" ")
}

fn chance(text: Str) -> Text {
  (comes, out_of) = match text.split('/').list() {
    [top, bottom] => (number(top.trim()), number(bottom.trim()))
    else => {
      digits = (text.strip_suffix("%") else fail Refused {}).trim()
      if digits.count(".") > 1 { fail Refused {} }
      places = digits.size - 1 - (digits.find('.') else digits.size - 1)
      (number(digits.replace(".", "")), 100 * 10.pow(places))
    }
  }

  if out_of == 0 or comes > out_of { fail Refused {} }
  "{comes}/{out_of}"
}

fn number(digits: Str) -> Int { Int(digits.parse_digits(10) else fail Refused {}) }
