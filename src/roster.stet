// Reads a roster into a team. Its lines may come in any order, and names are compared by their
// keys.
import ./names
import ./roster_line { Listing, Mistake }
import ./team { Person, Role, Team }

pub type Error = no_roles | at_line(Int, Problem)

pub type Problem =
  | malformed(Mistake)
  | listed_twice(Text)
  | unknown_skill(Text)
  | unknown_ride(Text)
  | circular_rides

pub fn Error.message(self) -> Text {
  :at_line(line, problem) = self else return "the roster has no roles, such as 'role cook: 3'"
  reason: Text = match problem {
    :malformed(mistake) => mistake.message
    :listed_twice(name) => "'{name}' is listed twice"
    :unknown_skill(name) => "no role is called '{name}' (if it isn't needed, add 'role {name}: 0')"
    :unknown_ride(name) => "no volunteer or reserve is called '{name}'"
    :circular_rides => "the rides that this person depends on go round in a circle"
  }

  "line {line}: {reason}"
}

// Each role's or person's position in the roster, by the key of their name.
type Positions = Map<Text, Int>

const byte_order_mark = "\u{feff}"

// Everything else that Unicode says ends a line. An editor may show any of them as a new line, so a
// comment mustn't run past one. CR LF comes first so that it counts once.
const other_line_ends: List<Text> = [
  "\r\n",
  "\r",
  "\u{b}",
  "\u{c}",
  "\u{85}",
  "\u{2028}",
  "\u{2029}",
]

pub fn parse(input: [u8]) -> Team {
  var roles = List<Role>(), listings = List<(Int, Listing)>()
  var role_at = Positions(), person_at = Positions()
  plain_input = with_plain_line_ends(input.strip_prefix(byte_order_mark) else input)
  for index, text in plain_input.split('\n').list() {
    line = index + 1
    entry = roster_line.parse(text) catch mistake { fail Error.at_line(line, :malformed(mistake)) }
    match entry {
      none => {}
      some(:role(role)) => {
        add_name(edit role_at, role.name, line)
        roles.push(role)
      }
      some(:person(listing)) => {
        add_name(edit person_at, listing.name, line)
        listings.push((line, listing))
      }
    }
  }

  if roles.is_empty() { fail Error.no_roles }
  people = listings.map(((line, listing)) => look_up(listing, line, role_at, person_at))
  Team { roles, people: with_rides_first(people) }
}

fn with_plain_line_ends(input: [u8]) -> List<u8> {
  var plain = copy input
  for line_end in other_line_ends { plain = plain.replace(line_end, "\n") }
  plain
}

fn add_name(edit positions: Positions, name: Str, line: Int) {
  if positions.has(names.key(name)) { fail Error.at_line(line, :listed_twice(name)) }
  positions[names.key(name)] = positions.size
}

fn look_up(listing: Listing, line: Int, role_at: Positions, person_at: Positions) -> Person {
  var skills = List<Int>()
  for name in listing.skills {
    skills.push_unique(
      role_at.get(names.key(name)) else fail Error.at_line(line, :unknown_skill(name))
    )
  }

  skills.sort()  // People with the same skills then look the same, so more turnouts are merged.

  var ride: Int? = none
  if listing.ride is some(name) {
    ride = person_at.get(names.key(name)) else fail Error.at_line(line, :unknown_ride(name))
  }

  Listing { name, is_reserve, attendance, .. } = listing
  Person { name, line, is_reserve, attendance, skills, ride }
}

// Puts each ride's passengers straight after them, and renumbers the rides to match. Keeping a car
// together means that a forecast only has to remember one car's absences at a time.
fn with_rides_first(people: [Person]) -> List<Person> {
  var passengers = List.filled(people.size, List<Int>()), waiting = List<Int>()
  for at, person in reverse people {
    if person.ride is some(ride) { passengers[ride].push(at) } else { waiting.push(at) }
  }

  // Those with the fewest skills go first. They settle roles early, which about halves the work.
  waiting.sort_by(at => -people[at].skills.size)

  var ordered = List<Person>(), moved_to = Map<Int, Int>()
  while waiting.pop() is some(at) {
    moved_to[at] = ordered.size
    ordered.push(Person { ..people[at], ride: people[at].ride.map(ride => moved_to[ride]) })
    waiting.extend(passengers[at])
  }

  for at, person in people {
    if not moved_to.has(at) { fail Error.at_line(person.line, :circular_rides) }
  }

  ordered
}
