// Reads a roster into a team. Its lines may come in any order, and names are compared by their
// keys.
import ./names
import ./roster_line { Listing, Mistake, holds_a_ride }
import ./team { Person, Role, Team }

pub type Error = no_roles | at_line(Int, Problem)

pub type Problem =
  | malformed(Mistake)
  | listed_twice(Text)
  | unknown_skill(Text)
  | unknown_ride(Text)
  | circular_rides

pub fn Error.message(self) -> Text {
  :at_line(line, problem) = self else return "the roster has no roles, such as 'role cook: 3'"
  reason: Text = match problem {
    :malformed(mistake) => mistake.message
    :listed_twice(name) => "'{name}' is listed twice"
    :unknown_skill(name) => "'{name}' isn't a role or 'rides with NAME' (check spelling and commas)"
    :unknown_ride(name) => "no volunteer or reserve is called '{name}'"
    :circular_rides => "the rides that this person depends on go round in a circle"
  }

  "line {line}: {reason}"
}

// Each role's or person's position in the roster, by the key of their name.
type Positions = Map<Text, Int>

// Some editors begin a file with this, so it can begin any line of files that were joined.
const byte_order_mark = "\u{feff}"

// Everything else that Unicode says ends a line. An editor may show any of them as a new line, so a
// comment mustn't run past one. CR LF comes first so that it counts once.
const other_line_ends: List<Text> = [
  "\r\n",
  "\r",
  "\u{b}",
  "\u{c}",
  "\u{85}",
  "\u{2028}",
  "\u{2029}",
]

pub fn parse(input: [u8]) -> Team {
  // No ride is taken for part of a name.
  claim if succeeds {
    every person in result.people { not holds_a_ride(person.name) }
  }

  var roles = List<Role>(), listings = List<(Int, Listing)>()
  var role_at = Positions(), person_at = Positions()
  plain_input = with_plain_line_ends(input)
  for index, marked in plain_input.split('\n').list() {
    invariant every each in listings { not holds_a_ride(each.1.name) }

    line = index + 1
    text = marked.strip_prefix(byte_order_mark) else marked
    entry = roster_line.parse(text) catch mistake { fail Error.at_line(line, :malformed(mistake)) }
    match entry {
      none => {}
      some(:role(role)) => {
        add_name(edit role_at, role.name, line)
        roles.push(role)
      }
      some(:person(listing)) => {
        add_name(edit person_at, listing.name, line)
        listings.push((line, listing))
      }
    }
  }

  if roles.is_empty() { fail Error.no_roles }
  people = listings.map(((line, listing)) => look_up(listing, line, role_at, person_at))
  Team { roles, people: with_rides_first(people) }
}

fn with_plain_line_ends(input: [u8]) -> List<u8> {
  var plain = copy input
  for line_end in other_line_ends { plain = plain.replace(line_end, "\n") }
  plain
}

fn add_name(edit positions: Positions, name: Str, line: Int) {
  if positions.has(names.key(name)) { fail Error.at_line(line, :listed_twice(name)) }
  positions[names.key(name)] = positions.size
}

fn look_up(listing: Listing, line: Int, role_at: Positions, person_at: Positions) -> Person {
  claim if succeeds { result.name == listing.name }

  var skills = List<Int>()
  for name in listing.skills {
    skills.push_unique(
      role_at.get(names.key(name)) else fail Error.at_line(line, :unknown_skill(name))
    )
  }

  skills.sort()  // People with the same skills then look the same, so more turnouts are merged.

  var ride: Int? = none
  if listing.ride is some(name) {
    ride = person_at.get(names.key(name)) else fail Error.at_line(line, :unknown_ride(name))
  }

  Listing { name, is_reserve, attendance, .. } = listing
  Person { name, line, is_reserve, attendance, skills, ride }
}

// For each position in a new list, where that person was in the old one.
spec data Origins { of: List<Int> }

// Everyone is there once, as they were, and rides with the same person.
spec fn is_reordering(before: [Person], after: [Person], origins: [Int]) -> Bool {
  (every was in 0..before.size { origins.count_of(was) == 1 }) and are_moved(before, after, origins)
}

spec fn are_moved(before: [Person], after: [Person], origins: [Int]) -> Bool {
  origins.size == after.size and every at, person in after {
    before.get(origins[at]) is some(original)
      and person == Person { ..original, ride: person.ride }
      and match person.ride {
        none => original.ride is none
        some(ride) => 0 <= ride < at and original.ride == origins[ride]
      }
  }
}

// Puts each ride's passengers straight after them, and renumbers the rides to match. Keeping a car
// together means that a forecast only has to remember one car's absences at a time.
fn with_rides_first(people: [Person]) -> List<Person> {
  claim if succeeds {
    any origins: Origins { is_reordering(people, result, origins.of) }
  }

  var passengers = List.filled(people.size, List<Int>()), waiting = List<Int>()
  for at, person in reverse people {
    invariant passengers.size == people.size
    invariant every was, each in people {
      waiting.count_of(was) == Int(was >= at and each.ride is none)
    }

    invariant every ride, car in passengers {
      every was, each in people { car.count_of(was) == Int(was >= at and each.ride == ride) }
    }

    if person.ride is some(ride) { passengers[ride].push(at) } else { waiting.push(at) }
  }

  // Those with the fewest skills go first. They settle roles early, which about halves the work.
  waiting.sort_by(at => -people[at].skills.size)

  var ordered = List<Person>(), moved_to = Map<Int, Int>()
  spec var origins = Origins { of: [] }
  while waiting.pop() is some(at) {
    invariant are_moved(people, ordered, origins.of)
    invariant every was, now in moved_to { origins.of.get(now) == was }
    invariant every was in 0..people.size { origins.of.count_of(was) == Int(moved_to.has(was)) }

    // Someone is waiting or placed just if they have no ride, or their ride has been placed.
    invariant every was, each in people {
      waiting.count_of(was) + Int(moved_to.has(was))
        == Int(each.ride is none or (each.ride is some(ride) and moved_to.has(ride)))
    }

    moved_to[at] = ordered.size
    ordered.push(Person { ..people[at], ride: people[at].ride.map(ride => moved_to[ride]) })
    spec origins = Origins { of: origins.of + [at] }
    waiting.extend(passengers[at])
  }

  for at, person in people {
    if not moved_to.has(at) { fail Error.at_line(person.line, :circular_rides) }
  }

  prove is_reordering(people, ordered, origins.of)
  ordered
}
