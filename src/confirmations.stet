// Marks the people who have said that they're definitely coming.
import system
import ./names
import ./team { Attendance, Person, Team }

pub data UnknownName { name: Text }

// Confirms each person who has one of these names.
pub fn apply(take team: Team, given: [Text]) -> Team {
  if given.is_empty() { return team }

  keys = team.people.map(person => names.key(person.name))
  listed = Set.of(keys)
  for name in given {
    if is_garbled(name) or not listed.has(names.key(name)) { fail UnknownName { name } }
  }

  wanted = Set.of(given.map(name => names.key(name)))
  people = List.filled_by(keys.size, at => {
    if wanted.has(keys[at]) { confirmed(team.people[at]) } else { team.people[at] }
  })

  Team { ..team, people }
}

// A command line can hold bytes that aren't UTF-8. A key leaves them out, so Renée from a Latin-1
// terminal would be taken for Rene.
fn is_garbled(name: Str) -> Bool { system.raw_name_bytes(name).utf8() is none }

// They keep their ride, since a passenger is absent whenever their ride is.
fn confirmed(person: Person) -> Person {
  out_of = person.attendance.out_of
  Person {
    ..person,
    is_reserve: false,
    attendance: Attendance { comes: out_of, out_of },
    confirmation: if person.is_reserve { :by_reserve } else { :by_volunteer },
  }
}
