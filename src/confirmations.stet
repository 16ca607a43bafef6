// Marks the people who have said that they're definitely coming.
import system
import ./chance { Chance }
import ./definition { all_cases, covered_cases, is_as_sure, surer_never_hurts }
import ./names
import ./team { Person, Team }

pub data UnknownName { name: Text }

spec fn is_called(person: Person, name: Str) -> Bool { names.key(person.name) == names.key(name) }

// They're a volunteer who is sure to come if any ride of theirs does, and are otherwise the same.
spec fn is_confirmed(was: Person, now: Person) -> Bool {
  not now.is_reserve
    and now.attendance.part == now.attendance.whole
    and now.attendance.whole == was.attendance.whole
    and now.has_confirmed()
    and (now.confirmation is :by_reserve) == was.is_reserve
    and (now.name, now.line, now.skills, now.ride) == (was.name, was.line, was.skills, was.ride)
}

// Everyone who is named is confirmed, and nothing else is changed.
spec fn has_confirmations(was: Team, given: [Text], now: Team) -> Bool {
  now.roles == was.roles and now.people.size == was.people.size and every at, person in was.people {
    if any name in given { is_called(person, name) } {
      is_confirmed(person, now.people[at])
    } else {
      now.people[at] == person
    }
  }
}

// Confirms each person who has one of these names, in a team that has just been read.
pub fn apply(take team: Team, given: [Text]) -> Team {
  // A mistyped name is refused, and no other is.
  claim succeeds == every name in given {
    not is_garbled(name) and any person in (old team).people { is_called(person, name) }
  }

  claim if succeeds { has_confirmations(old team, given, result) }

  if given.is_empty() { return team }

  keys = team.people.map(person => names.key(person.name))
  listed = Set.of(keys)
  for name in given {
    if is_garbled(name) or not listed.has(names.key(name)) { fail UnknownName { name } }
  }

  wanted = Set.of(given.map(name => names.key(name)))
  people = List.filled_by(keys.size, at => {
    if wanted.has(keys[at]) { confirmed(team.people[at]) } else { team.people[at] }
  })

  Team { ..team, people }
}

// A command line can hold bytes that aren't UTF-8. A key leaves them out, so Renée from a Latin-1
// terminal would be taken for Rene.
fn is_garbled(name: Str) -> Bool { system.raw_name_bytes(name).utf8() is none }

// They keep their ride, since a passenger is absent whenever their ride is.
fn confirmed(person: Person) -> Person {
  whole = person.attendance.whole
  Person {
    ..person,
    is_reserve: false,
    attendance: Chance { part: whole, whole },
    confirmation: if person.is_reserve { :by_reserve } else { :by_volunteer },
  }
}

// Confirming more people never lowers the chance of opening, whoever is invited.
pub proof fn confirming_never_hurts(
  team: Team,
  given: [Text],
  before: Team,
  more: [Text],
  after: Team,
  invited: [Int],
) {
  require has_confirmations(team, given, before), has_confirmations(team, more, after)
  require every name in given { more.has(name) }
  claim covered_cases(before, invited) <= covered_cases(after, invited)
  claim all_cases(before.people) == all_cases(after.people)

  surer_never_hurts(before, after, invited)
}
