// Builds the program's own values for tests.
import ./chance { Chance }
import ./model
import ./team { Person, Role, Team }

pub fn volunteer(part: Int, whole: Int, skills: List<Int>, ride: Int? = none) -> Person {
  attendance = Chance { part, whole }
  Person { name: "someone", line: 1, is_reserve: false, attendance, skills, ride }
}

pub fn team_of(needs: [Int], people: List<Person>) -> Team {
  Team { roles: needs.map(need => Role { name: "a role", need }), people }
}

pub fn team_of_members(needs: [Int], members: [model.Member]) -> Team {
  team_of(needs, List.filled_by(members.size, at => {
    member = members[at]
    skills = model.skills_of(member.abilities)
    person = volunteer(member.quarters, 4, skills, model.ride_of(members, at))
    Person { ..person, name: "Person {at}", line: at + 1, is_reserve: member.is_reserve }
  }))
}

pub fn positions_of(flags: [Bool]) -> List<Int> {
  List.filled_by(flags.size, at => at).filter(at => flags[at])
}
