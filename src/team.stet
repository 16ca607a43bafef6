// The roles of a shift, and the people who might fill them.
import ./chance { Chance }
import ./rota { Skills }

pub data Role { name: Text, need: Int } where need >= 0

// Whether someone has said that they're definitely coming, and if so how the roster lists them.
pub type Confirmation = unconfirmed | by_volunteer | by_reserve

pub data Person {
  name: Text,
  line: Int,  // where the roster lists them
  is_reserve: Bool,
  attendance: Chance,  // that they come, as long as their ride does
  skills: Skills,
  ride: Int?,  // the position in the team of the person who brings them
  confirmation: Confirmation = :unconfirmed,
}

pub fn Person.has_confirmed(self) -> Bool { @confirmation is not :unconfirmed }

// Each ride comes before their passengers, so nobody's journey depends on themselves.
pub data Team { roles: List<Role>, people: List<Person> }
  where every at, person in people {
    if person.ride is some(ride) { 0 <= ride < at }
  },
    every person in people {
      every skill in person.skills { 0 <= skill < roles.size }
    }

pub fn Team.needs(self) -> List<Int> { @roles.map(role => role.need) }

// The same people, for a shift with as many places that anyone can fill.
pub fn Team.ignoring_skills(self) -> Team {
  claim ignores_skills(self, result)

  // No team could fill even the places that fit in an Int.
  need = Int.of(@needs().sum(each => i128(each))) else Int.max_value()
  people = @people.map(person => Person { ..person, skills: [0] })
  Team { roles: [Role { name: "anyone", need }], people }
}

pub spec fn ignores_skills(team: Team, easier: Team) -> Bool {
  easier.roles.size == 1
    and easier.roles[0].need <= team.roles.map(role => role.need).sum()
    and easier.people.size == team.people.size
    and every at, person in team.people { easier.people[at] == Person { ..person, skills: [0] } }
}

pub spec fn is_reserve(team: Team, at: Int) -> Bool {
  team.people.get(at) is some(person) and person.is_reserve
}

// The positions of all the reserves.
pub fn Team.reserves(self) -> List<Int> {
  claim every at in result { is_reserve(self, at) }
  claim every at, person in @people {
    if person.is_reserve { result.has(at) }
  }

  List.filled_by(@people.size, at => at).filter(at => @people[at].is_reserve)
}
