// Wording that several parts of the report share.
import ./names { printable }
import ./team { Team }

// Unlike `with_noun`, this puts no commas in the number, since the report's others have none.
pub fn counted(count: Int, noun: Str) -> Text {
  "{count} {noun}{if count == 1 { "" } else { "s" }}"
}

// The names of the people at these positions, with commas between them.
pub fn names_of(team: Team, positions: [Int]) -> Text {
  positions.map(at => printable(team.people[at].name)).join(", ")
}
