// Works out the chance of opening alone. That's usually much less work than a forecast, which has
// to follow a turnout that can't open to the end, to see what it's short of.
import big { Integer }
import ./definition { cases_from, covered_cases }
import ./rota { Skills, can_fill, takes_a_person_for_each_place }
import ./team { Person, Team }
import ./turnouts {
  Turnout, Weights, before_anyone, final_cover, have_every_role, outcome_weight, outcome_weight_of,
  prospects, weigh_person, weight_covered,
}
import ./work { Work, work_to_weigh }

part proofs/draft

// The weight of the covered turnouts, if the reserves at these positions are invited.
pub fn covered_weight(team: Team, invited: [Int]) -> Integer {
  claim result.value() == covered_cases(team, invited)
  claim never panics except ["deep recursion"]
  claim terminates

  var draft = Draft.new(team, invited)
  for _ in 0..team.people.size { draft.advance(team, invited) }
  draft.covered(team, invited)
}

// The turnouts that might still open, once the people before position `at` have been weighed.
pub type Draft { pub readonly at: Size = 0, still_to_come: Int, weights: Weights }

pub spec fn Draft.is_for(self, team: Team, invited: [Int]) -> Bool {
  @at <= team.people.size
    and have_every_role(team, @weights)
    and @still_to_come == expected_from(team.people, invited, @at)
}

// In how many of the whole team's cases its turnouts go on to open.
pub spec fn Draft.open_cases(self, team: Team, invited: [Int]) -> Int {
  outcome_weight(team.people, invited, :opens, @at, @weights)
}

pub fn Draft.new(team: Team, invited: [Int]) -> Draft {
  claim result.is_for(team, invited) and result.at == 0
  claim result.open_cases(team, invited) == covered_cases(team, invited)

  Draft { still_to_come: count_expected(team.people, invited), weights: before_anyone(team) }
}

// How many turnouts it's following.
pub fn Draft.width(self) -> Size { @weights.size }

pub fn Draft.work_to_advance(self, team: Team, invited: [Int]) -> Work {
  work_to_weigh(team, invited, @at, @weights)
}

// Weighs the next person.
pub fn Draft.advance(edit self, team: Team, invited: [Int]) {
  proved require @is_for(team, invited) and @at < team.people.size
  claim @is_for(team, invited) and @at == old @at + 1
  claim @open_cases(team, invited) == (old self).open_cases(team, invited)
  claim never panics except ["deep recursion"]
  claim terminates

  @weights = weigh_person(team, invited, @at, @weights)
  if is_expected(team.people, invited, @at) { @still_to_come -= 1 }
  @at += 1
  drop_hopeless(team, invited, @at, @still_to_come, edit @weights)
}

// The weight of its covered turnouts, once everyone has been weighed.
pub fn Draft.covered(self, team: Team, invited: [Int]) -> Integer {
  proved require @at == team.people.size
  claim result.value() == @open_cases(team, invited)

  proof final_cover(team.people, invited, @weights.entry_list())
  weight_covered(@weights)
}

// Returns a draft with this many of the heaviest turnouts, and the weight of the others.
pub fn Draft.narrowed(self, count: Size) -> (Draft, Integer) {
  claim result.0.at == @at and result.0.still_to_come == @still_to_come
  claim every turnout, _ in result.0.weights { @weights.has(turnout) }

  var heaviest_first = @weights.values(), left_out = Integer.from_int(0)
  heaviest_first.sort_with((a, b) => a.compare(b) > 0)
  cut = heaviest_first.get(count) else return (self, left_out)

  // If people have equal chances, most turnouts may tie at the cut.
  var ties_to_keep = heaviest_first[..count].count(weight => weight == cut)
  var weights = Weights()
  for turnout, weight in @weights {
    if weight.compare(cut) > 0 {
      weights[turnout] = weight
    } else if weight == cut and ties_to_keep > 0 {
      weights[turnout] = weight
      ties_to_keep -= 1
    } else {
      left_out = left_out.add(weight)
    }
  }

  (Draft { at: @at, still_to_come: @still_to_come, weights }, left_out)
}

// Drops the turnouts that would have more places than people even if everyone from `from` on came.
fn drop_hopeless(team: Team, invited: [Int], from: Int, still_to_come: Int, edit weights: Weights) {
  proved require 0 <= from <= team.people.size and have_every_role(team, weights)
  proved require still_to_come == expected_from(team.people, invited, from)
  claim have_every_role(team, weights)

  // Nothing that's dropped could have opened.
  claim outcome_weight(team.people, invited, :opens, from, weights)
    == outcome_weight(team.people, invited, :opens, from, old weights)

  // Nothing that's kept has too few people left to open.
  claim every turnout, _ in weights { is_hopeful(team.people, invited, from, turnout) }

  proof only_the_hopeful_open(team.people, invited, from, weights.entry_list())
  weights.retain((turnout, _) => turnout.shortfall.has_enough_with(still_to_come))
}

fn count_expected(people: [Person], invited: [Int]) -> Int {
  claim result == expected_from(people, invited, 0)

  var count = 0
  for at in reverse 0..people.size {
    if is_expected(people, invited, at) { count += 1 }
  }

  count
}

fn is_expected(people: [Person], invited: [Int], at: Int) -> Bool {
  not people[at].is_reserve or invited.has(at)
}
