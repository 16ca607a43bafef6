// The exact chances of opening and of each shortage, for a team and the reserves who are invited.
import big { Integer }
import ./definition { Outcome, all_cases, cases_from, cases_of, covered_cases, short_cases }
import ./rota { Skills, can_fill, takes_a_person_for_each_place }
import ./team { Person, Team }
import ./turnouts {
  Turnout, Weights, before_anyone, closures_are_shortages, final_cover, final_shortage,
  have_every_role, none_is_negative, open_or_closed, outcome_weight, outcome_weight_of, prospects,
  total_weight, ways_to_come, weigh_person, weight_covered, weight_lacking, weight_short_of,
}

part proofs/forecast

// Each chance is a weight, to be divided by `total`.
pub type Forecast {
  pub readonly total: Integer,
  pub readonly covered: Integer,
  pub readonly uncovered: Integer,
  pub readonly short: List<Integer>,  // for each role, the turnouts that are short of it
}
  // The covered and uncovered chances total one, and neither is negative.
  claim @covered.value() + @uncovered.value() == @total.value() and @total.value() > 0
  claim @covered.value() >= 0 and @uncovered.value() >= 0
  // No skill is blamed for more closures than there are, and closures never go unexplained.
  claim every weight in @short { 0 <= weight.value() <= @uncovered.value() }
  claim if @uncovered.value() > 0 {
    any weight in @short { weight.value() > 0 }
  }

// A rough measure of processor time, for comparing one job with another.
pub type Work = F64

// `invited` has the positions of the reserves who are asked to come.
pub fn Forecast.of(team: Team, invited: [Int]) -> Forecast {
  claim result.is_exact(team, invited)

  // There's always an answer, given the time and the memory.
  claim never panics except ["deep recursion"]
  claim terminates

  Forecast.in_steps(team, invited, _ => {})
}

// The chance of opening is exact, and so is the chance of each shortage.
pub spec fn Forecast.is_exact(self, team: Team, invited: [Int]) -> Bool {
  @covered.value() == covered_cases(team, invited)
    and @total.value() == all_cases(team.people)
    and @short.size == team.roles.size
    and every role, weight in @short { weight.value() == short_cases(team, invited, role) }
}

// Tells `before_step` of the work that it's about to do, and stops if that fails.
pub fn Forecast.in_steps<E>(team: Team, invited: [Int], before_step: fn(Work) fails E) -> Forecast {
  claim if succeeds { result.is_exact(team, invited) }
  claim never panics except ["deep recursion"]
  claim terminates

  var weights = before_anyone(team), total = Integer.from_int(1)
  for at, person in team.people {
    invariant total.value() == all_cases(team.people[..at])
      and total_weight(weights) == total.value()
    invariant every outcome: Outcome {
      outcome_weight(team.people, invited, outcome, at, weights) == cases_of(team, invited, outcome)
    }

    invariant none_is_negative(weights) and have_every_role(team, weights)

    before_step(work_to_weigh(team, invited, at, weights))
    weights = weigh_person(team, invited, at, weights)
    total = total.mul_int(person.attendance.whole)
  }

  proof final_cover(team.people, invited, weights.entry_list())
  proof open_or_closed(weights.entry_list())
  covered = weight_covered(weights)
  short = List.filled_by(team.roles.size, role => weight_short_of(weights, role))
  prove every role, weight in short { weight.value() == short_cases(team, invited, role) } by {
    final_shortage(team.people, invited, weights.entry_list(), role)
  }

  proof closures_are_shortages(weights.entry_list(), team.roles.size)
  prove every role in 0..team.roles.size {
    short[role].value() == weight_lacking(weights.entry_list(), role)
  }

  Forecast { total, covered, uncovered: total.sub(covered), short }
}

// The weight of the covered turnouts alone. It's usually much less work than a forecast, which has
// to follow a turnout that can't open to the end, to see what it's short of.
//
// It tells `before_step` of the work that it's about to do, and stops if that fails.
pub fn covered_weight<E>(team: Team, invited: [Int], before_step: fn(Work) fails E) -> Integer {
  claim if succeeds { result.value() == covered_cases(team, invited) }
  claim never panics except ["deep recursion"]
  claim terminates

  var weights = before_anyone(team), still_to_come = count_expected(team.people, invited)
  for at in 0..team.people.size {
    invariant have_every_role(team, weights)
    invariant still_to_come == expected_from(team.people, invited, at)
    invariant outcome_weight(team.people, invited, :opens, at, weights)
      == covered_cases(team, invited)

    before_step(work_to_weigh(team, invited, at, weights))
    weights = weigh_person(team, invited, at, weights)
    if is_expected(team.people, invited, at) { still_to_come -= 1 }
    drop_hopeless(team, invited, at + 1, still_to_come, edit weights)
  }

  proof final_cover(team.people, invited, weights.entry_list())
  weight_covered(weights)
}

// The turnouts that might still open, once the people before position `at` have been weighed.
pub type Draft {
  pub readonly at: Size = 0,
  pub readonly work: Work = 0.0,
  still_to_come: Int,
  weights: Weights,
  unfollowed: Integer,  // the weight of those that there wasn't room for
}

pub spec fn Draft.is_for(self, team: Team, invited: [Int]) -> Bool {
  @at <= team.people.size
    and have_every_role(team, @weights)
    and @still_to_come == expected_from(team.people, invited, @at)
}

pub fn Draft.new(team: Team, invited: [Int]) -> Draft {
  claim result.is_for(team, invited)

  still_to_come = count_expected(team.people, invited)
  Draft { still_to_come, weights: before_anyone(team), unfollowed: Integer.from_int(0) }
}

// How many turnouts it's following.
pub fn Draft.width(self) -> Size { @weights.size }

// Weighs the next person.
pub fn Draft.advance(edit self, team: Team, invited: [Int]) {
  proved require @is_for(team, invited) and @at < team.people.size
  claim @is_for(team, invited) and @at == old @at + 1
  claim never panics except ["deep recursion"]
  claim terminates

  @work += work_to_weigh(team, invited, @at, @weights)
  @weights = weigh_person(team, invited, @at, @weights)
  @unfollowed = @unfollowed.mul_int(team.people[@at].attendance.whole)
  if is_expected(team.people, invited, @at) { @still_to_come -= 1 }
  @at += 1
  drop_hopeless(team, invited, @at, @still_to_come, edit @weights)
}

// The weight of the covered turnouts is from `low` to `high`.
pub data Bounds {
  low: Integer,
  high: Integer,
  work: Work,  // a forecast would take at least this much
}

// Follows only the likeliest turnouts, and counts the others as covered in `high` but not in `low`.
// A few hundred often have nearly all of the weight, where an exact answer would take millions.
pub fn Draft.bounds(self, team: Team, invited: [Int], max_width: Size) -> Bounds {
  proved require @is_for(team, invited)
  claim never panics except ["deep recursion"]
  claim terminates

  var rough = @narrowed(max_width)
  while rough.at < team.people.size {
    decreases team.people.size - rough.at

    if rough.width() > max_width { rough = rough.narrowed(max_width) }
    rough.advance(team, invited)
  }

  low = weight_covered(rough.weights)
  Bounds { low, high: low.add(rough.unfollowed), work: rough.work }
}

// Keeps this many of the heaviest turnouts.
fn Draft.narrowed(self, count: Size) -> Draft {
  claim result.at == @at and result.still_to_come == @still_to_come
  claim every turnout, _ in result.weights { @weights.has(turnout) }

  var heaviest_first = @weights.values()
  heaviest_first.sort_with((a, b) => a.compare(b) > 0)
  cut = heaviest_first.get(count) else return self

  // If people have equal chances, most turnouts may tie at the cut.
  var ties_to_keep = heaviest_first[..count].count(weight => weight == cut)
  var weights = Weights(), unfollowed = copy @unfollowed
  for turnout, weight in @weights {
    if weight.compare(cut) > 0 {
      weights[turnout] = weight
    } else if weight == cut and ties_to_keep > 0 {
      weights[turnout] = weight
      ties_to_keep -= 1
    } else {
      unfollowed = unfollowed.add(weight)
    }
  }

  Draft { at: @at, work: @work, still_to_come: @still_to_come, weights, unfollowed }
}

// A turnout costs more for each helper, and several times more if a newcomer has to be matched.
fn work_to_weigh(team: Team, invited: [Int], at: Int, weights: Weights) -> Work {
  is_invited = invited.has(at)
  var work = 0.0
  for turnout, _ in weights {
    may_come = ways_to_come(team.people[at], is_invited, turnout.absent_rides) > 0
    work += (5.0 + F64(turnout.shortfall.helpers.size)) * if may_come { 5.0 } else { 1.0 }
  }

  work
}

// Drops the turnouts that would have more places than people even if everyone from `from` on came.
fn drop_hopeless(team: Team, invited: [Int], from: Int, still_to_come: Int, edit weights: Weights) {
  proved require 0 <= from <= team.people.size and have_every_role(team, weights)
  proved require still_to_come == expected_from(team.people, invited, from)
  claim have_every_role(team, weights)

  // Nothing that's dropped could have opened.
  claim outcome_weight(team.people, invited, :opens, from, weights)
    == outcome_weight(team.people, invited, :opens, from, old weights)

  // Nothing that's kept has too few people left to open.
  claim every turnout, _ in weights { is_hopeful(team.people, invited, from, turnout) }

  proof only_the_hopeful_open(team.people, invited, from, weights.entry_list())
  weights.retain((turnout, _) => turnout.shortfall.has_enough_with(still_to_come))
}

fn count_expected(people: [Person], invited: [Int]) -> Int {
  claim result == expected_from(people, invited, 0)

  var count = 0
  for at in reverse 0..people.size {
    if is_expected(people, invited, at) { count += 1 }
  }

  count
}

fn is_expected(people: [Person], invited: [Int], at: Int) -> Bool {
  not people[at].is_reserve or invited.has(at)
}
