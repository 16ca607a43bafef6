// Weighs every turnout of a team, in whole numbers so that nothing is rounded.
//
// It takes the people one at a time, and splits each turnout so far into one where they come and
// one where they don't. Turnouts that can only go on in the same way are merged, so there are
// usually far fewer than two to the power of the team's size.
import big { Integer }
import ./definition {
  Outcome, all_cases, cases_from, cases_of, cases_present, covered_cases, happens, short_cases,
  strand_the_same,
}
import ./rota { Skills, can_fill, lacks, takes_a_person_for_each_place }
import ./shortfall { Latecomers, Shortfall, are_alike, closed_just_if_short, lack_the_same }
import ./team { Person, Team }

part proofs/forecast

// Each chance is a weight, to be divided by `total`.
pub type Forecast {
  pub readonly total: Integer,
  pub readonly covered: Integer,
  pub readonly uncovered: Integer,
  pub readonly short: List<Integer>,  // for each role, the turnouts that are short of it
}
  // The covered and uncovered chances total one, and neither is negative.
  claim @covered.value() + @uncovered.value() == @total.value() and @total.value() > 0
  claim @covered.value() >= 0 and @uncovered.value() >= 0
  // No skill is blamed for more closures than there are, and closures never go unexplained.
  claim every weight in @short { 0 <= weight.value() <= @uncovered.value() }
  claim if @uncovered.value() > 0 {
    any weight in @short { weight.value() > 0 }
  }

// All that matters about the people who have been weighed so far.
type Turnout {
  shortfall: Shortfall,
  absent_rides: List<Int>,  // those who are absent, and have a passenger still to be weighed
}

type Weights = Map<Turnout, Integer>

// A rough measure of processor time, for comparing one job with another.
pub type Work = F64

// `invited` has the positions of the reserves who are asked to come.
pub fn Forecast.of(team: Team, invited: [Int]) -> Forecast {
  claim result.is_exact(team, invited)

  // There's always an answer, given the time and the memory.
  claim never panics except ["deep recursion"]
  claim terminates

  Forecast.in_steps(team, invited, _ => {})
}

// The chance of opening is exact, and so is the chance of each shortage.
pub spec fn Forecast.is_exact(self, team: Team, invited: [Int]) -> Bool {
  @covered.value() == covered_cases(team, invited)
    and @total.value() == all_cases(team.people)
    and @short.size == team.roles.size
    and every role, weight in @short { weight.value() == short_cases(team, invited, role) }
}

// Tells `before_step` of the work that it's about to do, and stops if that fails.
pub fn Forecast.in_steps<E>(team: Team, invited: [Int], before_step: fn(Work) fails E) -> Forecast {
  claim if succeeds { result.is_exact(team, invited) }
  claim never panics except ["deep recursion"]
  claim terminates

  var weights = before_anyone(team), total = Integer.from_int(1)
  for at, person in team.people {
    invariant total.value() == all_cases(team.people[..at])
      and total_weight(weights) == total.value()
    invariant every outcome: Outcome {
      outcome_weight(team.people, invited, outcome, at, weights) == cases_of(team, invited, outcome)
    }

    invariant none_is_negative(weights) and have_every_role(team, weights)

    before_step(work_to_weigh(team, invited, at, weights))
    weights = weigh_person(team, invited, at, weights)
    total = total.mul_int(person.attendance.whole)
  }

  spec end = team.people.size
  var covered = Integer.from_int(0), uncovered = Integer.from_int(0)
  for turnout, weight in weights {
    invariant covered.value() + uncovered.value() + weight_of(_rest.entry_list()) == total.value()
    invariant covered.value()
        + outcome_weight_of(team.people, invited, :opens, end, _rest.entry_list())
      == covered_cases(team, invited)
    invariant covered.value() >= 0 and uncovered.value() >= 0
    invariant uncovered.value() + weight_closed(_rest.entry_list())
      == weight_closed(weights.entry_list())

    proof final_prospects(team.people, invited, :opens, turnout)
    if turnout.shortfall.is_covered() {
      covered = covered.add(weight)
    } else {
      uncovered = uncovered.add(weight)
    }
  }

  short = List.filled_by(team.roles.size, role => weight_short_of(weights, role))
  prove every role, weight in short { weight.value() == short_cases(team, invited, role) } by {
    final_shortage(team.people, invited, weights.entry_list(), role)
  }

  proof closures_are_shortages(weights.entry_list(), team.roles.size)
  prove every role in 0..team.roles.size {
    short[role].value() == weight_lacking(weights.entry_list(), role)
  }

  Forecast { total, covered, uncovered, short }
}

// The weight of the covered turnouts alone. It's usually much less work than a forecast, which has
// to follow a turnout that can't open to the end, to see what it's short of.
//
// It tells `before_step` of the work that it's about to do, and stops if that fails.
pub fn covered_weight<E>(team: Team, invited: [Int], before_step: fn(Work) fails E) -> Integer {
  claim if succeeds { result.value() == covered_cases(team, invited) }
  claim never panics except ["deep recursion"]
  claim terminates

  var weights = before_anyone(team), still_to_come = count_expected(team.people, invited)
  for at in 0..team.people.size {
    invariant have_every_role(team, weights)
    invariant still_to_come == expected_from(team.people, invited, at)
    invariant outcome_weight(team.people, invited, :opens, at, weights)
      == covered_cases(team, invited)

    before_step(work_to_weigh(team, invited, at, weights))
    weights = weigh_person(team, invited, at, weights)
    if is_expected(team.people, invited, at) { still_to_come -= 1 }
    drop_hopeless(team, invited, at + 1, still_to_come, edit weights)
  }

  proof final_cover(team.people, invited, weights.entry_list())
  weight_covered(weights)
}

// The turnouts that might still open, once the people before position `at` have been weighed.
pub type Draft {
  pub readonly at: Size = 0,
  pub readonly work: Work = 0.0,
  still_to_come: Int,
  weights: Weights,
  unfollowed: Integer,  // the weight of those that there wasn't room for
}

pub spec fn Draft.is_for(self, team: Team, invited: [Int]) -> Bool {
  @at <= team.people.size
    and have_every_role(team, @weights)
    and @still_to_come == expected_from(team.people, invited, @at)
}

pub fn Draft.new(team: Team, invited: [Int]) -> Draft {
  claim result.is_for(team, invited)

  still_to_come = count_expected(team.people, invited)
  Draft { still_to_come, weights: before_anyone(team), unfollowed: Integer.from_int(0) }
}

// How many turnouts it's following.
pub fn Draft.width(self) -> Size { @weights.size }

// Weighs the next person.
pub fn Draft.advance(edit self, team: Team, invited: [Int]) {
  proved require @is_for(team, invited) and @at < team.people.size
  claim @is_for(team, invited) and @at == old @at + 1
  claim never panics except ["deep recursion"]
  claim terminates

  @work += work_to_weigh(team, invited, @at, @weights)
  @weights = weigh_person(team, invited, @at, @weights)
  @unfollowed = @unfollowed.mul_int(team.people[@at].attendance.whole)
  if is_expected(team.people, invited, @at) { @still_to_come -= 1 }
  @at += 1
  drop_hopeless(team, invited, @at, @still_to_come, edit @weights)
}

// The weight of the covered turnouts is from `low` to `high`.
pub data Bounds {
  low: Integer,
  high: Integer,
  work: Work,  // a forecast would take at least this much
}

// Follows only the likeliest turnouts, and counts the others as covered in `high` but not in `low`.
// A few hundred often have nearly all of the weight, where an exact answer would take millions.
pub fn Draft.bounds(self, team: Team, invited: [Int], max_width: Size) -> Bounds {
  proved require @is_for(team, invited)
  claim never panics except ["deep recursion"]
  claim terminates

  var rough = @narrowed(max_width)
  while rough.at < team.people.size {
    decreases team.people.size - rough.at

    if rough.width() > max_width { rough = rough.narrowed(max_width) }
    rough.advance(team, invited)
  }

  low = weight_covered(rough.weights)
  Bounds { low, high: low.add(rough.unfollowed), work: rough.work }
}

// Keeps this many of the heaviest turnouts.
fn Draft.narrowed(self, count: Size) -> Draft {
  claim result.at == @at and result.still_to_come == @still_to_come
  claim every turnout, _ in result.weights { @weights.has(turnout) }

  var heaviest_first = @weights.values()
  heaviest_first.sort_with((a, b) => a.compare(b) > 0)
  cut = heaviest_first.get(count) else return self

  // If people have equal chances, most turnouts may tie at the cut.
  var ties_to_keep = heaviest_first[..count].count(weight => weight == cut)
  var weights = Weights(), unfollowed = copy @unfollowed
  for turnout, weight in @weights {
    if weight.compare(cut) > 0 {
      weights[turnout] = weight
    } else if weight == cut and ties_to_keep > 0 {
      weights[turnout] = weight
      ties_to_keep -= 1
    } else {
      unfollowed = unfollowed.add(weight)
    }
  }

  Draft { at: @at, work: @work, still_to_come: @still_to_come, weights, unfollowed }
}

// A turnout costs more for each helper, and several times more if a newcomer has to be matched.
fn work_to_weigh(team: Team, invited: [Int], at: Int, weights: Weights) -> Work {
  is_invited = invited.has(at)
  var work = 0.0
  for turnout, _ in weights {
    may_come = ways_to_come(team.people[at], is_invited, turnout.absent_rides) > 0
    work += (5.0 + F64(turnout.shortfall.helpers.size)) * if may_come { 5.0 } else { 1.0 }
  }

  work
}

fn before_anyone(team: Team) -> Weights {
  var weights = Weights()
  nobody = Turnout { shortfall: Shortfall.new(team.needs()), absent_rides: [] }
  weights[nobody] = Integer.from_int(1)
  weights
}

// Drops the turnouts that would have more places than people even if everyone from `from` on came.
fn drop_hopeless(team: Team, invited: [Int], from: Int, still_to_come: Int, edit weights: Weights) {
  proved require 0 <= from <= team.people.size and have_every_role(team, weights)
  proved require still_to_come == expected_from(team.people, invited, from)
  claim have_every_role(team, weights)

  // Nothing that's dropped could have opened.
  claim outcome_weight(team.people, invited, :opens, from, weights)
    == outcome_weight(team.people, invited, :opens, from, old weights)

  // Nothing that's kept has too few people left to open.
  claim every turnout, _ in weights { is_hopeful(team.people, invited, from, turnout) }

  proof only_the_hopeful_open(team.people, invited, from, weights.entry_list())
  weights.retain((turnout, _) => turnout.shortfall.has_enough_with(still_to_come))
}

fn count_expected(people: [Person], invited: [Int]) -> Int {
  claim result == expected_from(people, invited, 0)

  var count = 0
  for at in reverse 0..people.size {
    if is_expected(people, invited, at) { count += 1 }
  }

  count
}

fn is_expected(people: [Person], invited: [Int], at: Int) -> Bool {
  not people[at].is_reserve or invited.has(at)
}

fn weight_covered(weights: Weights) -> Integer {
  claim result.value() == weight_open(weights.entry_list())
  claim never panics

  var sum = Integer.from_int(0)
  for turnout, weight in weights {
    if turnout.shortfall.is_covered() { sum = sum.add(weight) }
  }

  sum
}

// Splits each turnout by whether the person at this position comes.
fn weigh_person(team: Team, invited: [Int], at: Int, weights: Weights) -> Weights {
  require 0 <= at < team.people.size
  proved require have_every_role(team, weights)
  claim have_every_role(team, result)
  claim total_weight(result) == total_weight(weights) * team.people[at].attendance.whole
  claim every outcome: Outcome {
    outcome_weight(team.people, invited, outcome, at + 1, result)
      == outcome_weight(team.people, invited, outcome, at, weights)
  }

  claim if none_is_negative(weights) { none_is_negative(result) }

  var next = Weights()
  for turnout, weight in weights {
    invariant total_weight(next)
      == (total_weight(weights) - weight_of(_rest.entry_list())) * team.people[at].attendance.whole
    invariant every outcome: Outcome {
      outcome_weight(team.people, invited, outcome, at + 1, next)
          + outcome_weight_of(team.people, invited, outcome, at, _rest.entry_list())
        == outcome_weight(team.people, invited, outcome, at, weights)
    }

    invariant have_every_role(team, next)
      and if none_is_negative(weights) { none_is_negative(next) }

    split(team, invited, at, turnout, weight, edit next)
  }

  next
}

// Shares out one turnout's weight between the turnouts that it can lead to.
fn split(
  team: Team,
  invited: [Int],
  at: Int,
  turnout: Turnout,
  weight: Integer,
  edit next: Weights,
) {
  proved require turnout.shortfall.needs.size == team.roles.size and have_every_role(team, next)
  claim have_every_role(team, next)
  claim total_weight(next)
    == total_weight(old next) + weight.value() * team.people[at].attendance.whole
  claim every outcome: Outcome {
    outcome_weight(team.people, invited, outcome, at + 1, next)
      == outcome_weight(team.people, invited, outcome, at + 1, old next)
        + weight.value() * prospects(team.people, invited, outcome, at, turnout)
  } by {
    prospects_split(team.people, invited, outcome, at, turnout)
  }

  claim if none_is_negative(old next) and weight.value() >= 0 { none_is_negative(next) }

  person = team.people[at]
  comes = ways_to_come(person, invited.has(at), turnout.absent_rides)
  stays_away = person.attendance.whole - comes
  if comes > 0 {
    present = Turnout {
      shortfall: turnout.shortfall.joined_by(person.skills),
      absent_rides: still_missed(team.people, at + 1, turnout.absent_rides),
    }

    prove every outcome: Outcome {
      prospects(team.people, invited, outcome, at + 1, present)
        == prospects_if_present(team.people, invited, outcome, at, turnout)
    } by {
      present_is_kept(team.people, invited, outcome, at, turnout, present)
    }

    add_weight(edit next, present, weight.mul_int(comes))
  }

  if stays_away > 0 {
    absent = Turnout {
      ..turnout,
      absent_rides: still_missed(team.people, at + 1, turnout.absent_rides + [at]),
    }

    prove every outcome: Outcome {
      prospects(team.people, invited, outcome, at + 1, absent)
        == prospects_if_absent(team.people, invited, outcome, at, turnout)
    } by {
      absent_is_kept(team.people, invited, outcome, at, turnout, absent)
    }

    add_weight(edit next, absent, weight.mul_int(stays_away))
  }
}

// Keeps those of the absent who were to bring someone from position `from` on.
fn still_missed(people: [Person], from: Int, absent: [Int]) -> List<Int> {
  claim strand_the_same(people, from, result, absent)

  absent.filter(ride => any later in from..people.size { people[later].ride == ride })
}

// In how many of their equally likely cases the person comes.
fn ways_to_come(person: Person, is_invited: Bool, absent_rides: [Int]) -> Int {
  claim result == cases_present(person, is_invited, absent_rides)

  if person.is_reserve and not is_invited { return 0 }
  if person.ride is some(ride) and absent_rides.has(ride) { return 0 }
  person.attendance.part
}

fn add_weight(edit weights: Weights, turnout: Turnout, weight: Integer) {
  claim total_weight(weights) == total_weight(old weights) + weight.value()
  claim every people: List<Person> {
    every invited: List<Int> {
      every at: Int {
        every outcome: Outcome {
          outcome_weight(people, invited, outcome, at, weights)
            == outcome_weight(people, invited, outcome, at, old weights)
              + weight.value() * prospects(people, invited, outcome, at, turnout)
        }
      }
    }
  }

  claim if none_is_negative(old weights) and weight.value() >= 0 { none_is_negative(weights) }

  spec before = weights.entry_list()
  edit sum = weights.get_or_insert(turnout, Integer.from_int(0))
  sum = sum.add(weight)
  spec total = sum
  prove identical(weights.entry_list(), map_with_entry(before, turnout, total))
  proof adds_to_every_count(before, turnout, total, weight.value())
}

fn weight_short_of(weights: Weights, role: Int) -> Integer {
  proved require every turnout, _ in weights { 0 <= role < turnout.shortfall.needs.size }
  claim result.value() == weight_lacking(weights.entry_list(), role)
  claim never panics

  var sum = Integer.from_int(0)
  for turnout, weight in weights {
    if turnout.shortfall.is_short_of(role) { sum = sum.add(weight) }
  }

  sum
}
