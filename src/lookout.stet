// Finds out whether a target can be reached at all, while the search for a group goes on.
//
// A forecast with every reserve invited settles that, but can take far more time and memory than
// finding a small group. So it's only made once bounds show that it's needed, and they're tightened
// only as the search goes on. The search never does more work than that forecast is known to need,
// and the bounds take up to about twice as much, so a target is called out of reach in about four
// forecasts' time at most.
import big { Integer }
import ./bounds { Bounds }
import ./chance { Chance }
import ./definition { covered_cases }
import ./draft { Draft }
import ./forecast { Forecast }
import ./hunch { Hunch }
import ./team { Team }
import ./work { Work }

// A hunch gets this share of the work that it took to reach some bounds. That work about doubles
// from one try to the next, so all the hunches together cost about a quarter of a forecast.
const hunch_share = 0.125

// The search can stop, and this forecast shows why.
pub data OutOfReach { with_everyone: Forecast }

// It's the exact forecast with every reserve invited, and it doesn't reach the target.
pub spec fn falls_short(with_everyone: Forecast, team: Team, target: Chance?) -> Bool {
  with_everyone.is_exact(team, team.reserves())
    and target is some(wanted)
    and not wanted.is_at_most(with_everyone.covered.value(), with_everyone.total.value())
}

pub type Lookout {
  pub readonly target: Chance?,
  total: Integer,
  draft: Draft,  // with every reserve invited
  hunch: Hunch,
  is_settled: Bool = false,
  last_width: Size = 0,  // how many turnouts the last bounds followed
  draft_work: Work = 0.0,
  forecast_work: Work = 0.0,  // the least that the forecast could take
  search_work: Work = 0.0,
}
  claim every method { @target == old @target }

pub spec fn Lookout.is_for(self, team: Team) -> Bool { @draft.is_for(team, team.reserves()) }

// `total` is the weight of all the team's turnouts. With no target, it never stops the search.
pub fn Lookout.new(team: Team, total: Integer, target: Chance?) -> Lookout {
  claim result.is_for(team) and result.target == target

  Lookout { target, total, draft: Draft.new(team, team.reserves()), hunch: Hunch.new() }
}

// Does what `covered_weight` does for the search, and allows each step of the work. The team that's
// `weighed` may be an easier one than the real `team`.
pub fn Lookout.weigh(edit self, team: Team, weighed: Team, invited: [Int]) -> Integer {
  proved require @is_for(team)
  claim @is_for(team)
  claim if succeeds { result.value() == covered_cases(weighed, invited) }
  claim if fails OutOfReach { with_everyone } { falls_short(with_everyone, team, @target) }

  var draft = Draft.new(weighed, invited)
  for _ in 0..weighed.people.size {
    @allow(team, draft.work_to_advance(weighed, invited))
    draft.advance(weighed, invited)
  }

  draft.covered(weighed, invited)
}

// Looks far enough ahead to allow the search this much more work, or fails if there's no point.
pub fn Lookout.allow(edit self, team: Team, work: Work) {
  proved require @is_for(team)
  claim @is_for(team)
  claim if fails OutOfReach { with_everyone } { falls_short(with_everyone, team, @target) }
  claim never panics except ["deep recursion"]
  claim terminates

  target = @target else return
  @search_work += work
  while not @is_settled and @search_work > @forecast_work and @draft.at < team.people.size {
    decreases team.people.size - @draft.at

    @advance_draft(team)
    width = @width_for_bounds(team) else continue
    guess = @guess_reach(team, target, width) else continue
    @settle(team)
    if guess is :too_high { fail_if_out_of_reach(team, target) }
    return
  }
}

fn Lookout.advance_draft(edit self, team: Team) {
  proved require @is_for(team) and @draft.at < team.people.size

  everyone = team.reserves()
  @draft_work += @draft.work_to_advance(team, everyone)
  @forecast_work = max(@forecast_work, @draft_work)
  @draft.advance(team, everyone)
}

// How many turnouts bounds should follow now, or none if it's too soon to try them again.
fn Lookout.width_for_bounds(self, team: Team) -> Size? {
  // A finished draft gives exact bounds, for next to no work.
  if @draft.at == team.people.size { return @draft.width() }

  // Each turnout can split in two, so bounds that follow half never hold more than the draft does.
  width = @draft.width() / 2

  // If each try is twice as wide as the last, all the earlier ones cost about as much as this one.
  if width > 0 and width >= 2 * @last_width { width } else { none }
}

// What the bounds and the hunch show. It only decides what's worked out next, so a mistake in them
// can't change an answer.
type Guess = reachable | too_high

// Tries bounds of this width, and then the hunch. Returns none if neither shows anything.
fn Lookout.guess_reach(edit self, team: Team, target: Chance, width: Size) -> Guess? {
  proved require @is_for(team)

  bounds = Bounds.of(@draft, team, team.reserves(), width)
  work = @draft_work + bounds.work
  @forecast_work = max(@forecast_work, work)
  @last_width = width

  if not target.is_reached(bounds.high, @total) { return :too_high }
  if target.is_reached(bounds.low, @total) { return :reachable }
  if @hunch.follow(team, target, work * hunch_share) { :reachable } else { none }
}

// Stops looking, and frees the draft's memory for the search or the forecast.
fn Lookout.settle(edit self, team: Team) {
  @is_settled = true
  @draft = Draft.new(team, team.reserves())
}

fn fail_if_out_of_reach(team: Team, target: Chance) {
  with_everyone = Forecast.of(team, team.reserves())
  if not target.is_reached(with_everyone.covered, with_everyone.total) {
    fail OutOfReach { with_everyone }
  }
}
