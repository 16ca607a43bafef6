// Finds out whether a target can be reached at all, while the search for a group goes on.
//
// A forecast with every reserve invited settles that, but can take far more time and memory than
// finding a small group. So it's only made once bounds show that it's needed, and they're tightened
// only as the search goes on. The search never does more work than that forecast is known to need,
// and the bounds take up to about twice as much, so a target is called out of reach in about four
// forecasts' time at most.
import big { Integer }
import ./bounds { Bounds }
import ./chance { Chance }
import ./definition { covered_cases }
import ./draft { Draft }
import ./forecast { Forecast }
import ./hunch { Hunch }
import ./team { Team }
import ./work { Work }

// A hunch gets this share of the work that it took to reach some bounds. That work about doubles
// from one try to the next, so all the hunches together cost about a quarter of a forecast.
const hunch_share = 0.125

// The search can stop, and the lookout has the forecast that shows why.
pub data OutOfReach {}

pub type Outlook = unknown | within_reach | out_of_reach(Forecast)

pub type Lookout {
  pub readonly team: Team,
  pub readonly target: Chance,
  pub readonly outlook: Outlook = :unknown,
  total: Integer,
  draft: Draft,  // with every reserve invited
  hunch: Hunch,
  last_width: Size = 0,       // how many turnouts the last bounds followed
  forecast_work: Work = 0.0,  // the least that the forecast could take
  draft_work: Work = 0.0,
  search_work: Work = 0.0,
}
  claim @draft.is_for(@team, @team.reserves())
  claim if @outlook is :out_of_reach(forecast) {
    forecast.is_exact(@team, @team.reserves())
      and not @target.is_at_most(forecast.covered.value(), forecast.total.value())
  }
  claim every method { @team == old @team and @target == old @target }

// `total` is the weight of all the team's turnouts.
pub fn Lookout.new(team: Team, total: Integer, target: Chance) -> Lookout {
  Lookout { team, target, total, draft: Draft.new(team, team.reserves()), hunch: Hunch.new() }
}

// Weighs the covered turnouts for the search, which may use an easier team than the real one.
pub fn Lookout.weigh(edit self, team: Team, invited: [Int]) -> Integer {
  claim if succeeds { result.value() == covered_cases(team, invited) }
  claim if fails { @outlook is :out_of_reach(_) }

  var draft = Draft.new(team, invited)
  for _ in 0..team.people.size {
    @allow(draft.work_to_advance(team, invited))
    draft.advance(team, invited)
  }

  draft.covered(team, invited)
}

// Looks far enough ahead to allow the search this much more work, or fails if there's no point.
pub fn Lookout.allow(edit self, work: Work) {
  claim fails == (@outlook is :out_of_reach(_))
  claim never panics except ["deep recursion"]
  claim terminates

  @search_work += work
  while @outlook is :unknown and @search_work > @forecast_work and @draft.at < @team.people.size {
    decreases if @outlook is :unknown { 1 + @team.people.size - @draft.at } else { 0 }

    @advance_draft()
    width = @width_for_bounds() else continue
    guess = @guess_reach(width) else continue
    @settle(guess)
  }

  if @outlook is :out_of_reach(_) { fail OutOfReach {} }
}

fn Lookout.advance_draft(edit self) {
  proved require @draft.at < @team.people.size

  everyone = @team.reserves()
  @draft_work += @draft.work_to_advance(@team, everyone)
  @forecast_work = max(@forecast_work, @draft_work)
  @draft.advance(@team, everyone)
}

// How many turnouts bounds should follow now, or none if it's too soon to try them again.
fn Lookout.width_for_bounds(self) -> Size? {
  // A finished draft gives exact bounds, for next to no work.
  if @draft.at == @team.people.size { return @draft.width() }

  // Each turnout can split in two, so bounds that follow half never hold more than the draft does.
  width = @draft.width() / 2

  // If each try is twice as wide as the last, all the earlier ones cost about as much as this one.
  if width > 0 and width >= 2 * @last_width { width } else { none }
}

// What the bounds and the hunch show. It only decides what's worked out next, so a mistake in them
// can't change an answer.
type Guess = reachable | too_high

// Tries bounds of this width, and then the hunch. Returns none if neither shows anything.
fn Lookout.guess_reach(edit self, width: Size) -> Guess? {
  bounds = Bounds.of(@draft, @team, @team.reserves(), width)
  work = @draft_work + bounds.work
  @forecast_work = max(@forecast_work, work)
  @last_width = width

  if not @target.is_reached(bounds.high, @total) { return :too_high }
  if @target.is_reached(bounds.low, @total) { return :reachable }
  if @hunch.follow(@team, @target, work * hunch_share) { :reachable } else { none }
}

// Stops looking. Only an exact forecast can show that the target is out of reach.
fn Lookout.settle(edit self, guess: Guess) {
  @draft = Draft.new(@team, @team.reserves())  // This frees its memory.
  @outlook = match guess {
    :reachable => :within_reach
    :too_high => exact_outlook(@team, @target)
  }
}

fn exact_outlook(team: Team, target: Chance) -> Outlook {
  forecast = Forecast.of(team, team.reserves())
  if target.is_reached(forecast.covered, forecast.total) { return :within_reach }
  :out_of_reach(forecast)
}
