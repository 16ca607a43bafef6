import ./draft { covered_weight }
import ./model
import ./samples { positions_of, team_of_members }

test "bounds hold the exact weight, and meet if there's room for every turnout" (
  wanted: [model.Need; 4],
  drawn: List<model.Member>,
  is_asked: [Bool; 12],
) {
  team = team_of_members(wanted.map(need => Int(need)), drawn.first_items(12))
  invited = positions_of(is_asked)
  exact = covered_weight(team, invited)
  var draft = Draft.new(team, invited)
  loop {
    widest = Bounds.of(draft, team, invited, 1 << 12)
    expect widest.low == exact and widest.high == exact
    for max_width in [1, 2, 5, 20] {
      bounds = Bounds.of(draft, team, invited, max_width)
      expect bounds.low.compare(exact) <= 0 and exact.compare(bounds.high) <= 0
      expect bounds.work <= widest.work
      expect draft.narrowed(max_width).0.width() == min(draft.width(), max_width)
    }

    if draft.at == team.people.size { return }
    draft.advance(team, invited)
  }
}
