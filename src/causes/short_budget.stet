// Why a manager could pay for a bid in only one league. README.md gives the rule.
import /src/differences { BidId, Difference, Origin }
import /src/week { Side }
import ./trail { Trail }

// Returns the latest win that took money under `short`, from the origin that had cost the manager
// most there. The other side could pay, so that origin had cost more than nothing.
pub fn cause_of_short_budget(trail: Trail, id: BidId, short: Side) -> Size {
  var costs = Map<Origin, Int>(), wins = List<Size>()
  for position, difference in trail.found[..trail.count_before(id)] {
    bid = trail.bid(difference.id)
    if bid.manager != trail.bid(id).manager or trail.price(bid) == 0 { continue }
    if not trail.was_awarded_before(difference.id, difference.won_under, id) { continue }

    is_spent = difference.won_under == short
    costs.get_or_insert(difference.origin, 0) += if is_spent {
      trail.price(bid)
    } else {
      -trail.price(bid)
    }

    if is_spent { wins.push(position) }
  }

  wins.max_by(
    position => (costs[trail.found[position].origin], time_of_win(trail, trail.found[position]))
  ) else panic("budgets differ only by what changed bids have cost")
}

// A second look can make a win later than the ones that are listed after it.
fn time_of_win(trail: Trail, difference: Difference) -> (Int, Int) {
  id = difference.id
  awards = trail.weeks[id.week].night(difference.won_under).awards()
  (id.week, awards.find(id.index) else panic("a difference won under one side"))
}
