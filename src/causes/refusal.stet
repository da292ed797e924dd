// Why an owner, a missing drop or the roster checks stopped a bid in only one league.
import /src/commissioner { Refusal }
import /src/differences { BidId }
import /src/league { Bid }
import /src/week { Side }
import ./trail { Trail }

// Returns the latest difference that helped to get this bid refused on one side only.
pub fn cause_of_refusal(trail: Trail, id: BidId, side: Side) -> Size {
  culprit = trail.found[..trail.count_before(id)].find_last_where(difference => {
    helps_refuse(trail, difference.id, difference.won_under, id, side)
      and trail.was_awarded_before(difference.id, difference.won_under, id)
  })

  // A bid that won under both can be to blame too, if it was still waiting for its second look.
  // Then the cause is whatever held it up.
  week = trail.weeks[id.week]
  delayed = week.legacy.awards().map(index => BidId { week: id.week, index }).last_where(award => {
    trail.bid(award).manager == trail.bid(id).manager
      and week.shadow.won_on_second_look(award.index)
      and trail.turn(award) < trail.turn(id)
      and helps_refuse(trail, award, :legacy, id, side)
      and not trail.was_awarded_before(award, :shadow, id)
  })

  if delayed is some(award)
      and not (culprit is some(later) and later >= trail.count_before(award)) {
    return cause_of_refusal(trail, award, :shadow)
  }

  culprit else panic("the two processings refuse a bid alike until its team or its player differs")
}

// Whether an award that's made under just one processing helps to get a bid refused under `side`.
fn helps_refuse(trail: Trail, award: BidId, made_under: Side, id: BidId, side: Side) -> Bool {
  refusal = trail.refusal(id, side)
  push = push_toward(trail, refusal, trail.bid(id), trail.bid(award))
  if made_under == side { push > 0 } else { push < 0 }
}

// How much awarding `awarded` does to bring about this refusal of `bid`. It's negative if the award
// helps to avoid it.
pub fn push_toward(trail: Trail, refusal: Refusal, bid: Bid, awarded: Bid) -> Int {
  if refusal is not :owned(_) and awarded.manager != bid.manager { return 0 }

  match refusal {
    :owned(_) => net_gain(awarded, player => player == bid.player)
    :drop_missing => -net_gain(awarded, player => bid.drop == player)
    :roster(:full) => net_gain(awarded, _ => true)
    :roster(:too_many(position)) => net_gain(awarded, player => trail.positions[player] == position)
    :roster(:too_few(position)) => -net_gain(awarded, player => trail.positions[player] == position)
    :over_budget(_) => panic("a short budget is traced by what each origin cost")
    :taken(_) => panic("a bid whose player was taken is traced through its rival")
  }
}

// How many more of the players that count a winning bid leaves on the roster.
fn net_gain(bid: Bid, counts: fn(Str) -> Bool) -> Int {
  added = if counts(bid.player) { 1 } else { 0 }
  if bid.drop is some(dropped) and counts(dropped) { added - 1 } else { added }
}
