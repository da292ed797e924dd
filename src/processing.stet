// The new claim processing. It awards one bid at a time, and then looks at all the others again,
// with the rosters, budgets and priority order that the award has left.
import ./commissioner { Position, RosterFault }
import ./league { Bid, League }
import ./night { Night }
import ./roster_check { roster_fault }

// Each manager's bids are in order of preference.
pub fn process(take opening: League, bids: [Bid], positions: Map<Text, Position>) -> Night {
  claim identical(result.opening, old opening) and result.bids == bids

  // The night ends only when a look at every bid has found none that can be met.
  claim last award_next returned none

  var night = Night(opening, bids)
  var faults = List.filled_by(bids.size, index => roster_fault(night, index, positions))
  while award_next(edit night, faults) is some(winner) {
    // The award changed only one roster, so the other managers' answers still hold.
    for index, bid in bids {
      if bid.manager == bids[winner].manager {
        faults[index] = roster_fault(night, index, positions)
      }
    }
  }

  night
}

// Awards the best bid that can be met, and refuses those that would have gone before it. Returns
// none, with every remaining bid refused, when the night is over. `faults` has the roster check's
// answer for each bid.
fn award_next(edit night: Night, faults: [RosterFault?]) -> Size? {
  require faults.size == night.bids.size

  claim match result {
    some(winner) => is_best(old night, faults, winner)
      and night.winners.values() == (old night).winners.values() + [winner]
    none => identical(night.league, (old night).league)
      and every index in 0..faults.size { not can_be_met(night, faults, index) }
  }

  best = best_bid(night, faults)
  refuse_bids_before(edit night, faults, best)
  if best is some(winner) { night.award(winner) }
  best
}

spec fn can_be_met(night: Night, faults: [RosterFault?], index: Int) -> Bool {
  night.stage().can_award(index) and index < faults.size and faults[index] is none
}

spec fn is_best(night: Night, faults: [RosterFault?], winner: Int) -> Bool {
  can_be_met(night, faults, winner) and every other in 0..night.bids.size {
    if can_be_met(night, faults, other) { yields_to(night, other, winner) }
  }
}

// The other bid is lower. Or it's equal, and its manager is further back in the order as it stands
// now. Or it's the same manager's equal bid, and isn't ranked higher.
spec fn yields_to(night: Night, other: Int, winner: Int) -> Bool {
  losing = night.bids.get(other) else return false
  winning = night.bids.get(winner) else return false
  if losing.amount != winning.amount { return losing.amount < winning.amount }
  if losing.manager == winning.manager { return other >= winner }
  night.league.priority.find(losing.manager) is some(behind)
    and night.league.priority.find(winning.manager) is some(ahead)
    and ahead < behind
}

fn best_bid(night: Night, faults: [RosterFault?]) -> Size? {
  var best: Size? = none
  for index in 0..night.bids.size {
    if faults[index] is not none or night.obstacle(index) is not none { continue }
    if best is some(leader) and goes_before(night, leader, index) { continue }
    best = index
  }

  best
}

fn goes_before(night: Night, one: Size, other: Size) -> Bool {
  first = night.bids[one]
  second = night.bids[other]
  if first.amount != second.amount { return first.amount > second.amount }
  if first.manager == second.manager { return one < other }
  night.league.place(first.manager) < night.league.place(second.manager)
}

// Records why each bid whose turn has come can't be met. A bid keeps its first reason, since a
// later one may only be a result of its having been passed over.
fn refuse_bids_before(edit night: Night, faults: [RosterFault?], best: Size?) {
  for index in 0..night.bids.size {
    if night.has_won(index) or night.refusals.has(index) { continue }
    if best is some(winner) and not goes_before(night, index, winner) { continue }
    refusal =
      night.obstacle(index) else :roster(faults[index] else panic("it would be the best bid"))
    night.refuse(index, refusal)
  }
}
