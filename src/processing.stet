// The new claim processing. It awards one bid at a time, and then looks at all the others again,
// with the rosters, budgets and priority order that the award has left.
part proofs/processing

import ./commissioner { Position, RosterFault }
import ./league { Bid, League }
import ./night { Night }
import ./roster_check { RosterRule, roster_fault, same_players_pass_alike }
import ./stage { Stage }

// Each manager's bids are in order of preference.
pub fn process(take opening: League, bids: [Bid], positions: Map<Text, Position>) -> Night {
  claim identical(result.opening, old opening) and result.bids == bids
  claim every rule: RosterRule {
    if rule.is_pythons() { is_fair(result, rule, positions) }
  }

  // The night ends only when a look at every bid has found none that can be met.
  claim last award_next returned none

  // It does end, after at most one round for each bid and one more.
  claim award_next.calls.size <= bids.size + 1

  var night = Night(opening, bids)
  var faults = List.filled_by(bids.size, index => roster_fault(night, index, positions))
  loop {
    invariant award_next.calls.size == night.winners.size
    invariant identical(night.opening, old opening) and night.bids == bids
    invariant every rule: RosterRule {
      if rule.is_pythons() {
        are_current(faults, night.stage(), rule, positions)
          and awards_are_best(night, rule, positions)
      }
    }

    proof no_bid_wins_twice(night)
    spec before = night
    winner = award_next(edit night, faults) else return night
    prove identical(night.stage(), before.stage().after(winner))
    prove every rule: RosterRule {
      if rule.is_pythons() { awards_are_best(night, rule, positions) }
    } by {
      best_award_extends(before, night, faults, winner, rule, positions)
    }

    prove every rule: RosterRule {
      if rule.is_pythons() {
        every other, bid in bids {
          if bid.manager != bids[winner].manager {
            is_current(faults[other], night.stage(), other, rule, positions)
          }
        }
      }
    } by {
      other_answers_hold(before, faults, winner, rule, positions)
    }

    // The award changed only one roster, so the other managers' answers still hold.
    ask_again(edit faults, night, bids[winner].manager, positions)
    reconsider_refused(edit night, faults, winner)
  }
}

fn ask_again(
  edit faults: [RosterFault?],
  night: Night,
  manager: Str,
  positions: Map<Text, Position>,
) {
  require faults.size == night.bids.size

  claim every index, bid in night.bids {
    bid.manager == manager or faults[index] == (old faults)[index]
  }

  claim every rule: RosterRule {
    if rule.is_pythons() {
      every index, bid in night.bids {
        if bid.manager == manager {
          is_current(faults[index], night.stage(), index, rule, positions)
        }
      }
    }
  }

  for index, bid in night.bids {
    if bid.manager == manager { faults[index] = roster_fault(night, index, positions) }
  }
}

// Awards the best bid that can be met, and refuses those that would have gone before it. Returns
// none, with every remaining bid refused, when the night is over. `faults` has the roster check's
// answer for each bid.
fn award_next(edit night: Night, faults: [RosterFault?]) -> Size? {
  require faults.size == night.bids.size

  claim match result {
    some(winner) => is_best_by((old night).stage(), faults, winner)
      and night.winners.values() == (old night).winners.values() + [winner]
    none => identical(night.league, (old night).league)
      and identical(night.stage(), (old night).stage())
      and every index in 0..faults.size { not is_open(night.stage(), faults, index) }
  }

  best = best_bid(night, faults)
  refuse_bids_before(edit night, faults, best)
  if best is some(winner) { night.award(winner) }
  best
}

spec fn is_open(stage: Stage, faults: [RosterFault?], index: Int) -> Bool {
  stage.can_award(index) and index < faults.size and faults[index] is none
}

spec fn is_best_by(stage: Stage, faults: [RosterFault?], winner: Int) -> Bool {
  is_open(stage, faults, winner) and every other in 0..stage.bids.size {
    if is_open(stage, faults, other) { yields_to(stage, other, winner) }
  }
}

spec fn is_current(
  fault: RosterFault?,
  stage: Stage,
  index: Int,
  rule: RosterRule,
  positions: Map<Text, Position>,
) -> Bool {
  if stage.can_award(index) { (fault is none) == rule.allows(stage, index, positions) }
}

spec fn are_current(
  faults: [RosterFault?],
  stage: Stage,
  rule: RosterRule,
  positions: Map<Text, Position>,
) -> Bool {
  faults.size == stage.bids.size
    and every index in 0..faults.size { is_current(faults[index], stage, index, rule, positions) }
}

// Each award went to the best bid that could be met just then, and no bid can be met at the end.
pub spec fn is_fair(night: Night, rule: RosterRule, positions: Map<Text, Position>) -> Bool {
  awards_are_best(night, rule, positions)
    and every index in 0..night.bids.size { not can_be_met(night.stage(), index, rule, positions) }
}

spec fn awards_are_best(night: Night, rule: RosterRule, positions: Map<Text, Position>) -> Bool {
  every step, winner in night.winners.values() {
    is_best(night.stage_before(step), winner, rule, positions)
  }
}

spec fn is_best(
  stage: Stage,
  winner: Int,
  rule: RosterRule,
  positions: Map<Text, Position>,
) -> Bool {
  can_be_met(stage, winner, rule, positions) and every other in 0..stage.bids.size {
    if can_be_met(stage, other, rule, positions) { yields_to(stage, other, winner) }
  }
}

spec fn can_be_met(
  stage: Stage,
  index: Int,
  rule: RosterRule,
  positions: Map<Text, Position>,
) -> Bool {
  stage.can_award(index) and rule.allows(stage, index, positions)
}

// The other bid is lower. Or it's equal, and its manager is further back in the order as it stands
// now. Or it's the same manager's equal bid, and isn't ranked higher.
spec fn yields_to(stage: Stage, other: Int, winner: Int) -> Bool {
  losing = stage.bids.get(other) else return false
  winning = stage.bids.get(winner) else return false
  if losing.amount != winning.amount { return losing.amount < winning.amount }
  if losing.manager == winning.manager { return other >= winner }
  stage.priority().find(losing.manager) is some(behind)
    and stage.priority().find(winning.manager) is some(ahead)
    and ahead < behind
}

fn best_bid(night: Night, faults: [RosterFault?]) -> Size? {
  claim match result {
    some(winner) => is_best_by(night.stage(), faults, winner)
    none => every index in 0..night.bids.size { not is_open(night.stage(), faults, index) }
  }

  var best: Size? = none
  for index in 0..night.bids.size {
    invariant if best is some(leader) { leader < index and is_open(night.stage(), faults, leader) }
    invariant every other in 0..index {
      if is_open(night.stage(), faults, other) {
        best is some(leader) and yields_to(night.stage(), other, leader)
      }
    }

    if faults[index] is not none or night.obstacle(index) is not none { continue }
    if best is some(leader) and goes_before(night, leader, index) { continue }
    best = index
  }

  best
}

fn goes_before(night: Night, one: Size, other: Size) -> Bool {
  claim if one != other {
    if result { yields_to(night.stage(), other, one) } else { yields_to(night.stage(), one, other) }
  }

  first = night.bids[one]
  second = night.bids[other]
  if first.amount != second.amount { return first.amount > second.amount }
  if first.manager == second.manager { return one < other }
  night.league.place(first.manager) < night.league.place(second.manager)
}

// Records why each bid whose turn has come can't be met. A bid keeps its first reason, since a
// later one may only be a result of its having been passed over.
fn refuse_bids_before(edit night: Night, faults: [RosterFault?], best: Size?) {
  for index in 0..night.bids.size {
    if night.has_won(index) or night.refusals.has(index) { continue }
    if best is some(winner) and not goes_before(night, index, winner) { continue }
    refusal =
      night.obstacle(index) else :roster(faults[index] else panic("it would be the best bid"))
    night.refuse(index, refusal)
  }
}

// An award can clear the way only for its own manager's bids.
fn reconsider_refused(edit night: Night, faults: [RosterFault?], winner: Size) {
  for index in 0..night.bids.size {
    if night.bids[index].manager != night.bids[winner].manager { continue }
    if night.has_won(index) or not night.refusals.has(index) { continue }
    night.reconsider(index, winner, faults[index] is none and night.obstacle(index) is none)
  }
}
