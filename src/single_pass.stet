// A night as the old module runs it: each bid gets one turn, and a refusal is final.
import ./commissioner { Position }
import ./league { Bid, League }
import ./night { Night }
import ./roster_check { RosterRule, roster_fault }

// Sorts a night's bids into the order in which the old module takes them.
pub fn legacy_turn(night: Night, index: Size) -> (Int, Int, Int) {
  bid = night.bids[index]
  (-bid.amount, night.opening.place(bid.manager), index)
}

fn legacy_queue(night: Night) -> List<Size> {
  List
    .filled_by(night.bids.size, index => Size(index))
    .sorted_by(index => legacy_turn(night, index))
}

// Every tie goes by the priority order when the night began.
pub fn in_old_order(take opening: League, bids: [Bid], positions: Map<Text, Position>) -> Night {
  claim identical(result.opening, old opening) and result.bids == bids
  claim every rule: RosterRule {
    if rule.is_pythons() { rule.passes_awards(result, positions) }
  }

  var night = Night(opening, bids)
  for index in legacy_queue(night) {
    // Each award is checked as it's made, since a later one could mend the roster.
    invariant every rule: RosterRule {
      if rule.is_pythons() { rule.passes_awards(night, positions) }
    }

    take_turn(edit night, index, positions)
  }

  night
}

fn take_turn(edit night: Night, index: Size, positions: Map<Text, Position>) {
  if night.obstacle(index) is some(obstacle) {
    night.refuse(index, obstacle)
  } else if roster_fault(night, index, positions) is some(fault) {
    night.refuse(index, :roster(fault))
  } else {
    night.award(index)
  }
}
