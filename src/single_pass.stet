// A night as the old module runs it: each bid gets one turn, and a refusal is final.
import ./commissioner { Position }
import ./league { Bid, Dollars, League }
import ./night { Night, agree_above, amounts_descend }
import ./roster_check { RosterRule, roster_fault }

// Sorts a night's bids into the order in which the old module takes them.
pub fn legacy_turn(night: Night, index: Size) -> (Int, Int, Int) {
  bid = night.bids[index]
  (-bid.amount, night.opening.place(bid.manager), index)
}

fn legacy_queue(night: Night) -> List<Size> {
  claim every index in result { index < night.bids.size }
  claim amounts_descend(night.bids, result)

  List
    .filled_by(night.bids.size, index => Size(index))
    .sorted_by(index => legacy_turn(night, index))
}

// Every tie goes by the priority order when the night began.
pub fn in_old_order(take opening: League, bids: [Bid], positions: Map<Text, Position>) -> Night {
  claim identical(result.opening, old opening) and result.bids == bids
  claim result.is_highest_first()
  claim every rule: RosterRule {
    if rule.is_pythons() { rule.passes_awards(result, positions) }
  }

  var night = Night(opening, bids)
  take_turns(edit night, legacy_queue(night), positions)
  night
}

// Takes up the old module's night at the tie of this amount. That tie goes by the order as it
// stands at each turn, and the lower ones by the order when the night began.
pub fn with_tie_turned(legacy: Night, amount: Dollars, positions: Map<Text, Position>) -> Night {
  claim identical(result.opening, legacy.opening) and result.bids == legacy.bids
  claim if legacy.is_highest_first() { agree_above(amount, legacy, result) }
  claim every rule: RosterRule {
    if rule.is_pythons() and rule.passes_awards(legacy, positions) {
      rule.passes_awards(result, positions)
    }
  }

  var night = legacy.rewound_to(amount)
  bids = legacy.bids
  queue = legacy_queue(night)
  take_live_turns(edit night, queue.filter(index => bids[index].amount == amount), positions)
  take_turns(edit night, queue.filter(index => bids[index].amount < amount), positions)
  night
}

// The earlier awards stand, and each new one is to a bid in the queue.
spec fn awards_only(queue: [Size], before: Night, after: Night) -> Bool {
  before.winners.size <= after.winners.size and every step, index in after.winners.values() {
    if step < before.winners.size {
      index == before.winners.values()[step]
    } else {
      queue.has(index)
    }
  }
}

fn take_turns(edit night: Night, queue: [Size], positions: Map<Text, Position>) {
  claim awards_only(queue, old night, night)
  claim if (old night).winners.is_empty() and amounts_descend(night.bids, queue) {
    night.is_highest_first()
  }

  for turn, index in queue {
    invariant awards_only(queue[..turn], old night, night)
    invariant if (old night).winners.is_empty() and amounts_descend(night.bids, queue) {
      night.is_highest_first()
    }

    take_turn(edit night, index, positions)
  }
}

// A manager whose bid is refused stays ahead, and so has the next turn too.
fn take_live_turns(edit night: Night, take tied: List<Size>, positions: Map<Text, Position>) {
  claim awards_only(old tied, old night, night)

  while furthest_ahead(night, tied) is some(next) {
    invariant every index in tied { (old tied).has(index) }

    take_turn(edit night, tied.remove(next), positions)
  }
}

// The position in `tied` of the best ranked bid of the manager who is now furthest ahead.
fn furthest_ahead(night: Night, tied: [Size]) -> Int? {
  claim (result is none) == tied.is_empty()
  claim if result is some(next) {
    0 <= next < tied.size and every other in tied {
      night.league.priority.find(night.bids[tied[next]].manager) is some(ahead)
        and night.league.priority.find(night.bids[other].manager) is some(behind)
        and (ahead < behind or (ahead == behind and tied[next] <= other))
    }
  }

  tied.find_min_by(index => (night.league.place(night.bids[index].manager), index))
}

// Each award is checked as it's made, since a later one could mend the roster.
fn take_turn(edit night: Night, index: Size, positions: Map<Text, Position>) {
  if night.obstacle(index) is some(obstacle) {
    night.refuse(index, obstacle)
  } else if roster_fault(night, index, positions) is some(fault) {
    night.refuse(index, :roster(fault))
  } else {
    night.award(index)
  }
}
