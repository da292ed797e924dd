// What the rules for a cause have to go on: the replayed weeks, and the differences found so far.
import /src/commissioner { Position, Refusal }
import /src/differences { BidId, Difference }
import /src/league { Bid, Dollars }
import /src/shadow_rules { ShadowRules }
import /src/single_pass { legacy_turn }
import /src/week { Side, Week }

pub data Trail {
  positions: read Map<Text, Position>,
  fee: Dollars,
  rules: ShadowRules,
  weeks: [Week],
  found: List<Difference>,  // In the order of their turns.
}

pub fn Trail.bid(self, id: BidId) -> read Bid { @weeks[id.week].legacy.bids[id.index] }

pub fn Trail.price(self, bid: Bid) -> Int { bid.amount + @fee }

// Why this side refused the bid when its turn first came.
pub fn Trail.refusal(self, id: BidId, side: Side) -> read Refusal {
  @weeks[id.week].night(side).refusals[id.index]
}

// Sorts a season's bids into the order in which the old module takes them.
pub fn Trail.turn(self, id: BidId) -> (Int, (Int, Int, Int)) {
  (id.week, legacy_turn(@weeks[id.week].legacy, id.index))
}

// How many differences had their turns before this bid.
pub fn Trail.count_before(self, id: BidId) -> Size {
  @found.partition_point(difference => @turn(difference.id) < @turn(id))
}

pub fn Trail.position_of(self, id: BidId) -> Size? {
  position = @count_before(id)
  if @found.get(position)?.id == id { position } else { none }
}

// Whether an award that's earlier in the old order had taken effect when this bid's turn came.
// Another manager's has none until next week, and a second look can put off the manager's own.
pub fn Trail.was_awarded_before(self, award: BidId, side: Side, id: BidId) -> Bool {
  if award.week < id.week { return true }

  own_awards = @weeks[id.week].night(side).awards_to(@bid(id).manager)
  position = own_awards.find(award.index) else return false
  own_awards[..position].all(index => @turn(BidId { week: id.week, index }) < @turn(id))
}
