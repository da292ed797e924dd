// The terms in which the claims describe a whole night. Nothing here runs.
import ./league { Bid, League }

// A point in a night, known only by how the night opened and by the awards so far, in order.
pub spec data Stage { opening: League, bids: [Bid], awards: [Int] }

pub spec fn Stage.after(self, award: Int) -> Stage { Stage { ..self, awards: @awards + [award] } }

pub spec fn Stage.owner(self, player: Text) -> Text? {
  owner_after(@opening.owners.get(player), @bids, @awards, player)
}

spec fn owner_after(first: Text?, bids: [Bid], awards: [Int], player: Text) -> Text? {
  index = awards.last() else return first
  if bids.get(index) is some(bid) {
    if bid.player == player { return bid.manager }
    if bid.drop == player { return none }
  }

  owner_after(first, bids, awards[..awards.size - 1], player)
}

pub spec fn Stage.priority(self) -> [Text] { priority_after(@opening.priority, @bids, @awards) }

// Each winner goes to the back.
spec fn priority_after(first: [Text], bids: [Bid], awards: [Int]) -> [Text] {
  index = awards.last() else return first
  before = priority_after(first, bids, awards[..awards.size - 1])
  bid = bids.get(index) else return before
  before.filter(other => other != bid.manager) + [bid.manager]
}

// The manager's winning bids, and one fee for each.
pub spec fn Stage.spent(self, manager: Text) -> Int {
  @awards.sum(index => if @bids.get(index) is some(bid) and bid.manager == manager {
    bid.amount + @opening.fee
  } else {
    0
  })
}

pub spec fn Stage.has_dropped(self, manager: Text, player: Text) -> Bool {
  any index in @awards {
    @bids.get(index) is some(bid) and bid.manager == manager and bid.drop == player
  }
}

// Nobody has had the player tonight, and the manager has both the player to drop and the money.
pub spec fn Stage.can_award(self, index: Int) -> Bool {
  opaque

  claim if result { 0 <= index < @bids.size }

  bid = @bids.get(index) else return false
  not @opening.owners.has(bid.player)
    and (every earlier in @awards { @bids.get(earlier)?.player != bid.player })
    and (bid.drop is none or (bid.drop is some(dropped) and @owner(dropped) == bid.manager))
    and @opening.budgets.get(bid.manager) is some(budget)
    and bid.amount + @opening.fee <= budget - @spent(bid.manager)
}
