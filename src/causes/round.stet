// What settles which of two managers is ahead. A night goes down through the amounts, and at each
// it matters only how many bids each of them wins, and not which.
import ../league { Bid, Dollars, rotate }
import ../night { Night }
import /src/shadow_rules { OrderUsed }

// Two managers' wins while one league's night was at one amount. A higher bid that waited for one
// of them isn't counted, since it's awarded straight afterwards and moves nobody.
pub type Round {
  bids: [Bid],
  wins: List<Size>,                  // In the order of the awards.
  pub readonly opening: List<Text>,  // The two in order, when the night began.
  order: List<Text>,                 // The same, when it came to this amount.
  order_used: OrderUsed,
}

pub fn Round.of(night: Night, pair: [Text], amount: Dollars, order_used: OrderUsed) -> Round {
  opening = pair.sorted_by(manager => night.opening.place(manager))
  var order = copy opening, wins = List<Size>()
  for index in night.awards() {
    bid = night.bids[index]
    if bid.amount < amount { break }
    if not pair.has(bid.manager) { continue }

    if bid.amount == amount {
      wins.push(index)
    } else if wins.is_empty() {
      rotate(edit order, bid.manager)
    }
  }

  Round { bids: night.bids, wins, opening, order, order_used }
}

fn Round.wins_of(self, manager: Str) -> List<Size> {
  @wins.filter(index => @bids[index].manager == manager)
}

pub fn Round.both_won(self) -> Bool { @order.all(manager => not @wins_of(manager).is_empty()) }

// The round's last win, if the manager's extra wins here are why the other league's round ends with
// the two the other way round. It isn't if a fallback stands in for one of them there.
pub fn Round.deciding_win(self, other: Round) -> Size? {
  last = try @wins.last()
  manager = @bids[last].manager
  (here, there) = (@wins_of(manager), other.wins_of(manager))
  if not there.all(index => here.has(index)) { return none }

  is_needed = not @ends_behind(manager, there.size)
  is_enough = other.ends_behind(manager, here.size)
  if is_needed or is_enough { last } else { none }
}

// Both managers won in both rounds, in opposite orders. Returns this round's last win, and the
// other round's. If that one lost here, its manager's last win here stands in for it.
pub fn Round.swapped_wins(self, other: Round) -> (Size, Size) {
  [.., last] = @wins else panic("both managers won")
  [.., last_there] = other.wins else panic("both managers won")
  if @wins.has(last_there) { return (last, last_there) }
  (last, @wins_of(@bids[last_there].manager).last() else panic("both managers won"))
}

// Whether the manager would end the round behind, with this many wins in it.
fn Round.ends_behind(self, manager: Str, count: Int) -> Bool {
  rival_count = @wins.size - @wins_of(manager).size
  if count > 0 and rival_count > 0 and @order_used is :when_night_began {
    return @opening[1] == manager
  }

  // They take turns, until one of them has nothing more to win.
  if count == rival_count { @order[1] == manager } else { count > rival_count }
}
