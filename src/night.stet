// The record of one waiver night. It makes sure that each award is allowed, and leaves the choice
// of winners to its caller, so it serves for both processings.
import ./commissioner { Refusal }
import ./league { Bid, Dollars, League, rotate }
import ./stage { Stage }

pub type Night {
  pub readonly bids: List<Bid>,
  pub readonly opening: League,  // As it stood when the night began.
  pub readonly league: League,   // As it stands now.

  // The index of the bid that won each player, in the order of the awards.
  pub readonly winners: Map<Text, Size>,

  // Why each bid was refused when its turn first came. It stays here if the bid wins later.
  pub readonly refusals: Map<Size, Refusal>,

  // For each refused bid that has become possible, the award that cleared its way.
  pub readonly cleared_by: Map<Size, Size>,
}
  // Each award went to a bid for that player, who was unowned when the night began.
  claim every player, index in @winners {
    index < @bids.size and @bids[index].player == player and not @opening.owners.has(player)
  }

  // Each award could be made at its time.
  claim every step, index in @winners.values() {
    Stage { opening: @opening, bids: @bids, awards: @winners.values()[..step] }.can_award(index)
  }

  // Nobody has a player without having started with him or won him.
  claim every player, owner in @league.owners {
    @opening.owners.get(player) == owner
      or (@winners.get(player) is some(index) and @bids[index].manager == owner)
  }

  // Managers still have each player that they started with or won, unless a winning bid of their
  // own dropped him.
  claim every player, owner in @opening.owners {
    @league.owners.get(player) == owner
      or stage_of(@opening, @bids, @winners).has_dropped(owner, player)
  }
  claim every player, index in @winners {
    @league.owners.get(player) == @bids[index].manager
      or stage_of(@opening, @bids, @winners).has_dropped(@bids[index].manager, player)
  }

  // Managers have paid for their winning bids, each with its fee, and for nothing else.
  claim @league.fee == @opening.fee
  claim every manager, budget in @opening.budgets {
    @league.budgets.get(manager) is some(left)
      and left == budget - stage_of(@opening, @bids, @winners).spent(manager)
  }

  // The rosters and the priority order are just what the awards have made of the opening ones.
  claim every player: Text {
    @league.owners.get(player) == stage_of(@opening, @bids, @winners).owner(player)
  }
  claim @league.priority == stage_of(@opening, @bids, @winners).priority()
  claim every manager, _ in @league.budgets { @opening.budgets.has(manager) }

spec fn stage_of(opening: League, bids: [Bid], winners: Map<Text, Size>) -> Stage {
  Stage { opening, bids, awards: winners.values() }
}

pub spec fn Night.stage(self) -> Stage { stage_of(@opening, @bids, @winners) }

// The night as it stood after this many awards.
pub spec fn Night.stage_before(self, step: Int) -> Stage {
  Stage {
    opening: @opening,
    bids: @bids,
    awards: @winners.values()[..step.clamp(0, @winners.size)],
  }
}

pub spec fn Night.is_highest_first(self) -> Bool { amounts_descend(@bids, @winners.values()) }

pub spec fn amounts_descend(bids: [Bid], indexes: [Size]) -> Bool {
  every later in 0..indexes.size {
    every earlier in 0..later {
      bids.get(indexes[earlier]) is some(first)
        and bids.get(indexes[later]) is some(second)
        and first.amount >= second.amount
    }
  }
}

// Both nights make the same awards above this amount, at the same steps.
pub spec fn agree_above(amount: Int, one: Night, other: Night) -> Bool {
  repeats_above(amount, one, other) and repeats_above(amount, other, one)
}

spec fn repeats_above(amount: Int, one: Night, other: Night) -> Bool {
  every step, index in one.winners.values() {
    if one.bids[index].amount > amount { other.winners.values().get(step) == index }
  }
}

pub fn Night.new(take opening: League, take bids: List<Bid>) -> Night {
  Night { bids, opening, league: opening, winners: Map(), refusals: Map(), cleared_by: Map() }
}

// The indexes of the winning bids, in the order that they were awarded.
pub fn Night.awards(self) -> List<Size> { @winners.values() }

pub fn Night.awards_to(self, manager: Str) -> List<Size> {
  @awards().filter(index => @bids[index].manager == manager)
}

pub fn Night.has_won(self, index: Size) -> Bool {
  claim result == @winners.values().has(index)

  @winners.get(@bids[index].player) == index
}

pub fn Night.won_on_second_look(self, index: Size) -> Bool {
  @has_won(index) and @refusals.has(index)
}

// The priority order as it stood just before this bid was awarded.
pub fn Night.priority_before(self, winner: Size) -> List<Text> {
  require @has_won(winner)

  claim every step, index in @winners.values() {
    if index == winner { result == @stage_before(step).priority() }
  }

  var order = copy @opening.priority
  for step, index in @awards() {
    invariant order == @stage_before(step).priority()

    if index == winner { break }
    rotate(edit order, @bids[index].manager)
  }

  order
}

// A night that took its bids once, highest first, as it stood when it came to those of this amount.
pub fn Night.rewound_to(self, amount: Dollars) -> Night {
  claim identical(result.stage(), @stage_before(result.winners.size))
  claim if @is_highest_first() { agree_above(amount, self, result) }

  var night = Night(@opening, @bids)
  for step, index in @awards() {
    invariant identical(night.stage(), @stage_before(step))

    if @bids[index].amount <= amount { break }
    night.award(index)
  }

  for index, refusal in @refusals {
    if @bids[index].amount > amount { night.refuse(index, refusal) }
  }

  night
}

// What stops a bid from being awarded now, apart from the commissioner's roster checks. A player
// who was dropped tonight counts as owned, since the other managers had no chance to bid for him.
pub fn Night.obstacle(self, index: Size) -> Refusal? {
  claim (result is none) == @stage().can_award(index)

  bid = @bids[index]
  if @opening.owners.get(bid.player) is some(owner) { return :owned(owner) }
  if @winners.get(bid.player) is some(winner) { return :taken(winner) }
  if not @league.can_drop(bid) { return :drop_missing }
  if not @league.can_pay(bid) { return :over_budget(@league.budget(bid.manager)) }
  none
}

pub fn Night.award(edit self, index: Size) {
  proved require @stage().can_award(index)

  claim @has_won(index) and @winners.values() == (old @winners).values() + [index]
  claim @league.priority
    == (old @league.priority).filter(other => other != @bids[index].manager)
      + [@bids[index].manager]

  @league.award(@bids[index])
  @winners[@bids[index].player] = index
}

pub fn Night.refuse(edit self, index: Size, take refusal: Refusal) {
  require not @refusals.has(index)

  @refusals[index] = refusal
}

// Records whether a refused bid can be met after an award. One award can clear its way and the next
// can block it again.
pub fn Night.reconsider(edit self, index: Size, award: Size, can_be_met: Bool) {
  if not can_be_met {
    @cleared_by.swap_remove(index)
  } else if not @cleared_by.has(index) {
    @cleared_by[index] = award
  }
}
