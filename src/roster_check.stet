// Asks the old module's roster checks about a bid.
part proofs/roster_check

import ./commissioner { Commissioner, Position, RosterFault }
import ./night { Night }
import ./stage { Stage }

// How many players a roster has at each position.
pub spec data Lineup { qb: Int, rb: Int, wr: Int, te: Int, k: Int }

// A rule for rosters. The claims hold for whichever one Python follows, so they don't repeat its
// limits.
pub spec data RosterRule { legal: [Lineup] }

// Each answer so far has passed a roster just if the rule does.
pub spec fn RosterRule.is_pythons(self) -> Bool {
  every Commissioner.check_roster(asked) returned fault {
    (fault is none) == @legal.has(lineup_of(asked))
  }
}

spec fn lineup_of(positions: [Position]) -> Lineup {
  Lineup {
    qb: positions.count(position => position == :qb),
    rb: positions.count(position => position == :rb),
    wr: positions.count(position => position == :wr),
    te: positions.count(position => position == :te),
    k: positions.count(position => position == :k),
  }
}

// Whether the rule passes the players that this manager owns at this stage.
pub spec fn RosterRule.passes(
  self,
  stage: Stage,
  manager: Text,
  positions: Map<Text, Position>,
) -> Bool {
  opaque
  @legal.has(lineup_at(stage, manager, positions))
}

spec fn lineup_at(stage: Stage, manager: Text, positions: Map<Text, Position>) -> Lineup {
  Lineup {
    qb: owned_at(:qb, stage, manager, positions),
    rb: owned_at(:rb, stage, manager, positions),
    wr: owned_at(:wr, stage, manager, positions),
    te: owned_at(:te, stage, manager, positions),
    k: owned_at(:k, stage, manager, positions),
  }
}

spec fn owned_at(
  position: Position,
  stage: Stage,
  manager: Text,
  positions: Map<Text, Position>,
) -> Int {
  positions.keys()
    .count(player => positions.get(player) == position and stage.owner(player) == manager)
}

// Whether the rule passes the roster that this bid would leave.
pub spec fn RosterRule.allows(
  self,
  stage: Stage,
  index: Int,
  positions: Map<Text, Position>,
) -> Bool {
  stage.bids.get(index) is some(bid) and @passes(stage.after(index), bid.manager, positions)
}

// Each award left its winner with a roster that the rule passes.
pub spec fn RosterRule.passes_awards(self, night: Night, positions: Map<Text, Position>) -> Bool {
  every step, winner in night.winners.values() {
    @allows(night.stage_before(step), winner, positions)
  }
}

// What the checks find wrong with the roster that this bid would leave.
pub fn roster_fault(night: Night, index: Size, positions: Map<Text, Position>) -> RosterFault? {
  claim every rule: RosterRule {
    if rule.is_pythons() and night.stage().can_award(index) {
      (result is none) == rule.allows(night.stage(), index, positions)
    }
  }

  bid = night.bids[index]
  roster = night.league.roster(bid.manager).filter(player => bid.drop != player) + [bid.player]
  asked = roster.map(player => positions[player])
  spec after = night.stage().after(index)
  prove if night.stage().can_award(index) { roster.all_distinct(player => player) } by {
    prove not night.league.owners.has(bid.player)
    prove night.league.roster(bid.manager).all_distinct(player => player)
    spec kept = night.league.roster(bid.manager).filter(player => bid.drop != player)
    prove kept.all_distinct(player => player)
  }

  prove if night.stage().can_award(index) {
    lineup_of(asked) == lineup_at(after, bid.manager, positions)
  } by {
    lineups_agree(roster, asked, after, bid.manager, positions)
  }

  Commissioner.check_roster(asked)
}

pub proof fn same_players_pass_alike(
  rule: RosterRule,
  one: Stage,
  other: Stage,
  manager: Text,
  positions: Map<Text, Position>,
) {
  require every player: Text {
    (one.owner(player) == manager) == (other.owner(player) == manager)
  }

  claim rule.passes(one, manager, positions) == rule.passes(other, manager, positions)
}
