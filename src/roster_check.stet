// Asks the old module's roster checks about a bid.
import ./commissioner { Commissioner, Position, RosterFault }
import ./league { Bid, League }

// What the checks find wrong with the roster that this bid would leave.
pub fn roster_fault(league: League, bid: Bid, positions: Map<Text, Position>) -> RosterFault? {
  roster = league.roster(bid.manager).filter(player => bid.drop != player) + [bid.player]
  Commissioner.check_roster(roster.map(player => positions[player]))
}
