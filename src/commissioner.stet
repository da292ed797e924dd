// The commissioner's older Python module, legacy/fantasy_league.py. commissioner.py is the glue.
import json { Json }
import ./league { Bid, Dollars, Team }

pub table Position | label: Str {
  qb               | "QB"
  rb               | "RB"
  wr               | "WR"
  te               | "TE"
  k                | "K"
}

Position is Json {
  qb as "QB"
  rb as "RB"
  wr as "WR"
  te as "TE"
  k as "K"
}

pub type RosterFault = full | too_few(Position) | too_many(Position)

pub fn RosterFault.description(self) -> Text {
  match self {
    :full => "too many players"
    :too_few(position) => "too few players at {position.label}"
    :too_many(position) => "too many players at {position.label}"
  }
}

// Why a bid was refused. If several of these apply, both processings give the first.
pub type Refusal =
  | owned(by: Text)  // The player was on this manager's roster when the night began.
  | taken(by: Size)  // The player has gone tonight, to the bid at this index.
  | drop_missing
  | over_budget(left: Int)
  | roster(RosterFault)

pub data Results {
  awards: List<Size>,  // The indexes of the winning bids, in the order that they were awarded.
  refusals: List<Refusal?>,  // One for each bid, which is none if it won.
}

// The old module's own rosters, budgets and priority order, which stay in Python.
pub foreign type OldLeague

pub port Commissioner {
  check_roster(positions: [Position]) readonly -> RosterFault?

  // In both directions, teams are in priority order.
  OldLeague.open(positions: Map<Text, Position>, teams: [Team], fee: Dollars) -> OldLeague
  OldLeague.teams(self) readonly -> List<Team>
  OldLeague.process(edit self, bids: [Bid]) -> Results
}
