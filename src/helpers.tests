// A small league that the tests share. A player's name begins with his position.
import ./commissioner { Position }
import ./league { Bid, Dollars, Team }

// The roster has one free spot, room for one more running back, and no kicker to spare.
pub fn team(manager: Str, budget: Dollars = 100) -> Team {
  slots = ["QB 1", "RB 1", "RB 2", "RB 3", "WR 1", "WR 2", "WR 3", "TE 1", "K 1"]
  Team { manager, budget, roster: slots.map(slot => "{slot} of {manager}") }
}

pub fn teams(budget: Dollars = 100) -> List<Team> {
  [team("Ada", budget), team("Ben", budget), team("Cy", budget)]
}

pub const free_agents: List<Text> = ["RB Ames", "RB Bell", "WR Cole", "WR Dunn", "K Eng", "QB Fox"]

pub fn positions() -> Map<Text, Position> {
  Map.of(teams().flat_map(each_team => each_team.roster) + free_agents, name => {
    (name, Position.all.first_where(p => name.starts_with(p.label)) else panic("no position"))
  })
}

pub fn bid(manager: Str, amount: Dollars, player: Str, drop: Text? = none) -> Bid {
  Bid { manager, player, amount, drop }
}

// Ada wins Cole, and then ties with Ben for Ames. He goes to Ada in the old league, and to Ben in
// the new. As a season's first week, that makes differences 0 and 1.
pub fn tie_for_ames() -> List<Bid> {
  [bid("Ada", 9, "WR Cole", "WR 1 of Ada"), bid("Ada", 5, "RB Ames"), bid("Ben", 5, "RB Ames")]
}

// Undoes a report's wrapping and alignment.
pub fn one_line(text: Str) -> Text { text.words().list().join(" ") }
