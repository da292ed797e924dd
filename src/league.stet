// Who owns whom, what each manager has left to spend, the priority order and the fee.
import json { Json }

pub type Dollars = Int where it >= 0

// A team as a file or the old module reports it. `League.of` checks it, so that a budget below zero
// from Python is a broken rule. As Dollars, it would be a panic.
pub data Team { manager: Text, budget: Int, roster: List<Text> }

// What managers call a claim, since that word is taken in Stet: an offer for a player, and perhaps
// someone to drop if it wins.
pub data Bid { manager: Text, player: Text, amount: Dollars, drop: Text? = none }

Team is Json
Bid is Json { amount as "bid" }

pub type Conflict = manager_twice(Text) | player_twice(Text) | overdrawn(Text)

pub type League {
  pub readonly owners: Map<Text, Text>,  // Each owned player's manager.
  pub readonly budgets: Map<Text, Int>,
  pub readonly priority: List<Text>,  // The first manager wins a tie.
  pub readonly fee: Dollars,          // What each winning bid costs on top of its amount.
}
  claim every _, budget in @budgets { budget >= 0 }

// The league has these teams, in this priority order, and nothing else.
pub spec fn League.consists_of(self, teams: [Team]) -> Bool {
  @priority == teams.map(team => team.manager)
    and (every team in teams { @budgets.get(team.manager) == team.budget })
    and (every team in teams {
      every player in team.roster { @owners.get(player) == team.manager }
    })
    and every player, owner in @owners {
      any team in teams { team.manager == owner and team.roster.has(player) }
    }
}

// The teams are in priority order.
pub fn League.of(teams: [Team], fee: Dollars = 0) -> League {
  claim if succeeds { result.consists_of(teams) and result.fee == fee }

  var owners = Map<Text, Text>(), budgets = Map<Text, Int>()
  for team in teams {
    if budgets.has(team.manager) { fail Conflict.manager_twice(team.manager) }
    if team.budget < 0 { fail Conflict.overdrawn(team.manager) }
    budgets[team.manager] = team.budget
    for player in team.roster {
      if owners.has(player) { fail Conflict.player_twice(player) }
      owners[player] = team.manager
    }
  }

  League { owners, budgets, priority: teams.map(team => team.manager), fee }
}

pub fn League.roster(self, manager: Str) -> List<Text> {
  claim every player: Text { result.has(player) == (@owners.get(player) == manager) }

  @owners.keys().filter(player => @owners.get(player) == manager)
}

pub proof fn no_player_is_on_two_rosters(league: League, one: Text, other: Text, player: Text) {
  require one != other

  claim not (league.roster(one).has(player) and league.roster(other).has(player))
}

pub fn League.budget(self, manager: Str) -> Int {
  @budgets.get(manager) else panic("a season's managers are checked as it's read")
}

// Counts from 0, which is the front of the priority order.
pub fn League.place(self, manager: Str) -> Int {
  @priority.find(manager) else panic("a season's managers are checked as it's read")
}

pub fn League.can_pay(self, bid: Bid) -> Bool {
  @budgets.get(bid.manager) is some(budget) and bid.amount <= budget - @fee
}

pub fn League.can_drop(self, bid: Bid) -> Bool {
  if bid.drop is some(dropped) { @owners.get(dropped) == bid.manager } else { true }
}

// Carries out a winning bid. This is the only way that a league changes.
pub fn League.award(edit self, bid: Bid) {
  proved require not @owners.has(bid.player) and @can_drop(bid) and @can_pay(bid)

  // The winner gets the player and gives up the one named, and nobody else moves.
  claim @owners.get(bid.player) == bid.manager
  claim if bid.drop is some(dropped) { not @owners.has(dropped) }
  claim every player: Text {
    player == bid.player or bid.drop == player or @owners.get(player) == (old @owners).get(player)
  }

  // The winner pays the bid and the fee, and nobody else pays.
  claim @budgets.has(bid.manager)
  claim @budgets[bid.manager] == (old @budgets)[bid.manager] - bid.amount - @fee
  claim every other: Text {
    other == bid.manager or @budgets.get(other) == (old @budgets).get(other)
  }

  // The winner goes to the back, and the others keep their order.
  claim @priority == (old @priority).filter(other => other != bid.manager) + [bid.manager]

  if bid.drop is some(dropped) { @owners.swap_remove(dropped) }
  @owners[bid.player] = bid.manager
  @budgets[bid.manager] -= bid.amount + @fee
  rotate(edit @priority, bid.manager)
}

pub fn rotate(edit priority: List<Text>, winner: Str) {
  priority.retain(other => other != winner)
  priority.push(winner)
}

// Counts the players who have different owners in the two leagues, or an owner in only one.
pub fn players_elsewhere(one: League, other: League) -> Int {
  one.owners.count((player, owner) => other.owners.get(player) != owner)
    + other.owners.count((player, _) => not one.owners.has(player))
}

// Counts the managers whose budgets differ between the two leagues.
pub fn budgets_off(one: League, other: League) -> Int {
  one.budgets.count((manager, budget) => other.budget(manager) != budget)
}
