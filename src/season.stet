// A season's players, opening teams, weekly bids and fee, and its JSON file.
import json { Json }
import ./commissioner { Commissioner, Position }
import ./league { Bid, Dollars, League, Team }

// Every name in a Season has been checked, so other modules can look them up freely.
pub type Season {
  pub readonly players: Map<Text, Position>,
  pub readonly teams: List<Team>,       // In priority order.
  pub readonly weeks: List<List<Bid>>,  // Each manager's bids are in order of preference.
  pub readonly fee: Dollars = 0,        // For each winning bid.
}

Season is Json { omits_defaults = true }

pub data Invalid { message: Text }

pub fn Season.new(
  take players: Map<Text, Position>,
  take teams: List<Team>,
  take weeks: List<List<Bid>>,
  fee: Dollars = 0,
) -> Season {
  season = Season { players, teams, weeks, fee }
  season.check()
  season
}

pub fn Season.read(source: [u8]) -> Season {
  season = json.decode_strict<Season>(source) catch e { fail Invalid { message: "{e}" } }
  season.check()
  season
}

pub fn Season.to_json(self) -> Text { json.pretty(json.encode(self)) }

pub fn Season.opening(self) -> League {
  claim result.consists_of(@teams) and result.fee == @fee

  League.of(@teams, @fee) catch _ { panic("a season's teams are checked as it's made") }
}

// A bid that can't be met is still valid. Under one processing or the other, that's to be expected.
fn Season.check(self) {
  for name, _ in @players { check_name(name) }
  for team in @teams { @check_team(team) }
  opening = League.of(@teams) catch conflict {
    fail Invalid {
      message: match conflict {
        :manager_twice(name) => "{name} has two teams"
        :player_twice(name) => "{name} is in two roster spots"
        :overdrawn(name) => "{name}'s budget is below zero"
      },
    }
  }

  for week, bids in @weeks {
    for bid in bids {
      context = "week {week + 1}"
      if not opening.budgets.has(bid.manager) {
        fail Invalid { message: "{context}: there's no manager named {json.quote(bid.manager)}" }
      }

      @check_player(context, bid.player)
      if bid.drop is some(dropped) { @check_player(context, dropped) }
    }
  }
}

fn Season.check_team(self, team: Team) {
  check_name(team.manager)
  for player in team.roster { @check_player("{team.manager}'s roster", player) }
  if Commissioner.check_roster(team.roster.map(player => @players[player])) is some(fault) {
    fail Invalid { message: "{team.manager}'s roster has {fault.description()}" }
  }
}

fn Season.check_player(self, context: Str, name: Str) {
  if not @players.has(name) {
    fail Invalid { message: "{context}: there's no player named {json.quote(name)}" }
  }
}

// Names are printed as they are, so one with a line break could forge part of a report.
fn check_name(name: Str) {
  if name.is_blank() or name.chars.any(c => c < ' ' or c.is_unsafe_to_print()) {
    fail Invalid { message: "the name {json.quote(name)} is blank or has a control character" }
  }
}
