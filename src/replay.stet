// Runs a season's bids through both processings. Each keeps its own league from week to week.
import ./commissioner { OldLeague, Position, Results }
import ./league { Bid, League, Team }
import ./night { Night }
import ./processing
import ./roster_check { RosterRule }
import ./season { Season }
import ./single_pass
import ./stage { Stage }

// `legacy` is the old Python module, and `shadow` is the new processing or a turned league.
pub table Side | label: Str {
  legacy       | "old"
  shadow       | "new"
}

pub fn Side.other(self) -> Side {
  match self {
    :legacy => :shadow
    :shadow => :legacy
  }
}

pub data Week { legacy: Night, shadow: Night }

pub fn Week.night(self, side: Side) -> read Night {
  claim identical(result, if side == :legacy { @legacy } else { @shadow })

  match side {
    :legacy => @legacy
    :shadow => @shadow
  }
}

pub spec fn Week.wins(self, side: Side, index: Int) -> Bool {
  @night(side).winners.values().has(index)
}

// The bid won under one processing, and lost under the other.
pub spec fn Week.ends_differently(self, index: Int) -> Bool {
  @wins(:legacy, index) != @wins(:shadow, index)
}

// In this week, counted from 0, the old module broke a rule that both processings have to keep.
pub data RuleBroken { week: Size }

// Each night has its week's bids and the season's fee. The first opens with the season's teams, and
// each other with the league that the night before it left.
pub spec fn are_consecutive(season: Season, nights: [Night]) -> Bool {
  nights.size <= season.weeks.size and every number, night in nights {
    night.bids == season.weeks[number]
      and night.opening.fee == season.fee
      and if number == 0 {
        night.opening.consists_of(season.teams)
      } else {
        identical(night.opening, nights[number - 1].league)
      }
  }
}

pub spec fn is_carried_over(season: Season, weeks: [Week], side: Side) -> Bool {
  are_consecutive(season, weeks.map(week => week.night(side)))
}

// A whole season's nights, as the old module runs them.
pub spec fn is_legacy_season(season: Season, nights: [Night]) -> Bool {
  nights.size == season.weeks.size
    and are_consecutive(season, nights)
    and every night in nights { night.is_highest_first() }
}

pub spec fn is_replay(season: Season, weeks: [Week]) -> Bool {
  weeks.size == season.weeks.size
    and is_carried_over(season, weeks, :legacy)
    and is_carried_over(season, weeks, :shadow)
}

// Neither processing leaves a roster that the rule refuses, and the new one picks its winners
// fairly.
pub spec fn Week.keeps_rules(self, rule: RosterRule, positions: Map<Text, Position>) -> Bool {
  rule.passes_awards(@legacy, positions)
    and rule.passes_awards(@shadow, positions)
    and processing.is_fair(@shadow, rule, positions)
}

pub fn replay(season: Season) -> List<Week> {
  claim if succeeds { is_replay(season, result) }
  claim if succeeds {
    every rule: RosterRule {
      if rule.is_pythons() {
        every week in result { week.keeps_rules(rule, season.players) }
      }
    }
  }

  nights = legacy_nights(season)
  var weeks = List<Week>()
  for week, legacy in nights {
    invariant weeks.size == week
      and is_carried_over(season, weeks, :legacy)
      and is_carried_over(season, weeks, :shadow)

    opening = weeks.last()?.shadow.league else season.opening()
    shadow = processing.process(opening, legacy.bids, season.players)
    weeks.push(Week { legacy, shadow })
  }

  weeks
}

// Runs the season through the old module, and checks each of its nights.
pub fn legacy_nights(season: Season) -> List<Night> {
  claim if succeeds { is_legacy_season(season, result) }

  claim if succeeds {
    every rule: RosterRule {
      if rule.is_pythons() {
        every night in result { rule.passes_awards(night, season.players) }
      }
    }
  }

  var old_league = OldLeague.open(season.players, season.teams, season.fee)
  var nights = List<Night>()
  for week, bids in season.weeks {
    invariant nights.size == week and are_consecutive(season, nights)

    opening = nights.last()?.league else season.opening()
    results = old_league.process(bids)
    night = audit(opening, bids, season.players, results, old_league.teams())
      else fail RuleBroken { week }
    nights.push(night)
  }

  nights
}

// Nothing is proved about Python, so this repeats its night in a Night, where the rules are proved.
// Returns none unless each bid got the right answer at its turn, and the awards lead to the teams
// that Python holds.
pub fn audit(
  take opening: League,
  bids: [Bid],
  positions: Map<Text, Position>,
  results: Results,
  teams: [Team],
) -> Night? {
  claim if result is some(night) {
    identical(night.opening, old opening)
      and night.bids == bids
      and night.winners.values() == results.awards
      and night.is_highest_first()
  }

  claim if result is some(night) {
    every rule: RosterRule {
      if rule.is_pythons() { rule.passes_awards(night, positions) }
    }
  }

  if results.refusals.size != bids.size { return none }

  night = single_pass.in_old_order(opening, bids, positions)
  for index, refusal in results.refusals {
    if night.refusals.get(index) != refusal { return none }
  }

  if night.awards() != results.awards { return none }

  reported = League.of(teams, night.league.fee) catch _ { return none }
  if reported == night.league { night } else { none }
}

// Over a whole season, managers pay for their winning bids and nothing else.
pub proof fn money_goes_only_on_winning_bids(
  season: Season,
  weeks: [Week],
  side: Side,
  team: Team,
) {
  require is_carried_over(season, weeks, side), season.teams.has(team)

  claim if weeks.last() is some(latest) {
    latest.night(side).league.budgets.get(team.manager) is some(left)
      and left == team.budget - weeks.sum(week => week.night(side).stage().spent(team.manager))
  }

  if weeks.size > 1 {
    money_goes_only_on_winning_bids(season, weeks[..weeks.size - 1], side, team)
  }
}

// Each night, a budget falls by its manager's winning bids, and by the season's fee once for each.
pub proof fn each_win_pays_the_fee_once(
  season: Season,
  weeks: [Week],
  side: Side,
  number: Size,
  manager: Text,
) {
  require is_carried_over(season, weeks, side), number < weeks.size

  spec night = weeks[number].night(side)
  spec wins = night.awards_to(manager)
  claim wins.all_distinct(index => index)
  claim if night.opening.budgets.get(manager) is some(budget) {
    night.league.budgets.get(manager) is some(left)
      and left == budget - wins.sum(index => night.bids[index].amount) - wins.size * season.fee
  }

  prove night.awards().all_distinct(index => index)
  spent_is_bids_and_fees(night, night.awards(), manager)
}

proof fn spent_is_bids_and_fees(night: Night, awards: [Size], manager: Text) {
  require every index in awards { index < night.bids.size }

  spec wins = awards.filter(index => night.bids[index].manager == manager)
  claim Stage { ..night.stage(), awards }.spent(manager)
    == wins.sum(index => night.bids[index].amount) + wins.size * night.opening.fee

  if not awards.is_empty() {
    spent_is_bids_and_fees(night, awards[..awards.size - 1], manager)
  }
}

// Managers keep the players that they started the season with, unless a winning bid drops them.
pub proof fn players_go_only_by_winning_bids(
  season: Season,
  weeks: [Week],
  side: Side,
  team: Team,
  player: Text,
) {
  require is_carried_over(season, weeks, side), season.teams.has(team), team.roster.has(player)

  claim if weeks.last() is some(latest) {
    latest.night(side).league.owners.get(player) == team.manager
      or any week in weeks { week.night(side).stage().has_dropped(team.manager, player) }
  }

  if weeks.size > 1 {
    players_go_only_by_winning_bids(season, weeks[..weeks.size - 1], side, team, player)
  }
}
