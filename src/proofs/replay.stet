// What a whole season does to budgets and rosters, in either league.
part of replay

// Over a whole season, managers pay for their winning bids and nothing else.
pub proof fn money_goes_only_on_winning_bids(
  season: Season,
  weeks: [Week],
  side: Side,
  team: Team,
) {
  require is_carried_over(season, weeks, side), season.teams.has(team)

  claim if weeks.last() is some(latest) {
    latest.night(side).league.budgets.get(team.manager) is some(left)
      and left == team.budget - weeks.sum(week => week.night(side).stage().spent(team.manager))
  }

  if weeks.size > 1 {
    money_goes_only_on_winning_bids(season, weeks[..weeks.size - 1], side, team)
  }
}

// Each night, a budget falls by its manager's winning bids, and by the season's fee once for each.
pub proof fn each_win_pays_the_fee_once(
  season: Season,
  weeks: [Week],
  side: Side,
  number: Size,
  manager: Text,
) {
  require is_carried_over(season, weeks, side), number < weeks.size

  spec night = weeks[number].night(side)
  spec wins = night.awards_to(manager)
  claim wins.all_distinct(index => index)
  claim if night.opening.budgets.get(manager) is some(budget) {
    night.league.budgets.get(manager) is some(left)
      and left == budget - wins.sum(index => night.bids[index].amount) - wins.size * season.fee
  }

  prove night.awards().all_distinct(index => index)
  spent_is_bids_and_fees(night, night.awards(), manager)
}

proof fn spent_is_bids_and_fees(night: Night, awards: [Size], manager: Text) {
  require every index in awards { index < night.bids.size }

  spec wins = awards.filter(index => night.bids[index].manager == manager)
  claim Stage { ..night.stage(), awards }.spent(manager)
    == wins.sum(index => night.bids[index].amount) + wins.size * night.opening.fee

  if not awards.is_empty() {
    spent_is_bids_and_fees(night, awards[..awards.size - 1], manager)
  }
}

// Managers keep the players that they started the season with, unless a winning bid drops them.
pub proof fn players_go_only_by_winning_bids(
  season: Season,
  weeks: [Week],
  side: Side,
  team: Team,
  player: Text,
) {
  require is_carried_over(season, weeks, side), season.teams.has(team), team.roster.has(player)

  claim if weeks.last() is some(latest) {
    latest.night(side).league.owners.get(player) == team.manager
      or any week in weeks { week.night(side).stage().has_dropped(team.manager, player) }
  }

  if weeks.size > 1 {
    players_go_only_by_winning_bids(season, weeks[..weeks.size - 1], side, team, player)
  }
}
