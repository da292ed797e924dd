// Runs a season's bids through both processings. Each keeps its own league from week to week.
import ./commissioner { OldLeague, Position, Results }
import ./league { Bid, League, Team }
import ./night { Night }
import ./processing
import ./roster_check { roster_fault }
import ./season { Season }

// `legacy` is the old Python module, and `shadow` is the new processing.
pub table Side | label: Str {
  legacy       | "old"
  shadow       | "new"
}

pub fn Side.other(self) -> Side {
  match self {
    :legacy => :shadow
    :shadow => :legacy
  }
}

pub data Week { legacy: Night, shadow: Night }

pub fn Week.night(self, side: Side) -> read Night {
  match side {
    :legacy => @legacy
    :shadow => @shadow
  }
}

// The priority order that one processing went by as it awarded this bid.
pub fn Week.tie_order(self, side: Side, winner: Size) -> List<Text> {
  match side {
    :legacy => @legacy.opening.priority
    :shadow => @shadow.priority_before(winner)
  }
}

// In this week, counted from 0, the old module broke a rule that both processings have to keep.
pub data RuleBroken { week: Size }

pub fn replay(season: Season) -> List<Week> {
  var old_league = OldLeague.open(season.players, season.teams)
  var legacy_league = season.opening(), shadow_league = season.opening()
  var weeks = List<Week>()
  for week, bids in season.weeks {
    results = old_league.process(bids)
    legacy = audit(legacy_league, bids, season.players, results, old_league.teams())
      else fail RuleBroken { week }
    shadow = processing.process(shadow_league, bids, season.players)
    legacy_league = legacy.league
    shadow_league = shadow.league
    weeks.push(Week { legacy, shadow })
  }

  weeks
}

// Nothing is proved about Python, so this repeats its awards in a Night, where the rules are
// proved. Returns none unless each one is allowed and passes the roster checks, and together they
// lead to the teams that Python holds.
fn audit(
  take opening: League,
  bids: [Bid],
  positions: Map<Text, Position>,
  results: Results,
  teams: [Team],
) -> Night? {
  if results.refusals.size != bids.size { return none }

  var night = Night(opening, bids)
  for index in results.awards {
    if index >= bids.size or night.obstacle(index) is not none { return none }
    if roster_fault(night, index, positions) is not none { return none }
    night.award(index)
  }

  for index, refusal in results.refusals {
    if night.has_won(index) != (refusal is none) { return none }
    if refusal is some(reason) { night.refuse(index, reason) }
  }

  reported = League.of(teams) catch _ { return none }
  if reported == night.league { night } else { none }
}
