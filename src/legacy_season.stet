// Runs a season through the old Python module, and audits each of its nights.
import ./commissioner { OldLeague, Position, Results }
import ./league { Bid, League, Team }
import ./night { Night }
import ./roster_check { RosterRule }
import ./season { Season }
import ./single_pass
import ./week { are_consecutive }

// In this week, counted from 0, the old module broke a rule that both processings have to keep.
pub data RuleBroken { week: Size }

// A whole season's nights, as the old module runs them.
pub spec fn is_legacy_season(season: Season, nights: [Night]) -> Bool {
  nights.size == season.weeks.size
    and are_consecutive(season, nights)
    and every night in nights { night.is_highest_first() }
}

pub fn legacy_nights(season: Season) -> List<Night> {
  claim if succeeds { is_legacy_season(season, result) }

  claim if succeeds {
    every rule: RosterRule {
      if rule.is_pythons() {
        every night in result { rule.passes_awards(night, season.players) }
      }
    }
  }

  var old_league = OldLeague.open(season.players, season.teams, season.fee)
  var nights = List<Night>()
  for week, bids in season.weeks {
    invariant nights.size == week and are_consecutive(season, nights)

    opening = nights.last()?.league else season.opening()
    nights.push(audited_night(edit old_league, opening, bids, season.players, week))
  }

  nights
}

// Has the old module run one night. `opening` is the league that it should be starting from.
pub fn audited_night(
  edit old_league: OldLeague,
  take opening: League,
  bids: [Bid],
  positions: Map<Text, Position>,
  week: Size,
) -> Night {
  claim if succeeds {
    identical(result.opening, old opening) and result.bids == bids and result.is_highest_first()
  }

  claim if succeeds {
    every rule: RosterRule {
      if rule.is_pythons() { rule.passes_awards(result, positions) }
    }
  }

  results = old_league.process(bids)
  audit(opening, bids, positions, results, old_league.teams()) else fail RuleBroken { week }
}

// Nothing is proved about Python, so this repeats its night in a Night, where the rules are proved.
// Returns none unless each bid got the right answer at its turn, and the awards lead to the teams
// that Python holds.
fn audit(
  take opening: League,
  bids: [Bid],
  positions: Map<Text, Position>,
  results: Results,
  teams: [Team],
) -> Night? {
  claim if result is some(night) {
    identical(night.opening, old opening)
      and night.bids == bids
      and night.winners.values() == results.awards
      and night.is_highest_first()
  }

  claim if result is some(night) {
    every rule: RosterRule {
      if rule.is_pythons() { rule.passes_awards(night, positions) }
    }
  }

  if results.refusals.size != bids.size { return none }

  night = single_pass.in_old_order(opening, bids, positions)
  for index, refusal in results.refusals {
    if night.refusals.get(index) != refusal { return none }
  }

  if night.awards() != results.awards { return none }

  reported = League.of(teams, night.league.fee) catch _ { return none }
  if reported == night.league { night } else { none }
}
