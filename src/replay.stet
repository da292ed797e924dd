// Runs a season's bids through both processings. Each keeps its own league from week to week.
part proofs/replay

import ./league { Team }
import ./legacy_season { legacy_nights }
import ./night { Night }
import ./processing
import ./roster_check { RosterRule }
import ./season { Season }
import ./stage { Stage }
import ./week { Side, Week, is_carried_over }

pub spec fn is_replay(season: Season, weeks: [Week]) -> Bool {
  weeks.size == season.weeks.size
    and is_carried_over(season, weeks, :legacy)
    and is_carried_over(season, weeks, :shadow)
}

pub fn replay(season: Season) -> List<Week> {
  claim if succeeds { is_replay(season, result) }
  claim if succeeds {
    every rule: RosterRule {
      if rule.is_pythons() {
        every week in result { week.keeps_rules(rule, season.players) }
      }
    }
  }

  nights = legacy_nights(season)
  var weeks = List<Week>()
  for week, legacy in nights {
    invariant weeks.size == week
      and is_carried_over(season, weeks, :legacy)
      and is_carried_over(season, weeks, :shadow)

    opening = weeks.last()?.shadow.league else season.opening()
    shadow = processing.process(opening, legacy.bids, season.players)
    weeks.push(Week { legacy, shadow })
  }

  weeks
}
