// The turned league, which runs a season as the old module would, except within one tie.
import ./night { Night }
import ./replay { Week, are_consecutive, is_carried_over, is_replay }
import ./season { Season }
import ./single_pass
import ./tie { TieId }

// Pairs each of the old module's nights with the turned league's.
pub fn replay_turned(season: Season, legacy_nights: [Night], tie: TieId) -> List<Week> {
  proved require legacy_nights.size == season.weeks.size and are_consecutive(season, legacy_nights)

  claim is_replay(season, result)

  var weeks = List<Week>()
  for week, legacy in legacy_nights {
    invariant weeks.size == week
      and is_carried_over(season, weeks, :legacy)
      and is_carried_over(season, weeks, :shadow)

    shadow = if week < tie.week {
      legacy
    } else if week == tie.week {
      single_pass.with_tie_turned(legacy, tie.amount, season.players)
    } else {
      single_pass.in_old_order(weeks[week - 1].shadow.league, legacy.bids, season.players)
    }

    weeks.push(Week { legacy, shadow })
  }

  weeks
}

// Whether turning the tie changes its night's winners, or the league that the night leaves, which
// includes the priority order. Most ties don't, and then the later weeks can't differ either.
pub fn leaves_a_trace(season: Season, legacy_nights: [Night], tie: TieId) -> Bool {
  legacy = legacy_nights[tie.week]
  shadow = single_pass.with_tie_turned(legacy, tie.amount, season.players)
  shadow.winners != legacy.winners or shadow.league != legacy.league
}
