// The turned league, which runs a season as the old module would, except within one tie.
import ./legacy_season { is_legacy_season }
import ./night { Night, agree_above }
import ./replay { is_replay }
import ./roster_check { RosterRule }
import ./season { Season }
import ./single_pass
import ./tie { TieId }
import ./week { Week, is_carried_over }

// Until the tie comes up, every award is the old module's.
pub spec fn agree_until(tie: TieId, weeks: [Week]) -> Bool {
  every number, week in weeks {
    if number < tie.week {
      identical(week.shadow, week.legacy)
    } else {
      number > tie.week or agree_above(tie.amount, week.legacy, week.shadow)
    }
  }
}

// Pairs each of the old module's nights with the turned league's.
pub fn replay_turned(season: Season, legacy_nights: [Night], tie: TieId) -> List<Week> {
  proved require is_legacy_season(season, legacy_nights)

  claim is_replay(season, result) and agree_until(tie, result)
  claim every number, week in result { identical(week.legacy, legacy_nights[number]) }
  claim every rule: RosterRule {
    if rule.is_pythons()
        and every night in legacy_nights { rule.passes_awards(night, season.players) } {
      every week in result { rule.passes_awards(week.shadow, season.players) }
    }
  }

  var weeks = List<Week>()
  for week, legacy in legacy_nights {
    invariant weeks.size == week
      and is_carried_over(season, weeks, :legacy)
      and is_carried_over(season, weeks, :shadow)
    invariant agree_until(tie, weeks)
    invariant every number, done in weeks { identical(done.legacy, legacy_nights[number]) }

    shadow = if week < tie.week {
      legacy
    } else if week == tie.week {
      single_pass.with_tie_turned(legacy, tie.amount, season.players)
    } else {
      single_pass.in_old_order(weeks[week - 1].shadow.league, legacy.bids, season.players)
    }

    weeks.push(Week { legacy, shadow })
  }

  weeks
}

// Whether turning the tie changes its night's winners, or the league that the night leaves, which
// includes the priority order. Most ties don't, and then the later weeks can't differ either.
pub fn leaves_a_trace(season: Season, legacy_nights: [Night], tie: TieId) -> Bool {
  legacy = legacy_nights[tie.week]
  shadow = single_pass.with_tie_turned(legacy, tie.amount, season.players)
  shadow.winners != legacy.winners or shadow.league != legacy.league
}
