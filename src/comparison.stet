// A replayed season with its differences, which is what the reports are written from.
import ./differences { BidId, Difference, are_differences }
import ./league { Bid, League }
import ./legacy_season { legacy_nights }
import ./replay { is_replay }
import ./roster_check { RosterRule }
import ./season { Season }
import ./shadow_rules { OrderUsed, ShadowRules }
import ./tie { TieId }
import ./turned { agree_until, replay_turned }
import ./week { Side, Week }

pub type Comparison {
  pub readonly season: Season,
  pub readonly rules: ShadowRules,
  pub readonly weeks: List<Week>,
  pub readonly differences: List<Difference>,
}
  claim is_replay(@season, @weeks)
  claim are_differences(@differences, @weeks)
  claim if @rules is :turned(tie) { agree_until(tie, @weeks) }

pub fn Comparison.of(take season: Season) -> Comparison {
  claim if succeeds { identical(result.season, old season) }
  claim if succeeds {
    every rule: RosterRule {
      if rule.is_pythons() {
        every week in result.weeks { week.keeps_rules(rule, result.season.players) }
      }
    }
  }

  weeks = replay.replay(season)
  found = differences.find(season, weeks)
  Comparison { season, rules: :new_processing, weeks, differences: found }
}

pub fn Comparison.of_tie(take season: Season, tie: TieId) -> Comparison {
  claim if succeeds {
    identical(result.season, old season) and result.rules == :turned(tie)
  }

  claim if succeeds {
    every rule: RosterRule {
      if rule.is_pythons() {
        every week in result.weeks {
          rule.passes_awards(week.legacy, result.season.players)
            and rule.passes_awards(week.shadow, result.season.players)
        }
      }
    }
  }

  weeks = replay_turned(season, legacy_nights(season), tie)
  found = differences.find(season, weeks, :turned(tie))
  Comparison { season, rules: :turned(tie), weeks, differences: found }
}

pub fn Comparison.bid(self, id: BidId) -> read Bid { @season.weeks[id.week][id.index] }

// The priority order that this bid and its equals went by.
pub fn Comparison.order_used(self, id: BidId, side: Side) -> OrderUsed {
  match side {
    :legacy => :when_night_began
    :shadow => @rules.order_used(id.week, @bid(id).amount)
  }
}

// The positions of one manager's differences.
pub fn Comparison.differences_of(self, manager: Str) -> List<Size> {
  // It has every bid of the manager's that ended differently, and no others, and none of them
  // twice.
  claim every position in result { position < @differences.size }
  claim result.all_distinct(position => @differences[position].id)
  claim every week, bids in @season.weeks {
    every index, bid in bids {
      (bid.manager == manager and @weeks[week].ends_differently(index)) == any position in result {
        @differences[position].id.week == week and @differences[position].id.index == index
      }
    }
  }

  var positions = List<Size>()
  for position, difference in @differences {
    // So far, only the manager's differences are listed.
    invariant every listed in positions {
      listed < position and @bid(@differences[listed].id).manager == manager
    }

    // And all of them are.
    invariant every done in 0..position {
      if @bid(@differences[done].id).manager == manager { positions.has(done) }
    }

    if @bid(difference.id).manager == manager { positions.push(position) }
  }

  positions
}

pub fn Comparison.final_league(self, side: Side) -> League {
  if @weeks.last() is some(week) { week.night(side).league } else { @season.opening() }
}
