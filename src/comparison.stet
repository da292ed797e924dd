// A replayed season with its differences, and the wording that the reports share.
import ./differences { BidId, Difference, Origin, are_differences }
import ./league { Bid, League }
import ./replay { Side, Week, is_replay, legacy_nights }
import ./roster_check { RosterRule }
import ./season { Season }
import ./shadow_rules { OrderUsed, ShadowRules }
import ./tie { TieId }
import ./turned { agree_until, replay_turned }

pub type Comparison {
  pub readonly season: Season,
  pub readonly rules: ShadowRules,
  pub readonly weeks: List<Week>,
  pub readonly differences: List<Difference>,
}
  claim is_replay(@season, @weeks)
  claim are_differences(@differences, @weeks)
  claim if @rules is :turned(tie) { agree_until(tie, @weeks) }

pub fn Comparison.of(take season: Season) -> Comparison {
  claim if succeeds { identical(result.season, old season) }
  claim if succeeds {
    every rule: RosterRule {
      if rule.is_pythons() {
        every week in result.weeks { week.keeps_rules(rule, result.season.players) }
      }
    }
  }

  weeks = replay.replay(season)
  found = differences.find(season, weeks)
  Comparison { season, rules: :new_processing, weeks, differences: found }
}

pub fn Comparison.of_tie(take season: Season, tie: TieId) -> Comparison {
  claim if succeeds {
    identical(result.season, old season) and result.rules == :turned(tie)
  }

  claim if succeeds {
    every rule: RosterRule {
      if rule.is_pythons() {
        every week in result.weeks {
          rule.passes_awards(week.legacy, result.season.players)
            and rule.passes_awards(week.shadow, result.season.players)
        }
      }
    }
  }

  weeks = replay_turned(season, legacy_nights(season), tie)
  found = differences.find(season, weeks, :turned(tie))
  Comparison { season, rules: :turned(tie), weeks, differences: found }
}

pub fn Comparison.bid(self, id: BidId) -> read Bid { @season.weeks[id.week][id.index] }

// The priority order that this bid and its equals went by.
pub fn Comparison.order_used(self, id: BidId, side: Side) -> OrderUsed {
  match side {
    :legacy => :when_night_began
    :shadow => @rules.order_used(id.week, @bid(id).amount)
  }
}

// The positions of one manager's differences.
pub fn Comparison.differences_of(self, manager: Str) -> List<Size> {
  // It has every bid of the manager's that ended differently, and no others, and none of them
  // twice.
  claim every position in result { position < @differences.size }
  claim result.all_distinct(position => @differences[position].id)
  claim every week, bids in @season.weeks {
    every index, bid in bids {
      (bid.manager == manager and @weeks[week].ends_differently(index)) == any position in result {
        @differences[position].id.week == week and @differences[position].id.index == index
      }
    }
  }

  var positions = List<Size>()
  for position, difference in @differences {
    // So far, only the manager's differences are listed.
    invariant every listed in positions {
      listed < position and @bid(@differences[listed].id).manager == manager
    }

    // And all of them are.
    invariant every done in 0..position {
      if @bid(@differences[done].id).manager == manager { positions.has(done) }
    }

    if @bid(difference.id).manager == manager { positions.push(position) }
  }

  positions
}

pub fn Comparison.final_league(self, side: Side) -> League {
  if @weeks.last() is some(week) { week.night(side).league } else { @season.opening() }
}

// What a difference means under the new processing, as in "Ada gains Otis Vetch". A bid that loses
// there may have a fallback for the same player, or with the same drop.
pub fn Comparison.headline(self, difference: Difference) -> Text {
  bid = @bid(difference.id)
  if difference.won_under is :shadow {
    drop = if bid.drop is some(dropped) { " and drops {dropped}" } else { "" }
    return "{bid.manager} gains {bid.player}{drop}"
  }

  night = @weeks[difference.id.week].shadow
  wins = night.awards_to(bid.manager)
  outcome = if night.opening.owners.get(bid.player) == bid.manager {
    "{bid.manager} already has {bid.player}"
  } else if wins.any(index => night.bids[index].player == bid.player) {
    "{bid.manager} gets {bid.player} by another claim"
  } else {
    "{bid.manager} misses {bid.player}"
  }

  dropped = bid.drop else return outcome
  if wins.any(index => night.bids[index].drop == dropped) {
    "{outcome} and drops {dropped} by another claim"
  } else {
    "{outcome} and doesn't drop {dropped}"
  }
}

pub fn Comparison.origin_title(self, origin: Origin) -> Text {
  match origin {
    :tie_break(swap) => {
      (ahead, behind) = (@bid(swap.legacy_first), @bid(swap.shadow_first))
      "the week {swap.legacy_first.week + 1} tie between {ahead.manager} and {behind.manager}"
    }
    :second_look(id) => "the week {id.week + 1} second look at {@bid(id).manager}'s claim"
  }
}

// Says how the change of rule came into play.
pub fn Comparison.origin_story(self, origin: Origin) -> Text {
  match origin {
    :tie_break(swap) => {
      (ahead, behind) = (@bid(swap.legacy_first), @bid(swap.shadow_first))
      earlier = @previous_win(ahead.manager, swap.shadow_first)
      offers = if ahead.player == behind.player {
        "{ahead.manager} and {behind.manager} both bid ${ahead.amount} for {ahead.player}."
      } else {
        "{ahead.manager} bid ${ahead.amount} for {ahead.player}, and {behind.manager} bid the same "
          + "for {behind.player}, so the tie decided who ended further back in the priority order."
      }

      "In week {swap.legacy_first.week + 1}, {offers} {ahead.manager} began the night ahead, "
        + "which is all that the old module looks at. But {ahead.manager} had since won "
        + "{earlier.player} and gone to the back, so the new processing put {behind.manager} first."
    }
    :second_look(id) => {
      bid = @bid(id)
      awaited = @bid(BidId { ..id, index: @weeks[id.week].shadow.cleared_by[id.index] })
      "In week {id.week + 1}, {bid.manager}'s bid for {bid.player} couldn't be met when its turn "
        + "came, and the old module never goes back to a claim. The new processing awarded it once "
        + "{bid.manager} had won {awaited.player}."
    }
  }
}

// A manager's last winning bid before another award that night, under the new processing.
fn Comparison.previous_win(self, manager: Str, award: BidId) -> read Bid {
  night = @weeks[award.week].shadow
  awards = night.awards()
  position = awards.find(award.index) else panic("an origin's bid won under the new processing")
  index = awards[..position].last_where(earlier => night.bids[earlier].manager == manager)
    else panic("the new tie-break sends back only a manager who has won")
  night.bids[index]
}
