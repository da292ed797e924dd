// The wording that the overview and the accounts share.
import ./comparison { Comparison }
import ./differences { BidId, Difference, Origin }
import ./league { Bid }

// What a difference means under the new processing, as in "Ada gains Otis Vetch". A bid that loses
// there may have a fallback for the same player, or with the same drop.
pub fn headline(comparison: Comparison, difference: Difference) -> Text {
  bid = comparison.bid(difference.id)
  if difference.won_under is :shadow {
    drop = if bid.drop is some(dropped) { " and drops {dropped}" } else { "" }
    return "{bid.manager} gains {bid.player}{drop}"
  }

  night = comparison.weeks[difference.id.week].shadow
  wins = night.awards_to(bid.manager)
  outcome = if night.opening.owners.get(bid.player) == bid.manager {
    "{bid.manager} already has {bid.player}"
  } else if wins.any(index => night.bids[index].player == bid.player) {
    "{bid.manager} gets {bid.player} by another claim"
  } else {
    "{bid.manager} misses {bid.player}"
  }

  dropped = bid.drop else return outcome
  if wins.any(index => night.bids[index].drop == dropped) {
    "{outcome} and drops {dropped} by another claim"
  } else {
    "{outcome} and doesn't drop {dropped}"
  }
}

pub fn origin_title(comparison: Comparison, origin: Origin) -> Text {
  match origin {
    :tie_break(swap) => {
      (ahead, behind) = (comparison.bid(swap.legacy_first), comparison.bid(swap.shadow_first))
      "the week {swap.legacy_first.week + 1} tie between {ahead.manager} and {behind.manager}"
    }
    :second_look(id) => "the week {id.week + 1} second look at {comparison.bid(id).manager}'s claim"
  }
}

// Says how the change of rule came into play.
pub fn origin_story(comparison: Comparison, origin: Origin) -> Text {
  match origin {
    :tie_break(swap) => {
      (ahead, behind) = (comparison.bid(swap.legacy_first), comparison.bid(swap.shadow_first))
      earlier = previous_win(comparison, ahead.manager, swap.shadow_first)
      offers = if ahead.player == behind.player {
        "{ahead.manager} and {behind.manager} both bid ${ahead.amount} for {ahead.player}."
      } else {
        "{ahead.manager} bid ${ahead.amount} for {ahead.player}, and {behind.manager} bid the same "
          + "for {behind.player}, so the tie decided who ended further back in the priority order."
      }

      "In week {swap.legacy_first.week + 1}, {offers} {ahead.manager} began the night ahead, "
        + "which is all that the old module looks at. But {ahead.manager} had since won "
        + "{earlier.player} and gone to the back, so the new processing put {behind.manager} first."
    }
    :second_look(id) => {
      bid = comparison.bid(id)
      night = comparison.weeks[id.week].shadow
      awaited = night.bids[night.cleared_by[id.index]]
      "In week {id.week + 1}, {bid.manager}'s bid for {bid.player} couldn't be met when its turn "
        + "came, and the old module never goes back to a claim. The new processing awarded it once "
        + "{bid.manager} had won {awaited.player}."
    }
  }
}

// A manager's last winning bid before another award that night, under the new processing.
fn previous_win(comparison: Comparison, manager: Str, award: BidId) -> read Bid {
  night = comparison.weeks[award.week].shadow
  awards = night.awards()
  position = awards.find(award.index) else panic("an origin's bid won under the new processing")
  index = awards[..position].last_where(earlier => night.bids[earlier].manager == manager)
    else panic("the new tie-break sends back only a manager who has won")
  night.bids[index]
}
