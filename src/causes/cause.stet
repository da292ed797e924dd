// Picks the rule that explains a difference, by why its bid was refused in the league where it
// lost. Each rule has a file in this folder. differences.tests has examples of them all.
import /src/differences { BidId, Cause, Swap }
import /src/week { Side }
import ./priority_order { cause_of_swap }
import ./refusal { cause_of_refusal }
import ./second_look { cause_of_late_win, waiting_lifts_refusal }
import ./short_budget { cause_of_short_budget }
import ./trail { Trail }

// The trail has the differences whose turns came before this bid's.
pub fn cause_of(trail: Trail, id: BidId, won_under: Side) -> Cause {
  lost_under = won_under.other()
  match trail.refusal(id, lost_under) {
    :over_budget(_) => :follows(cause_of_short_budget(trail, id, lost_under))
    :taken(index) => cause_of_loss_to(trail, BidId { ..id, index }, id, won_under)
    :owned(_) | :drop_missing | :roster(_) => if won_under is :shadow
        and waiting_lifts_refusal(trail, id) {
      cause_of_late_win(trail, id)
    } else {
      :follows(cause_of_refusal(trail, id, lost_under))
    }
  }
}

// Why a rival took this bid's player in just one league.
fn cause_of_loss_to(trail: Trail, rival: BidId, id: BidId, won_under: Side) -> Cause {
  // Each took the player before the other's turn, so they're equal bids that changed places.
  if trail.weeks[id.week].night(won_under).refusals.get(rival.index) == :taken(id.index) {
    return cause_of_swap(trail, match won_under {
      :legacy => Swap { legacy_first: id, shadow_first: rival }
      :shadow => Swap { legacy_first: rival, shadow_first: id }
    })
  }

  // The rival was ahead under both processings, and something else stopped it under one of them.
  :follows(trail.position_of(rival) else panic("only one bid can win a player"))
}
