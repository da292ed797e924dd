part of processing

proof fn best_award_extends(
  before: Night,
  after: Night,
  faults: [RosterFault?],
  winner: Size,
  rule: RosterRule,
  positions: Map<Text, Position>,
) {
  require identical(after.stage(), before.stage().after(winner))
  require are_current(faults, before.stage(), rule, positions)
  require awards_are_best(before, rule, positions), is_best_by(before.stage(), faults, winner)

  claim awards_are_best(after, rule, positions)

  prove every step in 0..=before.winners.size {
    identical(after.stage_before(step), before.stage_before(step))
  }
}

// An award changes only one roster, so the other managers' answers still hold.
proof fn other_answers_hold(
  night: Night,
  faults: [RosterFault?],
  winner: Size,
  rule: RosterRule,
  positions: Map<Text, Position>,
) {
  require night.stage().can_award(winner), are_current(faults, night.stage(), rule, positions)

  claim every other, bid in night.bids {
    if bid.manager != night.bids[winner].manager {
      is_current(faults[other], night.stage().after(winner), other, rule, positions)
    }
  } by {
    spec stage = night.stage()
    prove not night.league.owners.has(night.bids[winner].player)
    prove stage.owner(night.bids[winner].player) is none
    if stage.after(winner).can_award(other) {
      prove stage.can_award(other)
      prove every player: Text {
        (stage.after(winner).after(other).owner(player) == bid.manager)
          == (stage.after(other).owner(player) == bid.manager)
      }

      same_players_pass_alike(
        rule,
        stage.after(winner).after(other),
        stage.after(other),
        bid.manager,
        positions,
      )
    }
  }
}

proof fn no_bid_wins_twice(night: Night) {
  claim night.winners.size <= night.bids.size

  pigeonhole_in_range(night.winners.values(), index => index, 0, night.bids.size)
}
