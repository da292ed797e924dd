// Checks that the cause given for each difference bears on it, going by the teams that the model
// held at each turn.
import ./commissioner { Refusal }
import ./comparison { Comparison }
import ./differences { BidId, Difference, Swap }
import ./generators {
  comparisons_ending_in_a_tie, seasons_ending_in_short_budgets, seasons_of_each_kind,
  seasons_with_doubtful_second_looks,
}
import ./helpers { bid, positions, teams, tie_for_ames }
import ./league { Bid, Team }
import ./model { Model, RoundId, Turn, model_ties, owner_in, place_in, team_in }
import ./season { Season }
import ./week { Side }

test "each difference is put down to what really brought it about" (seed: u64) {
  for season in seasons_of_each_kind(seed) { check_causes(Comparison.of(season)) }
}

test "a short budget is put down to the origin that had cost most" (seed: u64) {
  set_time_limit(120s)
  for season in seasons_ending_in_short_budgets(seed) { check_causes(Comparison.of(season)) }
}

test "a changed priority order is put down to the last round that settled it" (seed: u64) {
  set_time_limit(300s)
  for compared in comparisons_ending_in_a_tie(seed) { check_causes(compared) }
}

test "a late win that the old league had no way to is put down to what was in the way" (seed: u64) {
  set_time_limit(120s)
  for season in seasons_with_doubtful_second_looks(seed) { check_causes(Comparison.of(season)) }
}

test "a rival that was refused while a bid waited didn't lose a tie to it" {
  // In the new league Cy's turn comes first, but Ben has no room for Bell when his comes.
  waiting = [bid("Cy", 5, "RB Bell", "K 1 of Cy"), bid("Cy", 5, "K Eng")]
  weeks: List<List<Bid>> = [tie_for_ames(), waiting + [bid("Ben", 5, "RB Bell", "WR 1 of Ben")]]
  compared = Comparison.of(Season(positions(), teams(), weeks))
  expect compared.differences[2..].map(found => found.cause) == [:follows(1), :follows(2)]
  check_causes(compared)
}

test "every difference in a turned league goes back to its tie" (seed: u64) {
  set_time_limit(300s)
  for season in seasons_of_each_kind(seed) {
    for tie in model_ties(season) {
      compared = Comparison.of_tie(season, tie)
      check_causes(compared)
      for difference in compared.differences {
        expect difference.origin is :tie_break(swap)
          and [swap.legacy_first, swap.shadow_first].all(
            id => id.week == tie.week and compared.bid(id).amount == tie.amount
          )
      }
    }
  }
}

fn check_causes(compared: Comparison) {
  model = Model.of(compared.season, compared.rules)
  found = compared.differences
  expect found.map(difference => difference.id) == model.changed()

  for difference in found {
    Difference { id, won_under, cause, origin } = difference
    expect [won_under] == model.winners(id)
    match cause {
      :rule(first) => expect origin == first
      :follows(earlier) | :follows_in_priority(earlier) => expect origin == found[earlier].origin
    }

    match expected_cause(model, found, id, won_under) {
      :second_look => expect cause == :rule(:second_look(id))
      :tie_break(swap) => expect cause == :rule(:tie_break(swap))
      :award(award) => expect cause is :follows(earlier) and found[earlier].id == award
      :order(award) => {
        holdup = holdup_of_last_win(model, award)
        follows_holdup = found.any(other => {
          other.id == award and other.cause is :follows(earlier) and holdup == found[earlier].id
        })

        named = if follows_holdup { holdup } else { some(award) }
        expect cause is :follows_in_priority(earlier) and named == found[earlier].id
      }
    }
  }
}

type Expected = second_look | tie_break(Swap) | award(BidId) | order(BidId)

// It takes the origins of earlier differences from `found`, where they've been checked.
fn expected_cause(model: Model, found: [Difference], id: BidId, won_under: Side) -> Expected {
  lost_under = won_under.other()
  if model.first_turn(lost_under, id).refusal is some(:over_budget(_)) {
    return :award(costliest_win(model, found, id, lost_under))
  }

  if won_under is :shadow and waiting_eased_old_refusal(model, id) {
    return cause_of_late_win(model, found, id)
  }

  some(:taken(index)) = model.first_turn(lost_under, id).refusal
    else return :award(award_behind_refusal(model, id, lost_under))

  // If the rival had its turn here while the player was free, it wasn't the order that stopped it.
  rival = BidId { week: id.week, index }
  night = model.night(won_under, id.week)
  if night.time_of(rival.index) < night.time_of_win(id.index) { return :award(rival) }

  if won_under is :legacy {
    cause_of_swap(model, id, rival)
  } else {
    cause_of_swap(model, rival, id)
  }
}

// Of the wins that had taken money in the short league, the latest from a costliest origin.
fn costliest_win(model: Model, found: [Difference], id: BidId, short: Side) -> BidId {
  costs = Map.of(found, difference => {
    cost = found.filter(other => other.origin == difference.origin).sum(other => {
      model.paid_by_turn(short, other.id, id) - model.paid_by_turn(short.other(), other.id, id)
    })

    (difference.id, cost)
  })

  highest = costs.values().max() else panic("nothing differs")
  for week in reverse 0..=id.week {
    for index in model.night(short, week).awards().reversed() {
      win = BidId { week, index }
      if costs.get(win) == highest and model.paid_by_turn(short, win, id) > 0 { return win }
    }
  }

  panic("nothing explains the budget")
}

// Going back to a bid would help the old module only if the wait eases what stopped it there.
fn waiting_eased_old_refusal(model: Model, id: BidId) -> Bool {
  refusal = model.first_turn(:legacy, id).refusal else panic("it won under the new alone")
  if refusal is :taken(_) { return false }

  night = model.shadow[id.week]
  pressure(model, night.turns[night.time_of_win(id.index)].before, refusal, model.bid(id))
    < pressure(model, night.first_turn(id.index).before, refusal, model.bid(id))
}

// It would also need a win that eased it to be still possible there, at the bid's turn.
fn cause_of_late_win(model: Model, found: [Difference], id: BidId) -> Expected {
  (bid, bids) = (model.bid(id), model.season.weeks[id.week])
  (legacy, shadow) = (model.legacy[id.week], model.shadow[id.week])
  now = legacy.time_of(id.index)
  waited =
    easing_wins(model, id, shadow.turns[shadow.time_of(id.index)..shadow.time_of_win(id.index)])
  open = (waited + easing_wins(model, id, legacy.turns[now..])).filter(index => {
    legacy.turns[..=now].all(turn => owner_in(turn.before, bids[index].player) is none)
  })

  left = team_in(legacy.turns[now].before, bid.manager).budget - bid.amount - 2 * model.season.fee
  if open.any(index => bids[index].amount <= left) { return :second_look }
  if open.any(index => waited.has(index)) {
    return :award(costliest_win(model, found, id, :legacy))
  }

  missed = waited.filter(index => not legacy.awards().has(index))
  changed = model.changed()
  last_move = changed[..changed.find(id) else panic("it changed")].last_where(other => {
    missed.any(
      index => [model.bid(other).player, model.bid(other).drop else ""].has(bids[index].player)
    )
  })

  :award(last_move else award_behind_refusal(model, id, :legacy))
}

// The wins among these turns that ease the old module's refusal of this bid.
fn easing_wins(model: Model, id: BidId, turns: [Turn]) -> List<Size> {
  refusal = model.first_turn(:legacy, id).refusal else panic("it won under the new alone")
  turns
    .filter(turn => {
      pressure(model, turn.after, refusal, model.bid(id))
        < pressure(model, turn.before, refusal, model.bid(id))
    })
    .map(turn => turn.index)
}

// How near these teams are to bringing this refusal on the bid.
fn pressure(model: Model, teams: [Team], refusal: Refusal, bid: Bid) -> Int {
  team = team_in(teams, bid.manager)
  positions = team.roster.map(player => model.season.players[player])
  match refusal {
    :owned(_) => if owner_in(teams, bid.player) is none { 0 } else { 1 }
    :drop_missing => -team.roster.count(player => bid.drop == player)
    :roster(:full) => positions.size
    :roster(:too_many(position)) => positions.count(other => other == position)
    :roster(:too_few(position)) => -positions.count(other => other == position)
    :over_budget(_) | :taken(_) => panic("that has a rule of its own")
  }
}

// The latest difference that brought this bid nearer to its refusal on one side than on the other.
fn award_behind_refusal(model: Model, id: BidId, refused_under: Side) -> BidId {
  refusal = model.first_turn(refused_under, id).refusal else panic("it wasn't refused")
  culprit = model.ids().last_where(award => {
    effect(model, refused_under, award, id, refusal)
      > effect(model, refused_under.other(), award, id, refusal)
  }) else panic("nothing explains the refusal")

  // One that won under both can only have been held up under the new processing.
  if model.winners(culprit).size == 1 {
    culprit
  } else {
    award_behind_refusal(model, culprit, :shadow)
  }
}

// What an award had added to the pressure on a bid by the time that its turn came.
fn effect(model: Model, side: Side, award: BidId, id: BidId, refusal: Refusal) -> Int {
  if award.week > id.week or (award.week == id.week and refusal is :owned(_)) { return 0 }

  night = model.night(side, award.week)
  end = if award.week == id.week { night.time_of(id.index) } else { night.turns.size }
  night.turns[..end].filter(turn => turn.index == award.index).sum(turn => {
    pressure(model, turn.after, refusal, model.bid(id))
      - pressure(model, turn.before, refusal, model.bid(id))
  })
}

// Why two equal bids were taken in opposite orders.
fn cause_of_swap(model: Model, legacy_first: BidId, shadow_first: BidId) -> Expected {
  week = legacy_first.week
  (one, other) = (model.bid(legacy_first), model.bid(shadow_first))
  expect shadow_first.week == week and one.amount == other.amount

  orders = Side.all.map(side => {
    opening = model.night(side, week).opening
    place_in(opening, one.manager) < place_in(opening, other.manager)
  })

  if orders == [true, true] { return :tie_break(Swap { legacy_first, shadow_first }) }

  expect orders == [true, false]
  cause_of_order(model, [one.manager, other.manager], week)
}

// Why the old league opens this week with the pair in this order, and the new one doesn't.
fn cause_of_order(model: Model, pair: [Text], before_week: Size) -> Expected {
  for week in reverse 0..before_week {
    for amount in model.season.weeks[week].map(bid => bid.amount).sorted() {
      at = RoundId { week, amount }
      deciding = Side.all.filter_map(side => deciding_win(model, side, at, pair))
      if model.changed().last_where(id => deciding.has(id)) is some(award) { return :order(award) }

      (legacy, shadow) = (model.round(:legacy, at, pair), model.round(:shadow, at, pair))
      if has_two_winners(model, legacy.wins) and has_two_winners(model, shadow.wins) {
        late_in_new = shadow.wins.last() else panic("the two won in both leagues")
        rivals = shadow.wins.filter(win => model.bid(win).manager == pair[1])
        early_in_new =
          rivals.first_where(win => legacy.wins.last() == win) else rivals.reversed()[0]
        return cause_of_swap(model, late_in_new, early_in_new)
      }
    }
  }

  panic("nothing explains the order")
}

fn has_two_winners(model: Model, wins: [BidId]) -> Bool {
  Set.of(wins.map(win => model.bid(win).manager)).size == 2
}

// A round's last win, if no fallback took the place of its manager's, and they mattered.
fn deciding_win(model: Model, side: Side, at: RoundId, pair: [Text]) -> BidId? {
  wins = model.round(side, at, pair).wins
  last = try wins.last()
  manager = model.bid(last).manager
  fallbacks = model.round(side.other(), at, pair).wins
    .filter(win => model.bid(win).manager == manager and not wins.has(win))

  if fallbacks.is_empty() and model.wins_matter(manager, at, pair) { last } else { none }
}

// What held up the manager's last win that night, if it won under both and had to wait.
fn holdup_of_last_win(model: Model, id: BidId) -> BidId? {
  index = try model.shadow[id.week].awards().last_where(award => {
    model.bid(BidId { ..id, index: award }).manager == model.bid(id).manager
  })

  last = BidId { ..id, index }
  if model.winners(last).size == 1 or model.first_turn(:shadow, last).refusal is none {
    return none
  }

  award_behind_refusal(model, last, :shadow)
}
