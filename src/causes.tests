// Checks that the cause given for each difference bears on it, going by the teams that the model
// held at each turn.
import ./commissioner { Refusal }
import ./comparison { Comparison }
import ./differences { BidId, Difference, Tie }
import ./helpers { drawn_seasons, spending_seasons }
import ./league { Bid, Team }
import ./model { Model, model_ties, owner_in, place_in, team_in }
import ./replay { Side }

test "each difference is put down to what really brought it about" (seed: u64) {
  for season in drawn_seasons(seed) { check_causes(Comparison.of(season)) }
}

test "a short budget is put down to the origin that had cost most" (seed: u64) {
  set_time_limit(120s)
  for season in spending_seasons(seed) { check_causes(Comparison.of(season)) }
}

test "every difference in a turned league goes back to its tie" (seed: u64) {
  set_time_limit(300s)
  for season in drawn_seasons(seed) {
    for tie in model_ties(season) {
      compared = Comparison.of_tie(season, tie)
      check_causes(compared)
      for difference in compared.differences {
        expect difference.origin is :tie_break(pair)
          and [pair.legacy_first, pair.shadow_first].all(
            id => id.week == tie.week and compared.bid(id).amount == tie.amount
          )
      }
    }
  }
}

fn check_causes(compared: Comparison) {
  model = Model.of(compared.season, compared.turned_tie)
  found = compared.differences
  expect found.map(difference => difference.id) == model.changed()

  for difference in found {
    Difference { id, won_under, cause, origin } = difference
    expect [won_under] == model.winners(id)
    match cause {
      :rule(first) => expect origin == first
      :follows(earlier) | :follows_in_priority(earlier) => expect origin == found[earlier].origin
    }

    match expected_cause(model, found, id, won_under) {
      :second_look => expect cause == :rule(:second_look(id))
      :tie_break(tie) => expect cause == :rule(:tie_break(tie))
      :award(award) => expect cause is :follows(earlier) and found[earlier].id == award
      :order(award) => expect cause is :follows_in_priority(earlier) and found[earlier].id == award
    }
  }
}

type Expected = second_look | tie_break(Tie) | award(BidId) | order(BidId)

// It takes the origins of earlier differences from `found`, where they've been checked.
fn expected_cause(model: Model, found: [Difference], id: BidId, won_under: Side) -> Expected {
  lost_under = won_under.other()
  if model.first_turn(lost_under, id).refusal is some(:over_budget(_)) {
    return :award(costliest_win(model, found, id, lost_under))
  }

  if won_under is :shadow and waiting_eased_old_refusal(model, id) { return :second_look }

  some(:taken(index)) = model.first_turn(lost_under, id).refusal
    else return :award(award_behind_refusal(model, id, lost_under))

  // If the rival had its turn first here too, it wasn't the order that stopped it.
  rival = BidId { week: id.week, index }
  night = model.night(won_under, id.week)
  if night.time_of(rival.index) < night.time_of(id.index) { return :award(rival) }

  if won_under is :legacy {
    cause_of_swap(model, id, rival)
  } else {
    cause_of_swap(model, rival, id)
  }
}

// Of the wins that had taken money in the short league, the latest from a costliest origin.
fn costliest_win(model: Model, found: [Difference], id: BidId, short: Side) -> BidId {
  costs = Map.of(found, difference => {
    cost = found.filter(other => other.origin == difference.origin).sum(other => {
      model.paid_by_turn(short, other.id, id) - model.paid_by_turn(short.other(), other.id, id)
    })

    (difference.id, cost)
  })

  highest = costs.values().max() else panic("nothing differs")
  for week in reverse 0..=id.week {
    for index in model.night(short, week).awards().reversed() {
      win = BidId { week, index }
      if costs.get(win) == highest and model.paid_by_turn(short, win, id) > 0 { return win }
    }
  }

  panic("nothing explains the budget")
}

// Going back to a bid would help the old module only if the wait eases what stopped it there.
fn waiting_eased_old_refusal(model: Model, id: BidId) -> Bool {
  refusal = model.first_turn(:legacy, id).refusal else panic("it won under the new alone")
  if refusal is :taken(_) { return false }

  night = model.shadow[id.week]
  pressure(model, night.turns[night.time_of_win(id.index)].before, refusal, model.bid(id))
    < pressure(model, night.first_turn(id.index).before, refusal, model.bid(id))
}

// How near these teams are to bringing this refusal on the bid.
fn pressure(model: Model, teams: [Team], refusal: Refusal, bid: Bid) -> Int {
  team = team_in(teams, bid.manager)
  positions = team.roster.map(player => model.season.players[player])
  match refusal {
    :owned(_) => if owner_in(teams, bid.player) is none { 0 } else { 1 }
    :drop_missing => -team.roster.count(player => bid.drop == player)
    :roster(:full) => positions.size
    :roster(:too_many(position)) => positions.count(other => other == position)
    :roster(:too_few(position)) => -positions.count(other => other == position)
    :over_budget(_) | :taken(_) => panic("that has a rule of its own")
  }
}

// The latest difference that brought this bid nearer to its refusal on one side than on the other.
fn award_behind_refusal(model: Model, id: BidId, refused_under: Side) -> BidId {
  refusal = model.first_turn(refused_under, id).refusal else panic("it wasn't refused")
  culprit = model.ids().last_where(award => {
    effect(model, refused_under, award, id, refusal)
      > effect(model, refused_under.other(), award, id, refusal)
  }) else panic("nothing explains the refusal")

  // One that won under both can only have been held up under the new processing.
  if model.winners(culprit).size == 1 {
    culprit
  } else {
    award_behind_refusal(model, culprit, :shadow)
  }
}

// What an award had added to the pressure on a bid by the time that its turn came.
fn effect(model: Model, side: Side, award: BidId, id: BidId, refusal: Refusal) -> Int {
  if award.week > id.week or (award.week == id.week and refusal is :owned(_)) { return 0 }

  night = model.night(side, award.week)
  end = if award.week == id.week { night.time_of(id.index) } else { night.turns.size }
  night.turns[..end].filter(turn => turn.index == award.index).sum(turn => {
    pressure(model, turn.after, refusal, model.bid(id))
      - pressure(model, turn.before, refusal, model.bid(id))
  })
}

// Why two equal bids were taken in opposite orders.
fn cause_of_swap(model: Model, legacy_first: BidId, shadow_first: BidId) -> Expected {
  week = legacy_first.week
  (one, other) = (model.bid(legacy_first), model.bid(shadow_first))
  expect shadow_first.week == week and one.amount == other.amount

  orders = Side.all.map(side => {
    opening = model.night(side, week).opening
    place_in(opening, one.manager) < place_in(opening, other.manager)
  })

  if orders == [true, true] { return :tie_break(Tie { legacy_first, shadow_first }) }

  expect orders == [true, false]
  sent_back = [
    last_win(model, :legacy, other.manager, week),
    last_win(model, :shadow, one.manager, week),
  ]
  if model.changed().last_where(id => sent_back.has(id)) is some(award) { return :order(award) }

  [some(late_in_old), some(late_in_new)] = sent_back else panic("nothing explains the order")
  if model.first_turn(:shadow, late_in_new).refusal is not none {
    return :order(award_behind_refusal(model, late_in_new, :shadow))
  }

  cause_of_swap(model, late_in_new, late_in_old)
}

fn last_win(model: Model, side: Side, manager: Str, before_week: Size) -> BidId? {
  var latest: BidId? = none
  for week in 0..before_week {
    for index in model.night(side, week).awards() {
      if model.bid(BidId { week, index }).manager == manager { latest = BidId { week, index } }
    }
  }

  latest
}
