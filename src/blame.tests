// What an account must never tell a manager. causes.tests repeats the rules that pick a cause, and
// so shares their mistakes. These tests take the cause that was picked, and ask what it really did.
import ./account { account }
import ./comparison { Comparison }
import ./differences { BidId }
import ./generators {
  comparisons_ending_in_a_tie, seasons_ending_in_short_budgets, seasons_with_doubtful_second_looks,
}
import ./helpers { one_line }
import ./model { Model, ModelRound, RoundId, order_in, owner_in, team_in }
import ./week { Side }

test "a short budget is blamed only on an origin that had cost the manager money" (seed: u64) {
  set_time_limit(120s)
  for season in seasons_ending_in_short_budgets(seed) {
    (compared, model) = (Comparison.of(season), Model.of(season))
    for difference in compared.differences {
      (id, short) = (difference.id, difference.won_under.other())
      if model.first_turn(short, id).refusal is not some(:over_budget(_)) { continue }

      blamed = compared.differences.filter(other => other.origin == difference.origin)
      expect blamed.sum(other => model.paid_by_turn(short, other.id, id))
        > blamed.sum(other => model.paid_by_turn(short.other(), other.id, id))
    }
  }
}

test "an entry that says that a manager couldn't pay has amounts that show why" (seed: u64) {
  set_time_limit(120s)
  for season in seasons_ending_in_short_budgets(seed) {
    compared = Comparison.of(season)
    for team in season.teams {
      for entry in account(compared, team.manager).split_text("\n#") {
        line = one_line(entry)
        (offer, some(shortfall)) = line.cut_text("you had only") else continue

        // Whatever follows the budget in that sentence has to be paid as well as the bid.
        amounts = dollars_in(shortfall.cut('.').0)
        expect amounts[0] < dollars_in(offer)[0] + amounts[1..].sum()
      }
    }
  }
}

fn dollars_in(text: Str) -> List<Int> {
  text.words().filter_map(word => (try word.trim_suffix(",").strip_prefix("$")).to_int())
}

test "a changed priority order is blamed only on what changed who was ahead" (seed: u64) {
  set_time_limit(300s)
  for compared in comparisons_ending_in_a_tie(seed) { check_priority(compared) }
}

fn check_priority(compared: Comparison) {
  model = Model.of(compared.season, compared.rules)
  found = compared.differences
  for difference in found {
    id = difference.id
    some(:taken(index)) = model.first_turn(difference.won_under.other(), id).refusal else continue
    pair: List<Text> = [model.bid(id).manager, model.bid(BidId { ..id, index }).manager]
    match difference.cause {
      :follows_in_priority(earlier) => {
        // It may have done so through a claim that follows from it.
        blamed = [found[earlier]] + found.filter(other => other.cause == :follows(earlier))
        expect blamed.any(other => claim_changed_order(model, other.id, pair, id.week))
      }
      :rule(:tie_break(swap)) if swap.shadow_first.week < id.week => {
        tied = [swap.legacy_first, swap.shadow_first].map(one => model.bid(one).manager)
        expect tied.sorted() == pair.sorted()
        expect tie_changed_order(model, round_of(model, swap.shadow_first), pair, id.week)
      }
      else => {}
    }
  }
}

fn round_of(model: Model, id: BidId) -> RoundId {
  RoundId { week: id.week, amount: model.bid(id).amount }
}

fn claim_changed_order(model: Model, id: BidId, pair: [Text], until: Size) -> Bool {
  at = round_of(model, id)
  stays_swapped(model, at, pair, until) and model.wins_matter(model.bid(id).manager, at, pair)
}

// The same wins would have left the other order, had the tie gone by the night's opening one.
fn tie_changed_order(model: Model, at: RoundId, pair: [Text], until: Size) -> Bool {
  round = model.round(:shadow, at, pair)
  stays_swapped(model, at, pair, until)
    and model.play(round, round.wins) == round.after
    and model.play(ModelRound { ..round, order_used: :when_night_began }, round.wins) != round.after
}

// The leagues have the two in opposite orders after this round, and keep them so until that week.
fn stays_swapped(model: Model, at: RoundId, pair: [Text], until: Size) -> Bool {
  orders = Side.all.map(side => model.round(side, at, pair).after)
  at.week < until and orders[0] != orders[1] and every week in at.week + 1..=until {
    Side.all.map(side => order_in(model.night(side, week).opening, pair)) == orders
  }
}

test "a second look is blamed only if the old league still had a way to the claim" (seed: u64) {
  set_time_limit(120s)
  for season in seasons_with_doubtful_second_looks(seed) {
    model = Model.of(season)
    for difference in Comparison.of(season).differences {
      if difference.cause is :rule(:second_look(id)) { expect could_be_rescued(model, id) }
    }
  }
}

// When the old module refused this bid, its manager could pay both for it and for another, whose
// player was still to be had, and which would have mended what was wrong.
fn could_be_rescued(model: Model, id: BidId) -> Bool {
  (season, bid, night) = (model.season, model.bid(id), model.legacy[id.week])
  turn = night.first_turn(id.index)
  so_far = night.turns[..=night.time_of(id.index)]
  season.weeks[id.week].any(other => {
    mends = match turn.refusal {
      some(:drop_missing) => bid.drop == other.player
      some(:roster(:too_few(position))) => season.players[other.player] == position
      some(:roster(:too_many(position))) => other.drop.map(drop => season.players[drop]) == position
      else => false
    }

    mends
      and other.manager == bid.manager
      and so_far.all(earlier => owner_in(earlier.before, other.player) is none)
      and bid.amount + other.amount + 2 * season.fee <= team_in(turn.before, bid.manager).budget
  })
}
