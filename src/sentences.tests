// Works out each sentence of a report from the model's turns, on drawn seasons. Only the causes
// come from the real code, and causes.tests checks those.
import ./account { account }
import ./comparison { Comparison }
import ./differences { BidId, Difference, Origin }
import ./generators { comparisons_ending_in_a_tie, seasons_of_each_kind }
import ./helpers { one_line }
import ./model { Model, model_ties, owner_in, place_in, team_in, team_refusal }
import ./overview { overview }
import ./week { Side }
import ./wording

// Each drawn season under the new processing, and with each of its ties turned.
fn drawn_comparisons(seed: u64) -> List<Comparison> {
  seasons_of_each_kind(seed).flat_map(season => {
    [Comparison.of(season)] + model_ties(season).map(tie => Comparison.of_tie(season, tie))
  })
}

test "every place, amount and player in an account is the true one" (seed: u64) {
  set_time_limit(300s)
  for compared in drawn_comparisons(seed) { check_accounts(compared) }
}

test "the story of a tie that changed the priority order is the true one" (seed: u64) {
  set_time_limit(300s)
  for compared in comparisons_ending_in_a_tie(seed) { check_accounts(compared) }
}

fn check_accounts(compared: Comparison) {
  model = Model.of(compared.season, compared.rules)
  for team in compared.season.teams {
    (_, some(below_heading)) =
      account(compared, team.manager).cut_text("-\n") else panic("it has a heading")
    expect one_line(below_heading) == true_account(model, compared.differences, team.manager)
  }
}

fn true_account(model: Model, found: [Difference], manager: Str) -> Text {
  var entries = List<Text>()
  for position, id in model.changed() {
    bid = model.bid(id)
    if bid.manager != manager { continue }

    choice = 1 + model.season.weeks[id.week][..id.index].count(other => other.manager == manager)
    drop = if bid.drop is some(dropped) { ", dropping {dropped}" } else { "" }
    entries.push(
      "#{position + 1} Week {id.week + 1}, choice {choice}: ${bid.amount} for {bid.player} "
        + "({bid.player.cut(' ').0}){drop} old: {true_outcome(model, :legacy, id)} "
        + "new: {true_outcome(model, :shadow, id)} why: {true_why(model, found[position])}"
    )
  }

  if entries.is_empty() { return "Every claim of yours ended the same way." }

  "{entries.size.with_noun("claim")} of yours ended differently. At the end of the season: "
    + "old: {true_final_team(model, :legacy, manager)} "
    + "new: {true_final_team(model, :shadow, manager)} {entries.join(" ")}"
}

fn true_final_team(model: Model, side: Side, manager: Str) -> Text {
  last_week = model.season.weeks.size - 1
  team = team_in(model.night(side, last_week).closing, manager)
  elsewhere = model.night(side.other(), last_week).closing
  only_here = team.roster.filter(player => owner_in(elsewhere, player) != manager).sorted()
  if only_here.is_empty() { return "You have ${team.budget} left." }
  "You have ${team.budget} left, and only here do you have {only_here.join(", ")}."
}

fn true_outcome(model: Model, side: Side, id: BidId) -> Text {
  bid = model.bid(id)
  turn = model.first_turn(side, id)
  refusal = turn.refusal else return "Won."
  reason = match refusal {
    :owned(owner) if owner == bid.manager => "You already had him."
    :owned(owner) => "He was already on {owner}'s roster."
    :taken(winner) => true_loss(model, side, id, winner)
    :drop_missing => "When its turn came, {bid.drop else "nobody"} wasn't yours to drop."
    :over_budget(_) => {
      budget = team_in(turn.before, bid.manager).budget
      fee = ", which doesn't cover the bid and the ${model.season.fee} fee"
      "When its turn came, you had only ${budget}{if budget < bid.amount { "" } else { fee }}."
    }
    :roster(:full) => "When its turn came, it would have left you with too many players."
    :roster(:too_few(position)) =>
      "When its turn came, it would have left you with too few players at {position.label}."
    :roster(:too_many(position)) =>
      "When its turn came, it would have left you with too many players at {position.label}."
  }

  if model.winners(id).has(side) { "Won on a second look. {reason}" } else { "Lost. {reason}" }
}

fn true_loss(model: Model, side: Side, id: BidId, winner: Size) -> Text {
  (bid, winning) = (model.bid(id), model.bid(BidId { week: id.week, index: winner }))
  if winning.manager == bid.manager {
    return "Another claim of yours had won him, for ${winning.amount}."
  }

  if winning.amount > bid.amount {
    return "{winning.manager} outbid you, with ${winning.amount}."
  }

  night = model.night(side, id.week)
  (moment, order) = match side {
    :legacy => ("when the night began", night.opening)
    :shadow if model.rules is :turned(tie) and (tie.week != id.week or tie.amount != bid.amount) =>
      ("when the night began", night.opening)
    :shadow => ("at that moment", night.turns[night.time_of_win(winner)].before)
  }

  (ahead, behind) = (place_in(order, winning.manager) + 1, place_in(order, bid.manager) + 1)
  expect winning.amount == bid.amount and ahead < behind
  "{winning.manager} bid the same, and {moment} was number {ahead} in the priority order. "
    + "You were number {behind}."
}

fn true_why(model: Model, difference: Difference) -> Text {
  (link, earlier) = match difference.cause {
    :rule(origin) => return true_story(model, origin)
    :follows(position) => ("It follows from", position)
    :follows_in_priority(position) => ("The priority order differed because of", position)
  }

  id = model.changed()[earlier]
  "{link} #{earlier + 1} (in week {id.week + 1}, {true_headline(model, id)}). "
    + "That goes back to {true_title(model, difference.origin)}."
}

fn true_headline(model: Model, id: BidId) -> Text {
  bid = model.bid(id)
  has_won = model.winners(id).has(:shadow)
  fate = fate_of(model, id)
  had_player = owner_in(model.shadow[id.week].opening, bid.player) == bid.manager
  adds = match (has_won, fate.has_player, had_player) {
    (true, _, _) => "gains {bid.player}"
    (false, true, true) => "already has {bid.player}"
    (false, true, false) => "gets {bid.player} by another claim"
    (false, false, _) => "misses {bid.player}"
  }

  dropped = bid.drop else return "{bid.manager} {adds}"
  drops = match (has_won, fate.loses_drop) {
    (true, _) => "drops {dropped}"
    (false, true) => "drops {dropped} by another claim"
    (false, false) => "doesn't drop {dropped}"
  }

  "{bid.manager} {adds} and {drops}"
}

fn true_title(model: Model, origin: Origin) -> Text {
  match origin {
    :tie_break(swap) => "the week {swap.shadow_first.week + 1} tie between "
      + "{model.bid(swap.legacy_first).manager} and {model.bid(swap.shadow_first).manager}"
    :second_look(id) => "the week {id.week + 1} second look at {model.bid(id).manager}'s claim"
  }
}

fn true_story(model: Model, origin: Origin) -> Text {
  match origin {
    :tie_break(swap) => true_tie_story(model, swap.legacy_first, swap.shadow_first)
    :second_look(id) => {
      bid = model.bid(id)
      expect Side.all.all(side => model.first_turn(side, id).refusal is not none)
      "In week {id.week + 1}, {bid.manager}'s bid for {bid.player} couldn't be met when its turn "
        + "came, and the old module never goes back to a claim. The new processing awarded it once "
        + "{bid.manager} had won {player_waited_for(model, id)}."
    }
  }
}

// The last player to be awarded while this bid still couldn't be met.
fn player_waited_for(model: Model, id: BidId) -> Text {
  night = model.shadow[id.week]
  award = night.turns[..night.time_of_win(id.index)].last_where(turn => {
    turn.refusal is none
      and team_refusal(turn.before, model.bid(id), model.season.players, model.season.fee)
        is not none
  }) else panic("it didn't wait")

  model.season.weeks[id.week][award.index].player
}

fn true_tie_story(model: Model, legacy_first: BidId, shadow_first: BidId) -> Text {
  (ahead, behind) = (model.bid(legacy_first), model.bid(shadow_first))
  shadow = model.night(:shadow, shadow_first.week)
  expect ahead.amount == behind.amount
  expect place_in(shadow.opening, ahead.manager) < place_in(shadow.opening, behind.manager)

  // A bid that had to wait took its place in the tie when it won.
  turn_behind = if shadow.awards().has(legacy_first.index) {
    shadow.time_of_win(legacy_first.index)
  } else {
    shadow.time_of(legacy_first.index)
  }

  expect shadow.time_of_win(shadow_first.index) < turn_behind

  offers = if ahead.player == behind.player {
    "{ahead.manager} and {behind.manager} both bid ${behind.amount} for {behind.player}."
  } else {
    "{ahead.manager} bid ${behind.amount} for {ahead.player}, and {behind.manager} bid the same "
      + "for {behind.player}, so the tie decided who ended further back in the priority order."
  }

  "In week {shadow_first.week + 1}, {offers} {ahead.manager} began the night ahead, which is all "
    + "that the old module looks at. But {ahead.manager} had since won "
    + "{last_player_won(model, ahead.manager, shadow_first)} and gone to the back, so the new "
    + "processing put {behind.manager} first."
}

// The model adds each player to the end of a roster.
fn last_player_won(model: Model, manager: Str, before_award: BidId) -> Text {
  night = model.night(:shadow, before_award.week)
  teams = night.turns[night.time_of_win(before_award.index)].before
  player = team_in(teams, manager).roster.last() else panic("a roster isn't empty")
  expect owner_in(night.opening, player) is none
  player
}

test "what a headline says of a player is what became of him in the new league" (seed: u64) {
  set_time_limit(300s)
  for compared in drawn_comparisons(seed) {
    model = Model.of(compared.season, compared.rules)
    for difference in compared.differences {
      bid = model.bid(difference.id)
      fate = fate_of(model, difference.id)
      headline = wording.headline(compared, difference)
      expect headline.contains(" misses {bid.player}") == not fate.has_player
      if bid.drop is some(dropped) {
        expect headline.contains(" drops {dropped}") == fate.loses_drop
        expect headline.contains(" doesn't drop {dropped}") == not fate.loses_drop
      }
    }
  }
}

// What happens to a bid's two players on its manager's new roster, at any time that night.
data Fate { has_player: Bool, loses_drop: Bool }

fn fate_of(model: Model, id: BidId) -> Fate {
  bid = model.bid(id)
  turns = model.shadow[id.week].turns
  Fate {
    has_player: turns.any(turn => {
      owner_in(turn.before, bid.player) == bid.manager
        or owner_in(turn.after, bid.player) == bid.manager
    }),
    loses_drop: bid.drop is some(dropped) and turns.any(turn => {
      owner_in(turn.before, dropped) == bid.manager and owner_in(turn.after, dropped) is none
    }),
  }
}

test "every number and link in the overview is the true one" (seed: u64) {
  set_time_limit(300s)
  for compared in drawn_comparisons(seed) {
    season = compared.season
    model = Model.of(season, compared.rules)
    var origins = List<Origin>()
    for difference in compared.differences { origins.push_unique(difference.origin) }

    change = match model.rules {
      :turned(tie) => "Turning only tie {tie.week + 1}:{tie.amount}"
      :new_processing => "The new processing"
    }

    fee = if season.fee == 0 {
      ""
    } else {
      " Each winning claim also costs a fee of ${season.fee}."
    }

    expected = "Waiver night replayed 3 managers, {season.weeks.size} weeks, "
      + "{model.ids().size.with_noun("claim")}.{fee} {change} changes the result of "
      + "{model.changed().size.with_noun("claim")}. How far apart the two leagues are after each "
      + "week Week Claims Changed Players elsewhere Budgets off Priority order "
      + List.filled_by(season.weeks.size, week => true_drift(model, week)).join(" ")
      + origins.map(origin => true_spread(model, compared.differences, origin)).join("")

    lines = overview(compared).lines().filter(line => not line.starts_with("---"))
    expect one_line(lines.join(" ")) == expected
  }
}

fn true_drift(model: Model, week: Size) -> Text {
  (legacy, shadow) = (model.legacy[week].closing, model.shadow[week].closing)
  changed = model.changed().count(id => id.week == week)
  moved = model.season.players.count((name, _) => owner_in(legacy, name) != owner_in(shadow, name))
  budgets = legacy.count(team => team.budget != team_in(shadow, team.manager).budget)
  is_same = legacy.map(team => team.manager) == shadow.map(team => team.manager)
  "{week + 1} {model.season.weeks[week].size} {changed} {moved} {budgets} "
    + if is_same { "same" } else { "differs" }
}

fn true_spread(model: Model, found: [Difference], origin: Origin) -> Text {
  var rows = List<Text>(), managers = Set<Text>()
  for position, id in model.changed() {
    if found[position].origin != origin { continue }

    link = match found[position].cause {
      :rule(_) => ""
      :follows(earlier) | :follows_in_priority(earlier) => " from #{earlier + 1}"
    }

    rows.push("#{position + 1} week {id.week + 1}{link} {true_headline(model, id)}")
    managers.add(model.bid(id).manager)
  }

  " What came of {true_title(model, origin)} {true_story(model, origin)} That changes "
    + "{rows.size.with_noun("claim")}, for {managers.size.with_noun("manager")}. "
    + "Under the new processing: {rows.join(" ")}"
}
