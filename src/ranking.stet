// Turns each of a season's ties alone, and ranks them by what they change.
import unicode
import ./differences { changed_bids }
import ./layout { heading }
import ./league { budgets_off, players_elsewhere }
import ./legacy_season { legacy_nights }
import ./night { Night }
import ./season { Season }
import ./tie { TieId, ties_in }
import ./turned { leaves_a_trace, replay_turned }
import ./week { Week }

// What one tie changes. `changed` and `stale` count bids.
data Effect {
  tie: TieId,
  changed: Int,
  stale: Int,
  managers: Set<Text>,
  first_week: Size,
  players_elsewhere: Int,
  budgets_off: Int,
}

// With a manager, lists only the ties that change a bid of theirs.
pub fn ranking(season: Season, manager: Text?) -> Text {
  ties = ties_in(season.weeks).keys()
  listed = ranked(effects_of(season, ties), manager)
  summary = heading("What each tie changes alone") + "Listed: {listed.size} of {ties.size}.\n"
  if listed.is_empty() { summary } else { summary + "\n" + effect_table(listed) }
}

fn effects_of(season: Season, ties: [TieId]) -> List<Effect> {
  nights = legacy_nights(season)
  ties
    .filter(tie => leaves_a_trace(season, nights, tie))
    .filter_map(tie => Effect.of(tie, replay_turned(season, nights, tie)))
}

spec fn has_change(week: Week) -> Bool {
  any index in 0..week.legacy.bids.size { week.ends_differently(index) }
}

spec fn has_change_for(manager: Text, week: Week) -> Bool {
  any index, bid in week.legacy.bids { bid.manager == manager and week.ends_differently(index) }
}

fn Effect.of(tie: TieId, weeks: [Week]) -> Effect? {
  claim (result is not none) == any week in weeks { has_change(week) }
  claim if result is some(effect) {
    effect.tie == tie and every manager: Text {
      effect.managers.has(manager) == any week in weeks { has_change_for(manager, week) }
    }
  }

  var changed = 0, stale = 0, managers = Set<Text>(), first_week: Size? = none
  for number, week in weeks {
    invariant (first_week is not none) == any done in weeks[..number] { has_change(done) }
    invariant every manager: Text {
      managers.has(manager) == any done in weeks[..number] { has_change_for(manager, done) }
    }

    indexes = changed_bids(week)
    changed += indexes.size
    stale += indexes.count(index => is_stale(week.shadow, index))
    managers.extend(indexes.map(index => week.legacy.bids[index].manager))
    if first_week is none and not indexes.is_empty() { first_week = number }
  }

  end = try weeks.last()
  Effect {
    tie,
    changed,
    stale,
    managers,
    first_week: try first_week,
    players_elsewhere: players_elsewhere(end.legacy.league, end.shadow.league),
    budgets_off: budgets_off(end.legacy.league, end.shadow.league),
  }
}

// The bid lost, and named a player or a drop that didn't fit the rosters when its night began.
fn is_stale(night: Night, index: Size) -> Bool {
  bid = night.bids[index]
  not night.has_won(index)
    and (night.opening.owners.has(bid.player) or not night.opening.can_drop(bid))
}

spec fn may_precede(one: Effect, other: Effect) -> Bool {
  if one.changed != other.changed { return one.changed > other.changed }
  if one.tie.week != other.tie.week { return one.tie.week < other.tie.week }
  one.tie.amount >= other.tie.amount
}

fn ranked(effects: [Effect], manager: Text?) -> List<Effect> {
  claim if manager is none { is_permutation(result, effects) }
  claim every at in 1..result.size { may_precede(result[at - 1], result[at]) }

  effects
    .filter(effect => if manager is some(name) { effect.managers.has(name) } else { true })
    .sorted_by(effect => (-effect.changed, effect.tie.week, -effect.tie.amount))
}

fn effect_table(effects: [Effect]) -> Text {
  var rows: List<List<Text>> = [
    ["Tie", "Changed", "Stale", "Managers", "First week", "Players elsewhere", "Budgets off"],
  ]
  for effect in effects {
    rows.push([
      "{effect.tie}",
      "{effect.changed}",
      "{effect.stale}",
      "{effect.managers.size}",
      "{effect.first_week + 1}",
      "{effect.players_elsewhere}",
      "{effect.budgets_off}",
    ])
  }

  unicode.format_table(rows, rows[0].map(_ => unicode.Align.right))
}
