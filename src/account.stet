// One manager's account of the claims that ended differently.
import ./commissioner { Refusal }
import ./comparison { Comparison }
import ./differences { BidId, Difference }
import ./layout { heading, paragraph }
import ./week { Side }
import ./wording { headline, origin_story, origin_title }

pub fn account(comparison: Comparison, manager: Str) -> Text {
  // It ends with an entry for each of the manager's differences, or says that there are none.
  claim if comparison.differences_of(manager).is_empty() {
    result.ends_with("Every claim of yours ended the same way.\n")
  } else {
    result.ends_with(
      comparison.differences_of(manager).map(position => entry(comparison, position)).join("\n")
    )
  }

  entries = comparison.differences_of(manager).map(position => entry(comparison, position))
  scope = if comparison.rules is :turned(tie) { ", with only tie {tie} turned" } else { "" }
  title = heading("Account for {manager}{scope}")
  if entries.is_empty() { return title + "Every claim of yours ended the same way.\n" }

  title
    + "{entries.size.with_noun("claim")} of yours ended differently. At the end of the season:\n"
    + Side.all.map(side => final_team(comparison, manager, side)).join("")
    + "\n"
    + entries.join("\n")
}

fn final_team(comparison: Comparison, manager: Str, side: Side) -> Text {
  here = comparison.final_league(side)
  elsewhere = comparison.final_league(side.other()).roster(manager)
  only_here = here.roster(manager).filter(player => not elsewhere.has(player)).sorted()
  players = if only_here.is_empty() {
    ""
  } else {
    ", and only here do you have {only_here.join(", ")}"
  }

  paragraph("  {side.label}: ", "You have ${here.budget(manager)} left{players}.")
}

fn entry(comparison: Comparison, position: Size) -> Text {
  difference = comparison.differences[position]
  id = difference.id
  bid = comparison.bid(id)
  rank = comparison.season.weeks[id.week][..=id.index].count(other => other.manager == bid.manager)
  player = "{bid.player} ({comparison.season.players[bid.player].label})"
  drop = if bid.drop is some(dropped) { ", dropping {dropped}" } else { "" }

  "#{position + 1} Week {id.week + 1}, choice {rank}: ${bid.amount} for {player}{drop}\n"
    + Side.all.map(side => paragraph("  {side.label}: ", outcome(comparison, id, side))).join("")
    + paragraph("  why: ", explanation(comparison, difference))
}

fn outcome(comparison: Comparison, id: BidId, side: Side) -> Text {
  night = comparison.weeks[id.week].night(side)
  refusal = night.refusals.get(id.index) else return "Won."
  verdict = if night.has_won(id.index) { "Won on a second look." } else { "Lost." }
  "{verdict} {reason(comparison, id, side, refusal)}"
}

fn reason(comparison: Comparison, id: BidId, side: Side, refusal: Refusal) -> Text {
  bid = comparison.bid(id)
  match refusal {
    :owned(owner) if owner == bid.manager => "You already had him."
    :owned(owner) => "He was already on {owner}'s roster."
    :taken(winner) => how_taken(comparison, id, side, winner)
    :drop_missing =>
      "When its turn came, {bid.drop else panic("it has a drop")} wasn't yours to drop."
    :over_budget(left) if left >= bid.amount =>
      "When its turn came, you had only ${left}, which doesn't cover the bid and the "
        + "${comparison.season.fee} fee."
    :over_budget(left) => "When its turn came, you had only ${left}."
    :roster(fault) => "When its turn came, it would have left you with {fault.description()}."
  }
}

fn how_taken(comparison: Comparison, id: BidId, side: Side, winner: Size) -> Text {
  bid = comparison.bid(id)
  winning = comparison.bid(BidId { week: id.week, index: winner })
  if winning.manager == bid.manager {
    return "Another claim of yours had won him, for ${winning.amount}."
  }

  if winning.amount > bid.amount {
    return "{winning.manager} outbid you, with ${winning.amount}."
  }

  night = comparison.weeks[id.week].night(side)
  (moment, order) = match comparison.order_used(id, side) {
    :at_that_moment => ("at that moment", night.priority_before(winner))
    :when_night_began => ("when the night began", copy night.opening.priority)
  }

  "{winning.manager} bid the same, and {moment} was number {number_in(order, winning.manager)} in "
    + "the priority order. You were number {number_in(order, bid.manager)}."
}

fn number_in(order: [Text], manager: Str) -> Int {
  1 + (order.find(manager) else panic("every manager is in the priority order"))
}

fn explanation(comparison: Comparison, difference: Difference) -> Text {
  beginning = "That goes back to {origin_title(comparison, difference.origin)}."
  match difference.cause {
    :rule(origin) => origin_story(comparison, origin)
    :follows(earlier) => "It follows from {reference(comparison, earlier)}. {beginning}"
    :follows_in_priority(earlier) =>
      "The priority order differed because of {reference(comparison, earlier)}. {beginning}"
  }
}

fn reference(comparison: Comparison, position: Size) -> Text {
  difference = comparison.differences[position]
  "#{position + 1} (in week {difference.id.week + 1}, {headline(comparison, difference)})"
}
