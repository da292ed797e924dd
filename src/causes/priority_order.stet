// Why two equal bids changed places: the new tie-break, or an earlier change to the priority order.
// NOTES.md gives the rule.
import /src/differences { BidId, Cause, Swap }
import /src/week { Side }
import ./refusal { cause_of_refusal }
import ./round { Round }
import ./trail { Trail }

// Two equal bids were taken in opposite orders. If the night began with their managers in the same
// order under both processings, the tie-break did that. Otherwise the cause lies further back.
pub fn cause_of_swap(trail: Trail, swap: Swap) -> Cause {
  pair = [trail.bid(swap.legacy_first).manager, trail.bid(swap.shadow_first).manager]
  opening = trail.weeks[swap.legacy_first.week].shadow.opening
  if opening.place(pair[0]) < opening.place(pair[1]) { return :rule(:tie_break(swap)) }

  for week in reverse 0..swap.legacy_first.week {
    if cause_of_order(trail, pair, week) is some(cause) { return cause }
  }

  panic("both leagues start in the same order")
}

// The pair ends this week in its order under the old module, and the other way round under the new
// processing. Returns none if that's because of how they began the week.
fn cause_of_order(trail: Trail, pair: [Text], week: Size) -> Cause? {
  nights = trail.weeks[week]
  bids = nights.legacy.bids
  wins = Side.all.flat_map(side => pair.flat_map(manager => nights.night(side).awards_to(manager)))

  // Whoever won last is behind, so this goes back from the lowest amount.
  for amount in Set.of(wins.map(index => bids[index].amount)).keys().sorted() {
    legacy = Round.of(nights.legacy, pair, amount, :when_night_began)
    shadow = Round.of(nights.shadow, pair, amount, trail.rules.order_used(week, amount))
    deciding = [legacy.deciding_win(shadow), shadow.deciding_win(legacy)]
    changed = deciding.filter_map(win => trail.position_of(BidId { week, index: try win }))
    if changed.max() is some(at) {
      return :follows_in_priority(holdup_behind(trail, at) else at)
    }

    if not (legacy.both_won() and shadow.both_won()) { continue }

    // Both won at this amount in both leagues, so it's the order of their turns that differed.
    if shadow.opening != legacy.opening { return none }

    (later, earlier) = shadow.swapped_wins(legacy)
    return :rule(:tie_break(Swap {
      legacy_first: BidId { week, index: later },
      shadow_first: BidId { week, index: earlier },
    }))
  }

  none
}

// If the manager's last win that night was only delayed, returns what held it up, so long as that
// also brought about this difference. A wait alone changes nobody's place.
fn holdup_behind(trail: Trail, position: Size) -> Size? {
  difference = trail.found[position]
  week = trail.weeks[difference.id.week]
  last = try week.shadow.awards_to(trail.bid(difference.id).manager).last()
  if not (week.legacy.has_won(last) and week.shadow.won_on_second_look(last)) { return none }

  holdup = cause_of_refusal(trail, BidId { ..difference.id, index: last }, :shadow)
  if difference.cause == :follows(holdup) { holdup } else { none }
}
