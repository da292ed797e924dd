import ./generators { season_of_blind_bids, seasons_with_fees }
import ./helpers { bid, positions, teams, tie_for_ames }
import ./league { Bid, Dollars }
import ./replay { replay }

fn trace(take weeks: List<List<Bid>>, fee: Dollars = 0) -> List<Difference> {
  season = Season(positions(), teams(), weeks, fee)
  find(season, replay(season))
}

fn id(week: Size, index: Size) -> BidId { BidId { week, index } }

fn causes_after_tie(take bids: List<Bid>) -> List<Cause> {
  trace([tie_for_ames(), bids])[2..].map(difference => difference.cause)
}

test "a bid that loses under both isn't a difference" {
  expect trace([[bid("Ada", 5, "RB Ames"), bid("Ben", 5, "RB Ames")]]).is_empty()
  expect trace([tie_for_ames() + [bid("Cy", 1, "RB Ames")]]).size == 2
}

test "both sides of a tie begin with the tie-break" {
  origin = Origin.tie_break(Swap { legacy_first: id(0, 1), shadow_first: id(0, 2) })
  expect trace([tie_for_ames()]) == [
    Difference { id: id(0, 1), won_under: :legacy, cause: :rule(origin), origin },
    Difference { id: id(0, 2), won_under: :shadow, cause: :rule(origin), origin },
  ]
}

test "a tie spreads through a drop, a budget or a roster spot" {
  expect causes_after_tie([bid("Ada", 1, "RB Bell", "RB Ames")]) == [:follows(0)]
  expect causes_after_tie([bid("Ben", 96, "WR Dunn", "WR 1 of Ben")]) == [:follows(1)]
  expect causes_after_tie([bid("Ada", 1, "WR Dunn")]) == [:follows(0)]
  expect causes_after_tie([bid("Ben", 1, "RB Bell", "WR 1 of Ben")]) == [:follows(1)]
}

test "a tie spreads to a manager who had no part in it" {
  bids = [bid("Cy", 1, "RB Bell"), bid("Ada", 2, "RB Bell", "RB Ames")]
  expect causes_after_tie(bids) == [:follows(0), :follows(2)]
}

test "a tie spreads through a player who was dropped in only one league" {
  found = trace([tie_for_ames(), [bid("Ada", 1, "RB Bell", "RB Ames")], [bid("Cy", 1, "RB Ames")]])
  expect found[3].id == id(2, 0) and found[3].cause == :follows(2)
  expect found[3].origin == found[0].origin
}

test "a tie spreads through the priority order" {
  bids = [bid("Ada", 1, "K Eng", "K 1 of Ada"), bid("Ben", 1, "K Eng", "K 1 of Ben")]
  expect causes_after_tie(bids) == [:follows_in_priority(1), :follows_in_priority(1)]
}

test "where an earlier difference and tonight's win each turn a tie, the earlier one is named" {
  // Ben opens behind Ada in the new league, and winning Dunn would have put him there anyway.
  bids = [
    bid("Ben", 9, "WR Dunn", "WR 1 of Ben"),
    bid("Ada", 1, "K Eng", "K 1 of Ada"),
    bid("Ben", 1, "K Eng", "K 1 of Ben"),
  ]
  expect causes_after_tie(bids) == [:follows_in_priority(1), :follows_in_priority(1)]
}

test "the cause is the difference that mattered, and not just the manager's latest" {
  found = trace([tie_for_ames(), [bid("Ada", 1, "K Eng")], [bid("Ada", 1, "RB Bell", "RB Ames")]])
  expect found.map(difference => difference.cause)[2..] == [:follows(0), :follows(0)]
}

test "a win that cost nothing isn't why a budget fell short" {
  bids = [bid("Ben", 0, "RB Bell", "RB Ames")]
  found = trace([tie_for_ames(), bids, [bid("Ben", 96, "WR Dunn", "WR 1 of Ben")]])
  expect found.map(difference => difference.cause)[2..] == [:follows(1), :follows(1)]
}

test "the fee on a win of $0 can be why a budget fell short" {
  bids = [bid("Ben", 0, "RB Bell", "RB Ames")]
  found = trace([tie_for_ames(), bids, [bid("Ben", 90, "WR Dunn", "WR 1 of Ben")]], fee: 2)
  expect found.map(difference => difference.cause)[2..] == [:follows(1), :follows(2)]
}

// After `tie_for_ames`, the tie costs Ben $2 more for Eng, and a second look then wins him Fox.
fn costly_second_look(amount: Dollars) -> List<Bid> {
  [bid("Ben", amount, "QB Fox", "K Eng"), bid("Ben", 2, "K Eng", "RB Ames")]
}

test "of two origins that cost the same, the later win is the one that was awarded later" {
  too_dear = bid("Ben", 90, "WR Dunn", "WR 1 of Ben")
  expect trace([tie_for_ames(), costly_second_look(7), [too_dear]])[4].cause == :follows(2)
  expect trace([tie_for_ames(), costly_second_look(6), [too_dear]])[4].cause == :follows(3)
}

test "a tie for different players changes no result, but can settle a later one" {
  found = trace([
    [bid("Ada", 9, "WR Cole", "WR 1 of Ada"), bid("Ada", 5, "RB Ames"), bid("Ben", 5, "RB Bell")],
    [bid("Ada", 1, "K Eng", "K 1 of Ada"), bid("Ben", 1, "K Eng", "K 1 of Ben")],
  ])

  cause = Cause.rule(:tie_break(Swap { legacy_first: id(0, 1), shadow_first: id(0, 2) }))
  expect found.map(difference => (difference.id, difference.cause))
    == [(id(1, 0), cause), (id(1, 1), cause)]
}

test "an equal bid that had its turn first, and was refused, didn't lose a tie" {
  found = trace([
    tie_for_ames() + [bid("Cy", 1, "WR Dunn", "WR 1 of Cy")],
    [
      bid("Ada", 1, "RB Bell", "RB Ames"),
      bid("Ada", 1, "K Eng", "K 1 of Ada"),
      bid("Cy", 1, "RB Bell"),
    ],
  ])

  expect found[2..].map(difference => (difference.id, difference.cause))
    == [(id(1, 0), :follows(0)), (id(1, 2), :follows(2))]
}

test "a second look is an origin of its own" {
  found = trace([
    [bid("Ada", 9, "RB Ames", "K 1 of Ada"), bid("Ada", 2, "K Eng"), bid("Ben", 1, "RB Ames")],
  ])
  expect found.map(difference => difference.cause) == [:rule(:second_look(id(0, 0))), :follows(0)]
}

test "a second look is an origin even if the win that it waited for came from a tie" {
  found = trace([tie_for_ames() + [bid("Ben", 8, "RB Bell", "RB Ames")]])
  expect found[0].id == id(0, 3) and found[0].cause == :rule(:second_look(id(0, 3)))
}

// Each of these bids waits for a second kicker in the new league. In the old one, the tie has put
// something in its way that a kicker wouldn't move.
test "a second look isn't the cause where going back wouldn't have helped the old module" {
  kicker = bid("Cy", 2, "K Eng")
  owned = trace([
    tie_for_ames(),
    [bid("Ben", 1, "RB Bell", "RB Ames")],
    [bid("Cy", 9, "RB Ames", "K 1 of Cy"), kicker],
  ])
  expect owned[3].id == id(2, 0) and owned[3].cause == :follows(2)

  outbid = [bid("Ada", 10, "RB Bell", "RB Ames"), bid("Cy", 9, "RB Bell", "K 1 of Cy"), kicker]
  expect causes_after_tie(outbid) == [:follows(0), :follows(2)]

  // Ames has left Ada with too little money for Fox, and no room for Bell.
  stopped = each(bid("Ada", 90, "QB Fox", "K 1 of Ada"), bid("Ada", 9, "RB Bell", "K 1 of Ada"))
  expect causes_after_tie([stopped, bid("Ada", 0, "K Eng", "WR 2 of Ada")]) == [:follows(0)]
}

test "a second look isn't the cause if the old league had given away the player that it waited for" {
  waiting = [bid("Cy", 4, "QB Fox", "RB Bell"), bid("Cy", 1, "RB Bell")]
  expect causes_after_tie(waiting + [bid("Ada", 5, "RB Bell", "RB Ames")])[1] == :follows(2)

  // Ames is free in the new league alone.
  for_ames = [bid("Cy", 4, "QB Fox", "RB Ames"), bid("Cy", 1, "RB Ames")]
  found = trace([tie_for_ames(), [bid("Ben", 1, "RB Bell", "RB Ames")], for_ames])
  expect found[3].id == id(2, 0) and found[3].cause == :follows(2)
}

test "a second look is still the cause if another win in the old league would have done as well" {
  // Cy has to drop a running back to make room for Bell. He does so for Fox in the new league. In
  // the old one Ada takes Fox, and he does so for Eng.
  found = trace([
    tie_for_ames(),
    [bid("Ben", 1, "WR Dunn", "RB 1 of Ben")],
    [bid("Cy", 1, "RB 1 of Ben")],
    [
      bid("Ada", 5, "QB Fox", "RB Ames"),
      bid("Cy", 4, "RB Bell", "WR 1 of Cy"),
      bid("Cy", 2, "QB Fox", "RB 1 of Cy"),
      bid("Cy", 1, "K Eng", "RB 1 of Cy"),
    ],
  ])

  expect found[3].id == id(3, 1) and found[3].cause == :rule(:second_look(id(3, 1)))
}

test "a second look isn't the cause if the old league couldn't have paid for both wins" {
  // Ames has left Ada with $86 in the old league.
  dunn = bid("Ada", 1, "WR Dunn", "WR 2 of Ada")
  expect causes_after_tie([bid("Ada", 86, "K Eng", "WR Dunn"), dunn]) == [:follows(0)]
  expect causes_after_tie([bid("Ada", 85, "K Eng", "WR Dunn"), dunn])
    == [:rule(:second_look(id(1, 0)))]
}

// After `tie_for_ames`, Ben wins Bell in both leagues. But in the new one he has too many running
// backs until he drops Ames, so that takes a second look.
fn delayed_win() -> List<Bid> {
  [bid("Ben", 5, "RB Bell", "WR 1 of Ben"), bid("Ben", 1, "QB Fox", "RB Ames")]
}

test "a win that was only delayed passes on its cause to a bid that depended on it" {
  bids = delayed_win() + [bid("Ben", 4, "WR Dunn", "RB Bell"), bid("Cy", 2, "WR Dunn")]
  found = trace([tie_for_ames(), bids])
  expect found[2].id == id(1, 2) and found[2].cause == :follows(1)
}

test "a delayed win's cause is what held it up, and not the manager's latest difference" {
  bids = delayed_win() + [bid("Ben", 4, "WR Dunn", "RB Bell"), bid("Cy", 2, "WR Dunn")]
  found = trace([tie_for_ames(), [bid("Ben", 1, "K Eng")], bids])
  expect found[2].id == id(1, 0)
  expect found[3].id == id(2, 2) and found[3].cause == :follows(1)
}

test "a win that was only delayed isn't why a budget fell short" {
  // Ben wins Fox and Bell in the old league alone. In the new, his bid for Eng then waits for Fox.
  spending: List<Bid> = [bid("Ben", 20, "QB Fox"), bid("Ben", 20, "RB Bell", "WR 1 of Ben")]
  delayed: List<Bid> = [bid("Ben", 35, "K Eng", "QB Fox"), bid("Ben", 1, "QB Fox", "RB Ames")]
  too_dear = bid("Ben", 26, "WR Dunn", "WR 2 of Ben")
  found = trace([tie_for_ames(), spending, delayed + [too_dear]])
  expect found[4].id == id(2, 2) and found[4].cause == :follows(3)

  // This one takes the $25 that the delayed win left.
  old_only = bid("Ben", 25, "WR 1 of Ada", "RB Bell")
  again = trace([tie_for_ames(), spending, delayed + [old_only, Bid { ..too_dear, amount: 2 }]])
  expect again[5].id == id(2, 3) and again[5].cause == :follows(4)
}

test "a win that was only delayed passes on its cause to a later tie" {
  found = trace([
    tie_for_ames(),
    delayed_win() + [bid("Cy", 3, "K Eng", "K 1 of Cy")],
    [bid("Ben", 1, "WR Dunn", "WR 2 of Ben"), bid("Cy", 1, "WR Dunn", "WR 2 of Cy")],
  ])

  expect found[3..].map(difference => difference.cause)
    == [:follows_in_priority(1), :follows_in_priority(1)]
}

// After `tie_for_ames`, Cy is ahead of Ada in both leagues. These bids of theirs come after a win
// of Cy's. Returns why the two leagues then settle a tie between them differently.
fn cause_of_next_tie(bids: [Bid]) -> Cause {
  kickers = [bid("Ada", 1, "K Eng", "K 1 of Ada"), bid("Cy", 1, "K Eng", "K 1 of Cy")]
  found = trace([tie_for_ames(), [bid("Cy", 9, "WR Dunn", "WR 1 of Cy")] + bids, kickers])
  expect found[found.size - 1].id.week == 2
  found[found.size - 1].cause
}

test "a claim that a fallback replaced changes the order only if their amounts differ" {
  cy = bid("Cy", 5, "QB Fox")
  first_choice = bid("Ada", 5, "RB Bell", "RB Ames")
  swap = Swap { legacy_first: id(1, 1), shadow_first: id(1, 3) }
  expect cause_of_next_tie([cy, first_choice, bid("Ada", 5, "RB Bell")]) == :rule(:tie_break(swap))

  // Here it's the old league that needs the fallback.
  expect cause_of_next_tie([cy, bid("Ada", 5, "RB Bell"), first_choice])
    == :rule(:tie_break(Swap { ..swap, shadow_first: id(1, 2) }))
  expect cause_of_next_tie([cy, bid("Ada", 6, "RB Bell"), first_choice]) == :follows_in_priority(3)
}

test "a lost second win at one amount is blamed if it would have come last" {
  ada = [bid("Ada", 5, "WR 1 of Ada", "WR 2 of Ada"), bid("Ada", 5, "RB Bell", "RB Ames")]
  cy = bid("Cy", 5, "QB Fox")
  expect cause_of_next_tie(ada + [cy]) == :follows_in_priority(2)
}

test "a wait isn't blamed for the order if the win that it waited for had another cause" {
  // Ames holds up Ben's bid for Bell. But he ends behind Cy by winning Fox, whom a second look has
  // made Cy miss.
  found = trace([
    tie_for_ames(),
    [
      bid("Ben", 5, "RB Bell", "WR 1 of Ben"),
      bid("Cy", 4, "WR Dunn", "K Eng"),
      bid("Cy", 3, "K Eng"),
      bid("Cy", 2, "QB Fox", "K Eng"),
      bid("Ben", 1, "QB Fox", "RB 1 of Ben"),
    ],
    [bid("Ben", 1, "WR 1 of Ada", "WR 2 of Ben"), bid("Cy", 1, "WR 1 of Ada", "WR 2 of Cy")],
  ])

  expect found[4].id == id(1, 4) and found[4].origin == :second_look(id(1, 1))
  expect found[5..].map(difference => difference.cause)
    == [:follows_in_priority(4), :follows_in_priority(4)]
}

// Checks a season's differences against the nights' own records.
fn check_differences(season: Season) {
  weeks = replay(season)
  found = find(season, weeks)
  for week, nights in weeks {
    for index in 0..nights.legacy.bids.size {
      winners = Side.all.filter(side => nights.night(side).awards().has(index))
      listed =
        found.filter(each_one => each_one.id == id(week, index)).map(each_one => each_one.won_under)
      expect listed == if winners.size == 1 { winners } else { [] }
    }
  }

  for position, difference in found {
    match difference.cause {
      :follows(earlier) | :follows_in_priority(earlier) => expect earlier < position
      :rule(:second_look(late)) => expect late == difference.id and difference.won_under == :shadow
      :rule(:tie_break(swap)) => check_swap(weeks[swap.legacy_first.week], swap)
    }
  }
}

// The bids are equal, and the manager who was ahead under both had since won in the new league.
fn check_swap(week: Week, swap: Swap) {
  bids = week.legacy.bids
  (ahead, behind) = (bids[swap.legacy_first.index], bids[swap.shadow_first.index])
  expect swap.legacy_first.week == swap.shadow_first.week and ahead.amount == behind.amount
  for side in Side.all {
    opening = week.night(side).opening
    expect opening.place(ahead.manager) < opening.place(behind.manager)
  }

  awards = week.shadow.awards()
  position = awards.find(swap.shadow_first.index) else panic("it didn't win")
  expect awards[..position].any(index => bids[index].manager == ahead.manager)
}

test "every changed result is listed once, with a cause that came before it" (seed: u64) {
  check_differences(season_of_blind_bids(seed))
}

test "a fee leads to the same differences as adding it to every bid by hand" (seed: u64) {
  for season in seasons_with_fees(seed) {
    raised = season.weeks.map(bids => {
      bids.map(offer => Bid { ..offer, amount: offer.amount + season.fee })
    })

    by_hand = Season(season.players, season.teams, raised)
    expect find(season, replay(season)) == find(by_hand, replay(by_hand))
  }
}
