import ./replay { replay }

test "a seed always gives the same season, and another seed gives another" {
  expect invent(1) == invent(1) and invent(1) != invent(2)
}

test "every invented bid makes sense in the old league when it's made" (seed: Int) {
  set_time_limit(120s)
  weeks = replay(invent(seed))
  expect weeks.size == 14
  for week in weeks {
    opening = week.legacy.opening
    for bid in week.legacy.bids {
      expect not opening.owners.has(bid.player) and opening.can_drop(bid) and opening.can_pay(bid)
    }
  }
}
