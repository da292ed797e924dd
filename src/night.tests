import ./helpers { bid, teams }

test "an award stands in the way of bids for the same player, drop or money" {
  var night = Night(League.of(teams()), [
    bid("Ada", 60, "RB Ames", "RB 1 of Ada"),
    bid("Ben", 70, "RB Ames"),
    bid("Ada", 10, "RB Bell", "RB 1 of Ada"),
    bid("Ada", 41, "WR Cole"),
    bid("Ada", 40, "WR Cole"),
  ])

  expect night.obstacle(each(0..5)) is none
  night.award(0)
  expect night.awards() == [0] and night.has_won(0) and not night.has_won(1)
  expect night.obstacle(1) == :taken(0)
  expect night.obstacle(2) == :drop_missing
  expect night.obstacle(3) == :over_budget(40)
  expect night.obstacle(4) is none
}

test "a player who is dropped can't be claimed until the next night" {
  bids = [bid("Ada", 9, "RB Ames", "RB 1 of Ada"), bid("Ben", 1, "RB 1 of Ada")]
  var night = Night(League.of(teams()), bids)
  night.award(0)
  expect night.obstacle(1) == :owned("Ada")
  expect Night(night.league, bids).obstacle(1) is none
}

test "a bid can't drop the player that it's for" {
  night = Night(League.of(teams()), [bid("Ada", 9, "RB Ames", "RB Ames")])
  expect night.obstacle(0) == :drop_missing
}

test "a refusal changes nothing in the league" {
  var night = Night(League.of(teams()), [bid("Ada", 101, "RB Ames", "RB 1 of Ada")])
  night.refuse(0, :over_budget(100))
  expect night.league == night.opening and not night.won_on_second_look(0)
}
