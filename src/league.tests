fn three_teams(fee: Dollars = 0) -> League {
  League.of(
    [
      Team { manager: "Ada", budget: 100, roster: ["Ames", "Bell"] },
      Team { manager: "Ben", budget: 5, roster: ["Cole"] },
      Team { manager: "Cy", budget: 0, roster: [] },
    ],
    fee,
  )
}

test "an award swaps the players, charges the bid and sends the winner to the back" {
  var league = three_teams()
  league.award(Bid { manager: "Ada", player: "Dunn", amount: 30, drop: "Ames" })
  expect league.roster("Ada").sorted() == ["Bell", "Dunn"] and league.roster("Ben") == ["Cole"]
  expect league.budget("Ada") == 70 and league.budget("Ben") == 5
  expect league.priority == ["Ben", "Cy", "Ada"] and league.place("Ada") == 2
}

test "a manager can spend the whole budget, and no more" {
  league = three_teams()
  expect league.can_pay(Bid { manager: "Ben", player: "Dunn", amount: 5 })
  expect not league.can_pay(Bid { manager: "Ben", player: "Dunn", amount: 6 })
  expect league.can_pay(Bid { manager: "Cy", player: "Dunn", amount: 0 })
}

test "an award charges its winner the fee, even for a bid of $0" {
  var league = three_teams(fee: 2)
  league.award(Bid { manager: "Ada", player: "Dunn", amount: 30 })
  league.award(Bid { manager: "Ada", player: "Eng", amount: 0 })
  expect league.budget("Ada") == 66 and league.budget("Ben") == 5
}

test "a budget has to cover the bid and the fee, however large they are" {
  league = three_teams(fee: 2)
  expect league.can_pay(Bid { manager: "Ben", player: "Dunn", amount: 3 })
  expect not league.can_pay(Bid { manager: "Ben", player: "Dunn", amount: 4 })
  expect not league.can_pay(Bid { manager: "Cy", player: "Dunn", amount: 0 })

  most = Int.max_value()
  expect not three_teams(fee: most).can_pay(Bid { manager: "Cy", player: "Dunn", amount: most })
}

test "managers can drop only their own players" {
  league = three_teams()
  expect league.can_drop(Bid { manager: "Ben", player: "Dunn", amount: 1, drop: "Cole" })
  expect not league.can_drop(Bid { manager: "Ben", player: "Dunn", amount: 1, drop: "Ames" })
  expect not league.can_drop(Bid { manager: "Ben", player: "Dunn", amount: 1, drop: "Eng" })
}

test "a league can't start with a player or a manager twice" {
  ada = Team { manager: "Ada", budget: 1, roster: ["Ames"] }
  expect League.of([ada, Team { ..ada, manager: "Ben" }]) fails :player_twice("Ames")
  expect League.of([Team { ..ada, roster: ["Ames", "Ames"] }]) fails :player_twice("Ames")
  expect League.of([ada, Team { ..ada, roster: [] }]) fails :manager_twice("Ada")
}
