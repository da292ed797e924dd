// Nights worked by hand. replay.tests compares drawn ones with the model.
import ./helpers { bid, positions, teams, tie_for_ames }

fn new_night(bids: [Bid]) -> Night { process(League.of(teams()), bids, positions()) }

test "a night with no bids changes nothing" { expect new_night([]).league == League.of(teams()) }

test "the highest bid wins, and only its player is dropped" {
  night =
    new_night([bid("Ada", 5, "RB Ames", "RB 1 of Ada"), bid("Cy", 6, "RB Ames", "RB 1 of Cy")])
  expect night.awards() == [1] and night.refusals[0] == :taken(1)
  expect night.league.owners.get("RB 1 of Ada") == "Ada" and night.league.budget("Ada") == 100
  expect not night.league.owners.has("RB 1 of Cy") and night.league.budget("Cy") == 94
}

test "a tie goes to the manager who is ahead" {
  expect new_night([bid("Ben", 5, "RB Ames"), bid("Ada", 5, "RB Ames")]).awards() == [1]
}

test "a manager who has just won is at the back for the next tie" {
  night = new_night(tie_for_ames())
  expect night.awards() == [0, 2] and night.league.priority == ["Cy", "Ada", "Ben"]
}

test "rank orders a manager's equal bids, but a higher bid goes first" {
  expect new_night([bid("Ada", 5, "RB Bell"), bid("Ada", 5, "RB Ames")]).awards() == [0]
  expect new_night([bid("Ada", 5, "RB Bell"), bid("Ada", 6, "RB Ames")]).awards() == [1]
}

test "a fallback with the same drop wins only if the first choice is lost" {
  choices = [bid("Ada", 9, "RB Ames", "RB 1 of Ada"), bid("Ada", 4, "RB Bell", "RB 1 of Ada")]
  expect new_night(choices).awards() == [0] and new_night(choices).refusals[1] == :drop_missing
  expect new_night(choices + [bid("Cy", 10, "RB Ames")]).awards() == [2, 1]
}

test "a refused bid wins once an award makes its roster legal" {
  night = new_night([
    bid("Ada", 9, "RB Ames", "K 1 of Ada"),
    bid("Ada", 2, "K Eng"),
    bid("Ben", 1, "RB Ames"),
  ])
  expect night.awards() == [1, 0] and night.won_on_second_look(0)
  expect night.refusals[0] == :roster(:too_few(:k)) and night.refusals[2] == :taken(0)
}

test "a bid whose way is cleared, blocked and cleared again has waited for the last award" {
  // Once Ada has Ames, the bid for Bell needs a third receiver. Cole is one, until Fox replaces
  // him.
  night = new_night([
    bid("Ada", 20, "RB Ames", "WR 1 of Ada"),
    bid("Ada", 9, "QB Fox", "WR Cole"),
    bid("Ada", 8, "RB Bell", "WR 2 of Ada"),
    bid("Ada", 2, "WR Cole", "RB 1 of Ada"),
    bid("Ada", 1, "WR Dunn"),
  ])
  expect night.awards() == [0, 3, 1, 4, 2]
  expect night.cleared_by[1] == 3 and night.cleared_by[2] == 4
}

test "a refused bid doesn't hold its player while it waits" {
  night = new_night([
    bid("Ada", 9, "RB Ames", "K 1 of Ada"),
    bid("Ada", 2, "K Eng"),
    bid("Ben", 3, "RB Ames"),
  ])
  expect night.awards() == [2, 1]
}

test "a bid that leaves too little for the fee loses to a lower one, and costs nothing" {
  bids = [bid("Ada", 99, "RB Ames", "RB 1 of Ada"), bid("Ben", 98, "RB Ames")]
  night = process(League.of(teams(), fee: 2), bids, positions())
  expect night.awards() == [1] and night.refusals[0] == :over_budget(100)
  expect night.league.budget("Ada") == 100 and night.league.budget("Ben") == 0
}

test "a win on a second look pays the fee once, from what the earlier win left" {
  bids = [bid("Ada", 9, "RB Ames", "K 1 of Ada"), bid("Ada", 2, "K Eng")]
  enough = process(League.of(teams(budget: 21), fee: 5), bids, positions())
  expect enough.won_on_second_look(0) and enough.league.budget("Ada") == 0

  short = process(League.of(teams(budget: 20), fee: 5), bids, positions())
  expect short.awards() == [1] and short.league.budget("Ada") == 13
}

test "the largest budget can be spent, but only once" {
  most = Int.max_value()
  bids = [
    bid("Ada", most, "RB Ames", "RB 1 of Ada"),
    bid("Ada", most, "RB Bell"),
    bid("Ada", 0, "WR Cole"),
  ]
  night = process(League.of(teams(most)), bids, positions())
  expect night.awards() == [0, 2] and night.refusals[1] == :over_budget(0)
}
