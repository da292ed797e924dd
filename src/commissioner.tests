// These tests call the real Python module.
import random
import ./helpers { bid, positions, teams }
import ./model { model_fault }

fn old_night(bids: [Bid]) -> Results {
  var old_league = OldLeague.open(positions(), teams(), fee: 0)
  old_league.process(bids)
}

fn roster_of(counts: [Size]) -> List<Position> {
  Position.all.flat_map(position => List.filled(counts[Int(position)], position))
}

test "the roster check limits the size and each position" {
  expect Commissioner.check_roster(roster_of([1, 2, 2, 1, 1])) is none
  expect Commissioner.check_roster(roster_of([1, 4, 3, 1, 1])) is none
  expect Commissioner.check_roster(roster_of([1, 4, 4, 1, 1])) == :full
  expect Commissioner.check_roster(roster_of([1, 5, 2, 1, 1])) == :too_many(:rb)
  expect Commissioner.check_roster(roster_of([3, 2, 2, 1, 1])) == :too_many(:qb)
  expect Commissioner.check_roster(roster_of([1, 2, 1, 1, 1])) == :too_few(:wr)
  expect Commissioner.check_roster(roster_of([1, 2, 2, 1, 0])) == :too_few(:k)
}

test "the roster check gives the model's answer for every mix of positions, in any order" {
  var rng = random.new(1)
  for mix in 0..6.pow(5) {
    var roster = roster_of(List.filled_by(5, digit => mix / 6.pow(digit) % 6))
    expect Commissioner.check_roster(roster) == model_fault(roster)
    rng.shuffle(edit roster)
    expect Commissioner.check_roster(roster) == model_fault(roster)
  }
}

test "the highest bid wins, pays, drops its player and goes to the back" {
  var old_league = OldLeague.open(positions(), teams(), fee: 0)
  bids = [bid("Ada", 5, "RB Ames", "RB 1 of Ada"), bid("Ben", 6, "RB Ames", "RB 1 of Ben")]
  expect old_league.process(bids) == Results { awards: [1], refusals: [:taken(1), none] }

  [ada, cy, ben] = old_league.teams() else panic("a team is missing")
  expect ada == teams()[0] and cy == teams()[2]
  expect ben.budget == 94
    and ben.roster == teams()[1].roster.filter(p => p != "RB 1 of Ben") + ["RB Ames"]
}

test "a tie goes by the order at the start of the night, even to a manager who has just won" {
  bids = [
    bid("Ada", 9, "WR Cole", "WR 1 of Ada"),
    bid("Ben", 5, "RB Ames"),
    bid("Ada", 5, "RB Ames"),
  ]
  expect old_night(bids) == Results { awards: [0, 2], refusals: [none, :taken(2), none] }
}

test "a refused bid gets no second look" {
  bids = [bid("Ada", 9, "RB Ames", "K 1 of Ada"), bid("Ada", 1, "K Eng")]
  expect old_night(bids) == Results { awards: [1], refusals: [:roster(:too_few(:k)), none] }
}

test "each other refusal comes with its details" {
  results = old_night([
    bid("Ada", 60, "RB Ames", "RB 1 of Ada"),
    bid("Ada", 50, "WR Cole"),
    bid("Ada", 10, "RB Bell", "RB 1 of Ada"),
    bid("Ben", 1, "RB 1 of Ada"),
  ])

  expect results.refusals == [none, :over_budget(40), :drop_missing, :owned("Ada")]
}

test "each winning bid pays the fee too, and has to leave enough for it" {
  var old_league = OldLeague.open(positions(), teams(budget: 10), fee: 2)
  results = old_league.process([
    bid("Ada", 9, "RB Ames"),
    bid("Ada", 8, "RB Ames", "RB 1 of Ada"),
    bid("Ada", 0, "WR Cole"),
    bid("Ben", 0, "WR Cole"),
    bid("Cy", 0, "WR Cole"),
  ])

  expect results.refusals == [:over_budget(10), none, :over_budget(0), none, :taken(3)]
  expect old_league.teams().map(team => (team.manager, team.budget))
    == [("Cy", 10), ("Ada", 0), ("Ben", 8)]
}
