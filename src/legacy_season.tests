import random
import ./commissioner { Refusal }
import ./generators { crowded_bids }
import ./helpers { bid, positions, team, teams }
import ./model { model_night }
import ./replay { replay }

fn contested_season() -> Season {
  Season(positions(), teams(), [
    [bid("Ada", 5, "RB Ames"), bid("Ben", 4, "RB Ames", "RB 1 of Ben")],
  ])
}

test "results from the old module that break a rule are refused" {
  OldLeague.process.answer_next(
    each(
      Results { awards: [0, 1], refusals: [none, none] },
      Results { awards: [2], refusals: [none, :taken(0)] },
      Results { awards: [0], refusals: [none, none] },
      Results { awards: [0], refusals: [none] },
    )
  )

  expect replay(contested_season()) fails RuleBroken { week: 0 }
}

test "the old module's teams have to be what its awards lead to" {
  bids = contested_season().weeks[0]
  results = Results { awards: [0], refusals: [none, :taken(0)] }
  opening = League.of(teams())
  ada = Team { manager: "Ada", budget: 95, roster: team("Ada").roster + ["RB Ames"] }
  ben = team("Ben")
  expect audit(opening, bids, positions(), results, [ben, team("Cy"), ada]) is not none

  wrong_ben = each(
    Team { ..ben, roster: ben.roster.filter(player => player != "RB 1 of Ben") },
    Team { ..ben, roster: ben.roster + ["RB Ames"] },
    Team { ..ben, budget: 96 },
  )

  expect audit(opening, bids, positions(), results, [wrong_ben, team("Cy"), ada]) is none
}

test "the old module has to charge the fee just once, and only to the winner" {
  bids = contested_season().weeks[0]
  results = Results { awards: [0], refusals: [none, :taken(0)] }
  ada = Team { manager: "Ada", budget: each(95, 93, 91), roster: team("Ada").roster + ["RB Ames"] }
  ben = team("Ben", budget: each(100, 98))
  night = audit(League.of(teams(), fee: 2), bids, positions(), results, [ben, team("Cy"), ada])
  expect (night is not none) == (ada.budget == 93 and ben.budget == 100)
}

// The old module reports these results, and holds just the teams that they lead to.
fn accepts(bids: [Bid], results: Results) -> Bool {
  var after = League.of(teams()) catch _ { panic("the teams are valid") }
  opening = after
  for index in results.awards { after.award(bids[index]) }
  held = after.priority.map(manager => {
    Team { manager, budget: after.budget(manager), roster: after.roster(manager) }
  })

  audit(opening, bids, positions(), results, held) is not none
}

fn accepts_awards(bids: [Bid], awards: [Size]) -> Bool {
  accepts(bids, Results { awards, refusals: List.filled(bids.size, none) })
}

test "an old award can't leave a roster that the checks refuse" {
  expect accepts_awards([bid("Ada", 5, "RB Ames")], [0])
  expect not accepts_awards([bid("Ada", 5, "RB Ames", "K 1 of Ada")], [0])
  expect not accepts_awards([bid("Ada", 5, "RB Ames"), bid("Ada", 4, "K Eng")], [0, 1])
  expect not accepts_awards(
    [bid("Ada", 5, "RB Ames"), bid("Ada", 4, "RB Bell", "WR 1 of Ada")],
    [0, 1],
  )
}

test "an old award can't leave a refused roster even until the next award" {
  swap_kicker = bid("Ada", 9, "RB Ames", "K 1 of Ada")
  expect accepts_awards([swap_kicker, bid("Ada", 10, "K Eng")], [1, 0])
  expect not accepts_awards([swap_kicker, bid("Ada", 2, "K Eng")], [0, 1])
}

test "the old module can't give a player to a lower bid, or a tie to the manager who was behind" {
  bids = [bid("Ada", 5, "RB Ames"), bid("Ben", each(4, 5), "RB Ames")]
  expect accepts(bids, Results { awards: [0], refusals: [none, :taken(0)] })
  expect not accepts(bids, Results { awards: [1], refusals: [:taken(1), none] })
}

test "the old module can't refuse a bid for a reason that isn't so" {
  too_dear = [bid("Ada", 101, "RB Ames")]
  expect accepts(too_dear, Results { awards: [], refusals: [:over_budget(100)] })
  expect not accepts(too_dear, Results {
    awards: [],
    refusals: [each(Refusal.over_budget(7), :owned("Ben"), :taken(9), :drop_missing)],
  })

  expect not accepts([bid("Ada", 5, "RB Ames")], Results { awards: [], refusals: [:roster(:full)] })
}

fn model_results(opening: [Team], bids: [Bid]) -> Results {
  night = model_night(:legacy, opening, bids, positions())
  Results {
    awards: night.awards(),
    refusals: List.filled_by(bids.size, index => night.first_turn(index).refusal),
  }
}

test "whatever the old module gets wrong, only the true results are accepted" (seed: u64) {
  var rng = random.new(seed)
  bids = crowded_bids(edit rng)
  truth = model_results(teams(), bids)
  expect accepts(bids, truth)

  var wrong_order = teams(), wrong_reasons = copy truth.refusals
  rng.shuffle(edit wrong_order)
  rng.shuffle(edit wrong_reasons)
  wrong_amounts = bids.map(offer => Bid { ..offer, amount: rng.below(4) })
  for results in [
    model_results(wrong_order, bids),
    model_results(teams(), wrong_amounts),
    model_results(teams(budget: 2), bids),
    Results { ..truth, refusals: wrong_reasons },
  ] {
    expect accepts(bids, results) == (results == truth)
  }
}
