import random
import ./commissioner { Commissioner }
import ./helpers { bid, positions, random_bids, team, teams }

test "each processing carries its own league into the next week" {
  weeks = replay(Season(positions(), teams(), [
    [bid("Ada", 9, "WR Cole", "WR 1 of Ada"), bid("Ada", 5, "RB Ames"), bid("Ben", 5, "RB Ames")],
    [bid("Ada", 1, "RB Bell", "RB Ames")],
  ]))

  expect weeks.map(week => week.legacy.awards()) == [[0, 1], [0]]
  expect weeks.map(week => week.shadow.awards()) == [[0, 2], []]
  expect weeks[1].shadow.refusals[0] == :drop_missing
}

test "both processings keep every roster legal" (seed: u64) {
  var rng = random.new(seed)
  season = Season(positions(), teams(rng.below(12)), List.filled_by(4, _ => random_bids(edit rng)))
  for week in replay(season) {
    for side in Side.all {
      for entry in season.teams {
        roster = week.night(side).league.roster(entry.manager)
        expect Commissioner.check_roster(roster.map(player => season.players[player])) is none
      }
    }
  }
}

test "with no equal bids and no second look, the two agree on every result and reason" (seed: u64) {
  var rng = random.new(seed)
  var bids = random_bids(edit rng)
  for index, edit offer in bids { offer.amount = offer.amount * bids_apart + index }
  [week] = replay(Season(positions(), teams(), [bids])) else panic("there's one week")
  if not week.shadow.awards().any(index => week.shadow.won_on_second_look(index)) {
    expect week.legacy == week.shadow
  }
}

// random_bids makes fewer than this many.
const bids_apart = 16

fn contested_season() -> Season {
  Season(positions(), teams(), [
    [bid("Ada", 5, "RB Ames"), bid("Ben", 4, "RB Ames", "RB 1 of Ben")],
  ])
}

test "results from the old module that break a rule are refused" {
  OldLeague.process.answer_next(
    each(
      Results { awards: [0, 1], refusals: [none, none] },
      Results { awards: [2], refusals: [none, :taken(0)] },
      Results { awards: [0], refusals: [none, none] },
      Results { awards: [0], refusals: [none] },
    )
  )

  expect replay(contested_season()) fails RuleBroken { week: 0 }
}

test "the old module's teams have to be what its awards lead to" {
  bids = contested_season().weeks[0]
  results = Results { awards: [0], refusals: [none, :taken(0)] }
  opening = League.of(teams())
  ada = Team { manager: "Ada", budget: 95, roster: team("Ada").roster + ["RB Ames"] }
  ben = team("Ben")
  expect audit(opening, bids, results, [ben, team("Cy"), ada]) is not none

  wrong_ben = each(
    Team { ..ben, roster: ben.roster.filter(player => player != "RB 1 of Ben") },
    Team { ..ben, roster: ben.roster + ["RB Ames"] },
    Team { ..ben, budget: 96 },
  )

  expect audit(opening, bids, results, [wrong_ben, team("Cy"), ada]) is none
}
