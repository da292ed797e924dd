import random
import ./commissioner { Commissioner }
import ./generators { crowded_bids, crowded_bids_limit, seasons_of_each_kind }
import ./helpers { bid, positions, teams, tie_for_ames }
import ./league { League }
import ./model { model_season }

test "each processing carries its own league into the next week" {
  weeks =
    replay(Season(positions(), teams(), [tie_for_ames(), [bid("Ada", 1, "RB Bell", "RB Ames")]]))

  expect weeks.map(week => week.legacy.awards()) == [[0, 1], [0]]
  expect weeks.map(week => week.shadow.awards()) == [[0, 2], []]
  expect weeks[1].shadow.refusals[0] == :drop_missing
}

test "both processings charge the season's fee every week" {
  weeks = replay(
    Season(
      positions(),
      teams(),
      [
        [bid("Ada", 9, "RB Ames", "RB 1 of Ada"), bid("Ben", 5, "RB Ames")],
        [bid("Ada", 0, "K Eng")],
      ],
      fee: 3,
    )
  )

  side = each(Side.all)
  expect weeks.map(week => week.night(side).league.budget("Ada")) == [88, 85]
  expect weeks[1].night(side).league.budget("Ben") == 100
}

test "both processings keep every roster legal" (seed: u64) {
  var rng = random.new(seed)
  season = Season(positions(), teams(rng.below(12)), List.filled_by(4, _ => crowded_bids(edit rng)))
  for week in replay(season) {
    for side in Side.all {
      for entry in season.teams {
        roster = week.night(side).league.roster(entry.manager)
        expect Commissioner.check_roster(roster.map(player => season.players[player])) is none
      }
    }
  }
}

test "both processings match the model in every award, reason and team" (seed: u64) {
  for season in seasons_of_each_kind(seed) { check_against_model(season) }
}

fn check_against_model(season: Season) {
  weeks = replay(season)
  for side in Side.all {
    for week, expected in model_season(season, side) {
      night = weeks[week].night(side)
      expect night.awards() == expected.awards()
      expect night.league == League.of(expected.closing, season.fee)
      for index in 0..night.bids.size {
        expect night.refusals.get(index) == expected.first_turn(index).refusal
      }
    }
  }
}

test "with no equal bids and no second look, the two agree on every result and reason" (seed: u64) {
  var rng = random.new(seed)
  var bids = crowded_bids(edit rng)
  for index, edit offer in bids { offer.amount = offer.amount * crowded_bids_limit + index }
  [week] = replay(Season(positions(), teams(), [bids])) else panic("there's one week")
  if not week.shadow.awards().any(index => week.shadow.won_on_second_look(index)) {
    expect week.legacy == week.shadow
  }
}
