import ./generators { seasons_of_each_kind }
import ./helpers { bid, positions, teams, tie_for_ames }
import ./league { Bid, Dollars, League }
import ./legacy_season { legacy_nights }
import ./model { model_season, model_ties }
import ./tie { ties_in }

// Each week's awards, with the first week's tie at this amount turned.
fn awards(amount: Dollars, take weeks: List<List<Bid>>) -> List<List<Size>> {
  season = Season(positions(), teams(), weeks)
  replay_turned(season, legacy_nights(season), TieId { week: 0, amount })
    .map(week => week.shadow.awards())
}

test "within the tie, a winner goes behind the others" {
  bids = [
    bid("Ada", 5, "WR Cole", "WR 1 of Ada"),
    bid("Ada", 5, "RB Ames"),
    bid("Ben", 5, "RB Ames"),
  ]
  expect awards(5, [bids]) == [[0, 2]]
}

test "within the tie, a manager who is refused has the next turn too" {
  bids = [bid("Ben", 5, "RB Ames"), bid("Ada", 5, "K 1 of Cy"), bid("Ada", 5, "RB Ames")]
  expect awards(5, [bids]) == [[2]]
}

test "the night's other ties go by the order when it began" {
  bids = tie_for_ames() + [bid("Ada", 1, "K Eng", "K 1 of Ada"), bid("Cy", 1, "K Eng", "K 1 of Cy")]
  expect awards(5, [bids]) == [[0, 2, 3]]
  expect awards(1, [bids]) == [[0, 1, 4]]
}

test "a later tie at the same amount goes by the turned league's order when its night began" {
  expect awards(5, [
    tie_for_ames(),
    [
      bid("Ada", 9, "WR Dunn", "WR 2 of Ada"),
      bid("Ada", 5, "K Eng", "K 1 of Ada"),
      bid("Ben", 5, "K Eng", "K 1 of Ben"),
    ],
  ]) == [[0, 2], [0, 1]]
}

test "no bid gets a second look, in the tie or above it" {
  needs_kicker = bid("Ada", each(5, 9), "RB Ames", "K 1 of Ada")
  expect awards(5, [[needs_kicker, bid("Ada", 5, "K Eng"), bid("Ben", 5, "QB Fox")]]) == [[1, 2]]
}

test "each tie's turned league matches the model in every award, reason and team" (seed: u64) {
  set_time_limit(300s)
  for season in seasons_of_each_kind(seed) {
    expect ties_in(season.weeks) == Set.of(model_ties(season))

    nights = legacy_nights(season)
    for tie in model_ties(season) {
      weeks = replay_turned(season, nights, tie)
      for week, expected in model_season(season, :legacy, tie) {
        night = weeks[week].shadow
        expect night.awards() == expected.awards()
          and night.league == League.of(expected.closing, season.fee)
        for turn in expected.turns { expect night.refusals.get(turn.index) == turn.refusal }
      }
    }
  }
}
