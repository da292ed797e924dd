import ./comparison { Comparison }
import ./generators { seasons_of_each_kind }
import ./helpers { bid, one_line, positions, teams, tie_for_ames }
import ./league { Bid }
import ./model { Model, model_ties, owner_in, team_in }
import ./overview { overview }

// The lines with a colon are "Listed:" and then the table's rows.
fn rows_in(printed: Str) -> List<Text> {
  printed.lines().filter(line => line.has(':'))[1..].map(line => one_line(line))
}

// The rows for a season that opens with the tie for Ames, which changes two bids when it's turned.
fn rows_after_tie(take weeks: List<List<Bid>>) -> List<Text> {
  rows_in(ranking(Season(positions(), teams(), [tie_for_ames()] + weeks), none))
}

test "a lost bid is stale if its night began with its drop elsewhere or its player owned" {
  drops_ames: List<Bid> = [bid("Ada", 1, "RB Bell", "RB Ames")]
  expect rows_after_tie([drops_ames]) == ["1:5 3 1 2 1 2 2"]
  expect rows_after_tie([drops_ames, [bid("Cy", 1, "RB Ames")]]) == ["1:5 4 2 3 1 2 3"]
}

test "a bid isn't stale if its drop left that night" {
  // Without Ames, Ada has room for Bell, so her fallback finds its drop gone.
  bids = [bid("Ada", 2, "RB Bell", "WR 2 of Ada"), bid("Ada", 1, "WR Dunn", "WR 2 of Ada")]
  expect rows_after_tie([bids]) == ["1:5 4 0 2 1 3 2"]
}

test "a bid that wins in the turned league isn't stale, even if its drop came that night" {
  bids = [bid("Ben", 2, "RB Bell", "RB Ames"), bid("Ben", 1, "K Eng", "RB Bell")]
  expect rows_after_tie([bids]) == ["1:5 4 0 2 1 2 2"]
}

test "a tie is listed if other bids win it, even though it leaves the same league" {
  // Whoever goes first wins Ames, swaps him for Bell or Cole, and needs no fallback.
  season = Season(positions(), teams(), [
    [
      bid("Ada", 9, "K Eng", "K 1 of Ada"),
      bid("Ada", 0, "RB Ames"),
      bid("Ada", 0, "RB Bell", "RB Ames"),
      bid("Ada", 0, "RB Bell"),
      bid("Ben", 0, "RB Ames"),
      bid("Ben", 0, "WR Cole", "RB Ames"),
      bid("Ben", 0, "WR Cole"),
    ],
  ])

  compared = Comparison.of_tie(season, TieId { week: 0, amount: 0 })
  expect compared.final_league(:legacy) == compared.final_league(:shadow)
  expect rows_in(ranking(season, none)) == ["1:0 6 1 2 1 0 0"]
}

test "the list has the model's ties, figures and order, for everyone and each manager" (seed: u64) {
  set_time_limit(300s)
  for season in seasons_of_each_kind(seed) {
    // The sorts are stable, so the last one counts most.
    models = model_ties(season)
      .sorted_by(tie => -tie.amount)
      .sorted_by(tie => tie.week)
      .map(tie => Model.of(season, :turned(tie)))
      .sorted_by(model => -model.changed().size)
    choices: List<Text?> = [none, "Ada", "Ben", "Cy"]
    for manager in choices {
      listed = models.filter(model => {
        model.changed().any(id => manager is none or manager == model.bid(id).manager)
      })

      printed = ranking(season, manager)
      expect printed.lines()[2] == "Listed: {listed.size} of {models.size}."
      expect rows_in(printed) == listed.map(model => true_row(model))
    }
  }
}

fn true_row(model: Model) -> Text {
  :turned(tie) = model.rules else panic("a row is for a turned league")
  changed = model.changed()
  stale = changed.count(id => {
    (offer, opening) = (model.bid(id), model.shadow[id.week].opening)
    lacks_drop = offer.drop is some(dropped) and owner_in(opening, dropped) != offer.manager
    model.winners(id) == [:legacy] and (owner_in(opening, offer.player) is not none or lacks_drop)
  })

  managers = Set.of(changed.map(id => model.bid(id).manager)).size
  last_week = model.season.weeks.size - 1
  (legacy, shadow) = (model.legacy[last_week].closing, model.shadow[last_week].closing)
  moved = model.season.players.count((name, _) => owner_in(legacy, name) != owner_in(shadow, name))
  budgets = legacy.count(team => team.budget != team_in(shadow, team.manager).budget)
  "{tie.week + 1}:{tie.amount} {changed.size} {stale} {managers} {changed[0].week + 1} {moved} "
    + "{budgets}"
}

test "each tie has a row just if its report has a change, and the two agree" (seed: u64) {
  set_time_limit(300s)
  for season in seasons_of_each_kind(seed) {
    rows = rows_in(ranking(season, none))
    for tie in model_ties(season) {
      compared = Comparison.of_tie(season, tie)
      found = rows.filter(row => row.starts_with("{tie} "))
      expect found.size == min(compared.differences.size, 1)
      for row in found { check_row(row, overview(compared), season.weeks.size) }
    }
  }
}

fn check_row(row: Str, report: Str, week_count: Int) {
  [tie, changed, _, managers, first_week, moved, budgets] =
    row.words().list() else panic("a row has seven columns")
  expect report.contains("Turning only tie {tie} changes the result of {changed} claim")

  lines = report.lines().map(line => one_line(line))
  headlines = lines.filter(line => line.starts_with("#"))
  expect headlines[0].starts_with("#1 week {first_week} ")

  names = headlines.map(line => line.words().first_where(word => word is "Ada" | "Ben" | "Cy"))
  expect "{["Ada", "Ben", "Cy"].count(name => names.has(name))}" == managers

  last_row = lines.first_where(line => line.starts_with("{week_count} ") and not line.has(','))
    else panic("each week has a row")
  expect last_row.words().list()[3..5] == [moved, budgets]
}
