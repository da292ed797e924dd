// These tests run the real main on a simulated machine.
import server/scenarios { CommandResult, run_command, start_command }
import ./commissioner { OldLeague, Refusal, Results }
import ./helpers { bid }
import ./league { Bid, Team }

const example: [u8] = embed "../examples/three-weeks.json"

// An output that's expected whole is always a file. It's in examples/ if README.md links to it, and
// otherwise in test/reports/.
const examples = embed "../examples/"
const reports = embed "../test/reports/"

fn prints(file: Str) -> CommandResult {
  (_, text) = examples.first_where(((name, _)) => name == file)
    else reports.first_where(((name, _)) => name == file)
    else panic("there's no such report")
  CommandResult { stdout: text.utf8_lossy() }
}

fn with_tool(scene: fn()) {
  scenarios.run(main, autostart: false, files: [("season.json", example)], scene)
}

fn refused(message: Str) -> CommandResult {
  CommandResult { exit_code: 2, stderr: "waivers: {message}\n" }
}

fn rule_broken() -> CommandResult {
  CommandResult { exit_code: 1, stderr: "waivers: the old module broke a league rule in week 1\n" }
}

test "the example season gives its report, from a file or from standard input" with scenarios {
  with_tool(() => {
    expected = prints("three-weeks.txt")
    expect run_command("replay season.json") == expected
    expect run_command("replay -", input: example) == expected
  })
}

test "the default season shows one tie spreading" with scenarios {
  with_tool(() => {
    printed = run_command("replay").stdout
    expect printed.count("What came of") == 1 and printed.count("Account for") == 8
    expect printed.contains("That changes 35 claims, for 7 managers.")
  })
}

test "an invented season replays the same from its file" with scenarios {
  with_tool(() => {
    saved = run_command("invent --seed 3").stdout
    expect run_command("replay -", input: saved) == run_command("replay --seed 3")
  })
}

test "an empty season has an empty report" with scenarios {
  with_tool(() => {
    printed = run_command("replay -", input: `{"players":{},"teams":[],"weeks":[]}`)
    expect printed.exit_code == 0 and printed.stdout.contains("changes the result of 0 claims")
  })
}

test "--manager prints that account alone" with scenarios {
  with_tool(() => {
    printed = run_command("replay season.json --manager Ben").stdout
    expect printed.starts_with("Account for Ben\n") and printed.count("Account for") == 1
    expect prints("three-weeks.txt").stdout.contains(printed + "\nAccount for Cleo")
  })
}

// A season's file, with the example's teams and players, and one more kicker.
fn season_with(take weeks: List<List<Bid>>) -> Text {
  season = Season.read(example)
  var players = copy season.players
  players["Wren"] = :k
  Season(players, season.teams, weeks).to_json()
}

fn three_ties() -> Text {
  season_with([
    [
      bid("Ada", 20, "Quarry", "Anvil"),
      bid("Ada", 10, "Nettles", "Acre"),
      bid("Ben", 10, "Nettles", "Bale"),
      bid("Ben", 5, "Thistle", "Bolt"),
      bid("Cleo", 5, "Thistle", "Cleat"),
    ],
    [bid("Ada", 15, "Oxbow", "Nettles")],
    [
      bid("Ada", 7, "Vetch", "Auger"),
      bid("Ben", 7, "Vetch", "Byre"),
      bid("Cleo", 9, "Yarrow", "Crane"),
    ],
  ])
}

test "turning the example's tie leaves out its second look" with scenarios {
  with_tool(() => {
    expect run_command("replay season.json --tie 1:10") == prints("three-weeks-turned.txt")
  })
}

test "a loss outside the turned tie has the places when its night began" with scenarios {
  with_tool(() => {
    expect run_command("replay - --tie 1:10 --manager Ben", input: three_ties())
      == prints("loss-outside-tie.txt")
  })
}

test "a tie that changes nothing still gets its report" with scenarios {
  with_tool(() => {
    expect run_command("replay - --tie 1:5", input: three_ties()).stdout
      .contains("Turning only tie 1:5 changes the result of 0 claims.")
    expect run_command("replay - --tie 1:5 --manager Cleo", input: three_ties())
      == prints("tie-changes-nothing.txt")
  })
}

test "a value of --tie that is malformed or names no tie is repeated" with scenarios {
  with_tool(() => {
    for value in ["1:20", "1:11", "4:10", "01:020"] {
      expect run_command("replay season.json --tie {value}")
        == refused("{value} isn't one of the season's ties")
    }

    for value in ["10", "0:10", "-1:10", "-x", "1:10:2", "1:$10", "1:99999999999999999999"] {
      expect run_command("replay season.json --tie {value}")
        == refused("--tie takes WEEK:AMOUNT, and not \"{value}\"")
    }
  })
}

test "a tie for different players is listed if it settles a later one" with scenarios {
  season = season_with([
    [
      bid("Ada", 20, "Quarry", "Anvil"),
      bid("Ada", 10, "Nettles", "Acre"),
      bid("Ben", 10, "Oxbow", "Bale"),
      bid("Cleo", 10, "Yarrow", "Croft"),
      bid("Cleo", 10, "Vetch"),
    ],
    [bid("Ada", 3, "Thistle", "Arden"), bid("Ben", 3, "Thistle", "Bolt")],
  ])

  with_tool(() => {
    expect run_command("ties -", input: season) == prints("ties-different-players.txt")
  })
}

test "the ties that change most come first" with scenarios {
  with_tool(() => {
    expect run_command("ties --seed 1") == prints("ties-seed-1.txt")
    expect run_command("replay --seed 1 --tie 7:0").stdout
      .contains("Turning only tie 7:0 changes the result of 12 claims.")
  })
}

test "one manager's ties keep the whole league's figures" with scenarios {
  with_tool(() => {
    expect run_command("ties --seed 4 --manager Ada") == prints("ties-seed-4-ada.txt")
  })
}

test "with no ties to list, there's no table" with scenarios {
  with_tool(() => {
    expect run_command("ties - --manager Cleo", input: three_ties())
      == prints("ties-none-listed.txt")
    expect run_command("ties -", input: `{"players":{},"teams":[],"weeks":[]}`).stdout
      .ends_with("\nListed: 0 of 0.\n")
  })
}

// A season's file, with a fee added just as it's spelled here.
fn with_fee(season: [u8], fee: Str) -> List<u8> {
  season.replace(`"weeks"`, "\"fee\": {fee}, \"weeks\"")
}

test "a fee gets a line in the overview and comes off the budgets, unless it's 0" with scenarios {
  with_tool(() => {
    expect run_command("replay -", input: with_fee(example, "2")) == prints("three-weeks-fee.txt")
    expect run_command("replay -", input: with_fee(example, "0")) == prints("three-weeks.txt")
  })
}

test "the fee is no part of a bid or of a tie's name" with scenarios {
  season = with_fee(example.replace(`"bid": 95`, `"bid": 89`), "2")
  with_tool(() => {
    expect run_command("replay - --manager Ben", input: season) == prints("fee-outside-bid.txt")
    expect run_command("ties -", input: season) == prints("ties-with-fee.txt")
  })
}

test "a bid of $0 pays the fee, in a turned league too" with scenarios {
  season = season_with([
    [
      bid("Ada", 1, "Quarry", "Anvil"),
      bid("Ada", 0, "Nettles", "Acre"),
      bid("Ben", 0, "Nettles", "Bale"),
    ],
  ])

  with_tool(() => {
    expect run_command("replay - --tie 1:0", input: with_fee(season, "3"))
      == prints("fee-on-zero-bid.txt")
  })
}

test "a win on a second look pays the fee, and a lost claim doesn't" with scenarios {
  season = season_with([
    [
      bid("Ada", 20, "Oxbow", "Nettles"),
      bid("Ada", 10, "Nettles", "Acre"),
      bid("Ada", 11, "Quarry"),
      bid("Ben", 12, "Quarry"),
    ],
  ])

  with_tool(() => {
    expect run_command("replay - --manager Ada", input: with_fee(season, "5"))
      == prints("fee-on-second-look.txt")
  })
}

// The example's first week. Nettles goes to Ada in the old league, and to Ben in the new.
fn tie_for_nettles() -> List<Bid> { Season.read(example).weeks[0] }

test "a short budget isn't blamed on a tie that saved the manager money" with scenarios {
  with_tool(() => {
    expect run_command("replay --seed 1 --manager Femi") == prints("seed-1-femi.txt")
  })
}

test "a short budget follows from the costlier origin, or the later of equals" with scenarios {
  // The tie costs Ben $10. The second look costs him this bid, and saves him $18.
  (amount, file) = each((20, "costlier-tie.txt"), (28, "equal-costs.txt"))
  season = season_with([
    tie_for_nettles(),
    [
      bid("Ben", amount, "Oxbow", "Thistle"),
      bid("Ben", 19, "Thistle"),
      bid("Ben", 18, "Vetch", "Thistle"),
    ],
    [bid("Ben", 60, "Yarrow")],
  ])

  with_tool(() => {
    expect run_command("replay - --manager Ben", input: season) == prints(file)
  })
}

test "a changed priority order isn't blamed on a claim that a fallback replaced" with scenarios {
  season = season_with([
    tie_for_nettles(),
    [
      bid("Cleo", 9, "Thistle"),
      bid("Cleo", 5, "Yarrow"),
      bid("Ada", 5, "Oxbow", "Nettles"),
      bid("Ada", 5, "Oxbow", "Acre"),
    ],
    [bid("Ada", 1, "Vetch"), bid("Cleo", 1, "Vetch")],
  ])

  with_tool(() => {
    expect run_command("replay -", input: season) == prints("fallback.txt")

    // The claim for Rufus Vetch is changed by tie 5:10, and not by 1:5.
    expect run_command("replay --seed 940 --manager Femi").stdout
      .contains("You were number 5.\n  why: In week 5, Femi bid $10 for Hollis Coldwell, and Cleo")
  })
}

// Vetch goes to Ada in the old league, and to Ben in the new. Nobody has room for a third kicker.
fn tie_for_vetch() -> List<Bid> {
  [bid("Ada", 20, "Quarry", "Anvil"), bid("Ada", 10, "Vetch"), bid("Ben", 10, "Vetch")]
}

test "a changed priority order isn't blamed on a wait that moved nobody" with scenarios {
  season = season_with([
    tie_for_vetch() + [bid("Cleo", 1, "Thistle")],
    [bid("Ada", 5, "Yarrow", "Auger"), bid("Ada", 5, "Wren"), bid("Cleo", 5, "Oxbow")],
    [bid("Ada", 1, "Nettles"), bid("Cleo", 1, "Nettles")],
  ])

  with_tool(() => {
    expect run_command("replay -", input: season) == prints("swapped-wins.txt")
  })
}

test "a budget that covers the bid alone is said not to cover the fee" with scenarios {
  (amount, options, file) = each(
    (87, "--manager Ben", "short-of-fee.txt"),
    (88, "--tie 1:10 --manager Ben", "short-of-fee-turned.txt"),
  )

  season = with_fee(example.replace(`"bid": 95`, "\"bid\": {amount}"), "2")
  with_tool(() => {
    expect run_command("replay - {options}", input: season) == prints(file)
  })
}

test "a second look isn't blamed if the old league had used up the drop" with scenarios {
  season = season_with([
    tie_for_vetch(),
    [
      bid("Ben", 9, "Wren"),
      bid("Ben", 8, "Oxbow", "Wren"),
      bid("Ben", 7, "Nettles", "Wren"),
      bid("Cleo", 2, "Oxbow"),
      bid("Ben", 1, "Yarrow", "Vetch"),
    ],
  ])

  with_tool(() => {
    expect run_command("replay -", input: season) == prints("drop-gone.txt")
  })
}

test "a second look isn't blamed if the old league couldn't pay for both wins" with scenarios {
  season =
    season_with([tie_for_nettles(), [bid("Ada", 70, "Oxbow", "Thistle"), bid("Ada", 1, "Thistle")]])

  with_tool(() => {
    expect run_command("replay - --manager Ada", input: season) == prints("too-poor-for-both.txt")
  })
}

test "a claim for one's own player follows from the drop that freed him elsewhere" with scenarios {
  season = season_with([
    tie_for_nettles(),
    [bid("Ada", 15, "Oxbow", "Nettles")],
    [bid("Ben", 4, "Nettles")],
  ])

  with_tool(() => {
    expect run_command("replay -", input: season) == prints("already-owned.txt")
  })
}

test "a full roster follows from the win that took its last spot" with scenarios {
  season = season_with([
    tie_for_vetch(),
    [bid("Ben", 3, "Nettles"), bid("Ben", 2, "Oxbow"), bid("Ben", 1, "Thistle")],
  ])

  with_tool(() => {
    expect run_command("replay - --manager Ben", input: season) == prints("roster-full.txt")
  })
}

test "room at a position follows from the player who was missed" with scenarios {
  season = season_with([tie_for_vetch(), [bid("Ada", 4, "Wren")]])
  with_tool(() => {
    expect run_command("replay - --manager Ada", input: season) == prints("third-kicker.txt")
  })
}

test "a season in which nothing changes has every week and account all the same" with scenarios {
  season = season_with([[bid("Ben", 5, "Nettles"), bid("Ada", 5, "Nettles")], []])
  with_tool(() => {
    expect run_command("replay -", input: season) == prints("no-changes.txt")
  })
}

test "a fee that is negative or isn't whole is refused by name" with scenarios {
  command = each("replay", "replay --tie 1:10", "ties")
  with_tool(() => {
    expect run_command("{command} -", input: with_fee(example, "-1"))
      == refused(`the season is invalid: "fee": must be at least 0`)
    expect run_command("{command} -", input: with_fee(example, "1.5"))
      == refused(`the season is invalid: "fee": must be a whole number`)
  })
}

test "a season that can't be used is refused, with the reason" with scenarios {
  command = each("replay", "replay --tie 1:10", "ties")
  with_tool(() => {
    expect run_command("{command} x") == refused(`"x": no such file or folder`)
    expect run_command("{command} season.json --manager Zed")
      == refused("Zed isn't one of the managers: Ada, Ben, Cleo")
    expect run_command("{command} -", input: example.replace(`["Badger"`, `["Abbot"`))
      == refused("the season is invalid: Abbot is in two roster spots")
  })
}

test "nothing is reported if the old module breaks a rule" with scenarios {
  with_tool(() => {
    OldLeague.process.answer_next(Results { awards: [1, 2], refusals: [:drop_missing, none, none] })
    expect run_command("replay season.json") == rule_broken()
  })
}

test "a budget below zero in the old module is a broken rule, and not a crash" with scenarios {
  with_tool(() => {
    overdrawn = Season.read(example).teams.map(team => Team { ..team, budget: team.budget - 101 })
    OldLeague.teams.answer_next(overdrawn)
    expect run_command("replay season.json") == rule_broken()
  })
}

test "every command that runs the old module stops at a wrong answer" with scenarios {
  command = each(
    "replay season.json",
    "replay season.json --tie 1:10",
    "ties season.json",
    "replay",
    "ties",
    "invent",
  )
  season = if command.contains("season.json") { Season.read(example) } else { invent(default_seed) }
  amount = each(Int.max_value(), 0, -1, Int.min_value())
  wrong_answer = each(0..3)
  with_tool(() => {
    match wrong_answer {
      0 => OldLeague.process.answer_next(Results {
        awards: [],
        refusals: season.weeks[0].map(_ => some(Refusal.over_budget(amount))),
      })
      1 => OldLeague.teams.answer_next(season.teams.map(team => Team { ..team, budget: amount }))
      else => OldLeague.teams.answer_next(season.teams.map(team => Team { ..team, roster: [] }))
    }

    expect run_command(command) == rule_broken()
  })
}

test "invent prints a season that can be read back" with scenarios {
  with_tool(() => {
    printed = run_command("invent --seed 5")
    expect printed.exit_code == 0 and Season.read(printed.stdout) == invent(5)
  })
}

test "a wrong command line is refused" with scenarios {
  with_tool(() => {
    expect run_command(
      each(
        "",
        "invent --seed x",
        "trade",
        "replay season.json --seed 1",
        "ties season.json --seed 1",
      )
    ).exit_code == 2
    expect run_command("--help").stdout.contains("usage")
  })
}

test "a reader that goes away ends the tool with 141" with scenarios {
  with_tool(() => {
    process = start_command("invent")
    process.close_output()
    expect process.wait_for_exit(1m) == 141
  })
}
