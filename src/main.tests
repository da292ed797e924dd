// The command line, and what happens when its input or the old module is wrong. These tests run the
// real main on a simulated machine. So do the three main_*.tests, which share the helpers here.
import server/scenarios { CommandResult, run_command, start_command }
import ./commissioner { OldLeague, Refusal, Results }
import ./helpers { bid }
import ./league { Bid, Team }

pub const example: [u8] = embed "../examples/three-weeks.json"

// An output that's expected whole is always a file. It's in examples/ if README.md links to it, and
// otherwise in test/reports/.
const examples = embed "../examples/"
const reports = embed "../test/reports/"

pub fn prints(file: Str) -> CommandResult {
  (_, text) = examples.first_where(((name, _)) => name == file)
    else reports.first_where(((name, _)) => name == file)
    else panic("there's no such report")
  CommandResult { stdout: text.utf8_lossy() }
}

pub fn with_tool(scene: fn()) {
  scenarios.run(main, autostart: false, files: [("season.json", example)], scene)
}

pub fn refused(message: Str) -> CommandResult {
  CommandResult { exit_code: 2, stderr: "waivers: {message}\n" }
}

// A season's file, with the example's teams and players. Vetch is their only free kicker, so a test
// that needs two names the other.
pub fn season_with(take weeks: List<List<Bid>>, extra_kicker: Text? = none) -> Text {
  season = Season.read(example)
  var players = copy season.players
  if extra_kicker is some(name) { players[name] = :k }
  Season(players, season.teams, weeks).to_json()
}

fn rule_broken() -> CommandResult {
  CommandResult { exit_code: 1, stderr: "waivers: the old module broke a league rule in week 1\n" }
}

test "the example season gives its report, from a file or from standard input" with scenarios {
  with_tool(() => {
    expected = prints("three-weeks.txt")
    expect run_command("replay season.json") == expected
    expect run_command("replay -", input: example) == expected
  })
}

test "the default season shows one tie spreading" with scenarios {
  with_tool(() => {
    printed = run_command("replay").stdout
    expect printed.count("What came of") == 1 and printed.count("Account for") == 8
    expect printed.contains("That changes 35 claims, for 7 managers.")
  })
}

test "an invented season replays the same from its file" with scenarios {
  with_tool(() => {
    saved = run_command("invent --seed 3").stdout
    expect run_command("replay -", input: saved) == run_command("replay --seed 3")
  })
}

test "an empty season has an empty report" with scenarios {
  with_tool(() => {
    printed = run_command("replay -", input: `{"players":{},"teams":[],"weeks":[]}`)
    expect printed.exit_code == 0 and printed.stdout.contains("changes the result of 0 claims")
  })
}

test "a season in which nothing changes has every week and account all the same" with scenarios {
  season = season_with([[bid("Ben", 5, "Nettles"), bid("Ada", 5, "Nettles")], []])
  with_tool(() => {
    expect run_command("replay -", input: season) == prints("no-changes.txt")
  })
}

test "--manager prints that account alone" with scenarios {
  with_tool(() => {
    printed = run_command("replay season.json --manager Ben").stdout
    expect printed.starts_with("Account for Ben\n") and printed.count("Account for") == 1
    expect prints("three-weeks.txt").stdout.contains(printed + "\nAccount for Cleo")
  })
}

test "a season that can't be used is refused, with the reason" with scenarios {
  command = each("replay", "replay --tie 1:10", "ties")
  with_tool(() => {
    expect run_command("{command} x") == refused(`"x": no such file or folder`)
    expect run_command("{command} season.json --manager Zed")
      == refused("Zed isn't one of the managers: Ada, Ben, Cleo")
    expect run_command("{command} -", input: example.replace(`["Badger"`, `["Abbot"`))
      == refused("the season is invalid: Abbot is in two roster spots")
  })
}

test "nothing is reported if the old module breaks a rule" with scenarios {
  with_tool(() => {
    OldLeague.process.answer_next(Results { awards: [1, 2], refusals: [:drop_missing, none, none] })
    expect run_command("replay season.json") == rule_broken()
  })
}

test "a budget below zero in the old module is a broken rule, and not a crash" with scenarios {
  with_tool(() => {
    overdrawn = Season.read(example).teams.map(team => Team { ..team, budget: team.budget - 101 })
    OldLeague.teams.answer_next(overdrawn)
    expect run_command("replay season.json") == rule_broken()
  })
}

test "every command that runs the old module stops at a wrong answer" with scenarios {
  command = each(
    "replay season.json",
    "replay season.json --tie 1:10",
    "ties season.json",
    "replay",
    "ties",
    "invent",
  )
  season = if command.contains("season.json") { Season.read(example) } else { invent(default_seed) }
  amount = each(Int.max_value(), 0, -1, Int.min_value())
  wrong_answer = each(0..3)
  with_tool(() => {
    match wrong_answer {
      0 => OldLeague.process.answer_next(Results {
        awards: [],
        refusals: season.weeks[0].map(_ => some(Refusal.over_budget(amount))),
      })
      1 => OldLeague.teams.answer_next(season.teams.map(team => Team { ..team, budget: amount }))
      else => OldLeague.teams.answer_next(season.teams.map(team => Team { ..team, roster: [] }))
    }

    expect run_command(command) == rule_broken()
  })
}

test "invent prints a season that can be read back" with scenarios {
  with_tool(() => {
    printed = run_command("invent --seed 5")
    expect printed.exit_code == 0 and Season.read(printed.stdout) == invent(5)
  })
}

test "a wrong command line is refused" with scenarios {
  with_tool(() => {
    expect run_command(
      each(
        "",
        "invent --seed x",
        "trade",
        "replay season.json --seed 1",
        "ties season.json --seed 1",
      )
    ).exit_code == 2
    expect run_command("--help").stdout.contains("usage")
  })
}

test "a reader that goes away ends the tool with 141" with scenarios {
  with_tool(() => {
    process = start_command("invent")
    process.close_output()
    expect process.wait_for_exit(1m) == 141
  })
}
