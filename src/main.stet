// The command line. It reads a season or invents one, and prints the result.
import cli
import io
import system
import ./account { account }
import ./comparison { Comparison }
import ./invent { invent }
import ./legacy_season { RuleBroken }
import ./overview { overview }
import ./ranking { ranking }
import ./season { Season }
import ./tie { TieId, ties_in }

const default_seed = 7  // Every difference in this season is traced to one tie.

// Replays a fantasy football season's waiver claims through the old and the new processing.
data Options { command: Command }

type Command =
  | replay(Replay)  // report the claims that end differently
  | ties(Ties)      // turn each tie alone, and rank those that change a claim
  | invent(Invent)  // print an invented season as JSON

data Replay {
  file: cli.FileOrDash?,  // a season in JSON, or - for standard input; by default, an invented one
  seed: Int?,             // which season to invent
  manager: Text?,         // print only this manager's account
  tie: cli.AnyText?,      // turn only this tie, such as 2:10 for week 2's bids of $10
} where file is none or seed is none, "give FILE or --seed, but not both"

data Ties {
  file: cli.FileOrDash?,  // a season in JSON, or - for standard input; by default, an invented one
  seed: Int?,             // which season to invent
  manager: Text?,         // list only the ties that change a claim of this manager's
} where file is none or seed is none, "give FILE or --seed, but not both"

data Invent {
  seed: Int = default_seed,  // which season to invent
}

Options is cli.Cli { command as "COMMAND" }

Replay is cli.Cli {
  file as "FILE", seed as "--seed N", manager as "--manager NAME", tie as "--tie WEEK:AMOUNT"
}

Ties is cli.Cli {
  file as "FILE", seed as "--seed N", manager as "--manager NAME"
}

Invent is cli.Cli { seed as "--seed N" }

data Failure { exit_code: u8, message: Text }

fn load(file_option: cli.FileOrDash?, seed: Int?) -> Season {
  file = file_option else return invent(seed else default_seed)
  source = io.reader_or_stdin(file.path()).read_all() catch e {
    fail Failure { exit_code: 2, message: "{e}" }
  }

  Season.read(source) catch e {
    fail Failure { exit_code: 2, message: "the season is invalid: {e.message}" }
  }
}

fn managers_of(season: Season) -> List<Text> { season.teams.map(team => team.manager).sorted() }

fn check_manager(season: Season, manager: Text?) {
  managers = managers_of(season)
  if manager is some(name) and not managers.has(name) {
    fail Failure {
      exit_code: 2,
      message: "{name} isn't one of the managers: {managers.join(", ")}",
    }
  }
}

// The value of --tie is read here and not by cli, whose messages would leave it out.
fn compare(take season: Season, tie_option: cli.AnyText?) -> Comparison {
  value = tie_option?.text() else return Comparison.of(season)
  tie = TieId.parse(value)
    else fail Failure { exit_code: 2, message: "--tie takes WEEK:AMOUNT, and not \"{value}\"" }
  if not ties_in(season.weeks).has(tie) {
    fail Failure { exit_code: 2, message: "{value} isn't one of the season's ties" }
  }

  Comparison.of_tie(season, tie)
}

fn report(request: Replay) -> Text {
  loaded = load(request.file, request.seed)
  check_manager(loaded, request.manager)
  compared = compare(loaded, request.tie)
  if request.manager is some(name) { return account(compared, name) }
  accounts = managers_of(compared.season).map(name => account(compared, name))
  ([overview(compared)] + accounts).join("\n")
}

fn rank_ties(request: Ties) -> Text {
  loaded = load(request.file, request.seed)
  check_manager(loaded, request.manager)
  ranking(loaded, request.manager)
}

fn output_of(command: Command) -> Text {
  match command {
    :replay(request) => report(request)
    :ties(request) => rank_ties(request)
    :invent(request) => invent(request.seed).to_json() + "\n"
  }
}

fn run(command: Command) {
  output = output_of(command) catch RuleBroken(broken) {
    fail Failure {
      exit_code: 1,
      message: "the old module broke a league rule in week {broken.week + 1}",
    }
  }

  io.with_stdout(add => add(output)) catch e {
    fail Failure { exit_code: 3, message: "the output is incomplete: {e}" }
  }
}

fn main() -> u8 {
  options = cli.read<Options>("waivers") catch e { return cli.report(e) }
  run(options.command) catch e {
    return io.report(e.exit_code, "waivers: {system.unquoted_line(e.message)}")
  }

  0
}
