// The command line. It reads a season or invents one, and prints the result.
import cli
import io
import ./invent { invent }

const program = "waivers"

// Replays a fantasy football season's waiver claims through the old and the new processing.
data Options { command: Command }

type Command =
  | invent(Invent)  // print an invented season as JSON

data Invent {
  seed: Int = 1,  // which season to invent
}

Options is cli.Cli { command as "COMMAND" }
Invent is cli.Cli { seed as "--seed N" }

fn main() -> u8 {
  options = cli.read<Options>(program) catch e { return cli.report(e) }
  output = match options.command {
    :invent(request) => invent(request.seed).to_json() + "\n"
  }

  io.with_stdout(add => add(output)) catch e {
    return io.report(3, "{program}: the output is incomplete: {e}")
  }

  0
}
