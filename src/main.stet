// The command line.
import cli
import io
import system
import ./network { Network }

// Rehearses restoring power after a feeder fault.
data Options {
  network: cli.File,  // the sources, segments and switches, as JSON
}

Options is cli.Cli { network as "NETWORK" }

// Something that the operator has to correct before a drill can start.
type BadInput { message: Text }

fn load(file: cli.File) -> Network {
  contents = io.read(file.path()) catch e { fail BadInput { message: "{e}" } }
  network.parse(contents) catch e { fail BadInput { message: "{file}: {e}" } }
}

fn main() -> u8 {
  options = cli.read<Options>("drill") catch e { return cli.report(e) }
  grid = load(options.network) catch e {
    return io.report(2, "drill: {system.unquoted_line(e.message)}")
  }

  Console.print("{grid.switches.size} switches")
  0
}
