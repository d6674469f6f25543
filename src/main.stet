// The command line.
import cli
import io
import system
import ./controller
import ./network { Network }

// Rehearses restoring power after a feeder fault.
type Mode =
  | run(Options)            // run a drill
  | controller(name: Text)  // act as one feeder's controller, which `run` starts for you

data Options {
  network: cli.File,  // the sources, segments and switches, as JSON
}

Mode is cli.Cli
Options is cli.Cli { network as "NETWORK" }

// Something that the operator has to correct before a drill can start.
type BadInput { message: Text }

fn load(file: cli.File) -> Network {
  contents = io.read(file.path()) catch e { fail BadInput { message: "{e}" } }
  network.parse(contents) catch e { fail BadInput { message: "{file}: {e}" } }
}

fn run_drill(options: Options) -> u8 {
  grid = load(options.network) catch e {
    return io.report(2, "drill: {system.unquoted_line(e.message)}")
  }

  Console.print("{grid.switches.size} switches")
  0
}

fn run_controller(name: Str) -> u8 {
  controller.serve() catch e {
    return if e is controller.Crash(_) { 1 } else { io.report(2, "drill: controller {name}: {e}") }
  }

  0
}

fn main() -> u8 {
  match cli.read<Mode>("drill") catch e { return cli.report(e) } {
    :run(options) => run_drill(options)
    :controller(name) => run_controller(name)
  }
}
