// The command line.
import cli
import io
import system
import ./board { Board, JoinedSources, LiveCrew }
import ./controller
import ./drill { Controllers, Timing }
import ./feed { state_at }
import ./network { Network, NodeId, Position, SwitchId }
import ./outcome
import ./planner
import ./processes { Processes }
import ./protocol { OwnedSwitch, Setup, Trouble }
import ./report

// Every command goes by way of the interlock.
claim never uses Controllers.send except [drill.send_next]

// Rehearses restoring power after a feeder fault.
type Mode =
  | run(Options)            // run a drill
  | plan(PlanOptions)       // show the plan and what it would restore, with no controllers
  | controller(name: Text)  // act as one feeder's controller, which `run` starts for you

data Options {
  network: cli.File,      // the sources, segments and switches, as JSON
  fault: Text,            // the faulted segment
  crew: List<Text>,       // a dead segment to isolate and keep dead for a crew
  timeout: Timeout = 2s,  // how long a controller has to answer
  grace: Grace = 5s,      // how much longer to stay open for a late answer
  strict: Bool,           // send no command whose timeout would leave two sources possibly joined
  stuck: List<Text>,      // a switch that fails to move
  late: List<Text>,       // a switch whose controller takes 1.5 timeouts to move it and answer
  silent: List<Text>,     // a switch whose controller moves it and never answers
  crash: List<Text>,      // a switch whose controller moves it and exits
}

data PlanOptions {
  network: cli.File,  // the sources, segments and switches, as JSON
  fault: Text,        // the faulted segment
  crew: List<Text>,   // a dead segment to isolate and keep dead for a crew
  strict: Bool,       // plan no command whose timeout would leave two sources possibly joined
}

type Timeout = Duration where it > 0s, "must be more than 0s"
type Grace = Duration where it >= 0s, "can't be negative"

Mode is cli.Cli

Options is cli.Cli {
  network as "NETWORK"
  fault as "--fault SEGMENT"
  crew as "--crew SEGMENT"
  timeout as "--timeout DURATION"
  grace as "--grace DURATION"
  stuck as "--stuck SWITCH"
  late as "--late SWITCH"
  silent as "--silent SWITCH"
  crash as "--crash SWITCH"
}

PlanOptions is cli.Cli {
  network as "NETWORK", fault as "--fault SEGMENT", crew as "--crew SEGMENT"
}

// Why a drill can't start.
type Refusal { message: Text }

spec fn are_named(grid: Network, segments: [NodeId], names: [Text]) -> Bool {
  segments.size == names.size and every at, segment in segments {
    grid.source_count <= segment < grid.nodes.size and grid.nodes[segment] == names[at]
  }
}

fn find_crews(grid: Network, names: [Text]) -> List<NodeId> {
  claim if succeeds { are_named(grid, result, names) }

  var crews = List<NodeId>()
  for name in names {
    crew = grid.find_segment(name)
      else fail Refusal { message: "--crew: there's no segment named {name}" }
    crews.push(crew)
  }

  crews
}

fn load(file: cli.File, segment: Str, crew_names: [Text], is_strict: Bool) -> Board {
  claim if succeeds {
    result.grid.nodes[result.fault] == segment and result.is_strict == is_strict
  }

  claim if succeeds { are_named(result.grid, result.crews, crew_names) }
  claim if succeeds {
    every state in result.tracked { state is not :unknown }
  }

  // The board is a new one, for the network that was just read.
  claim if succeeds {
    last io.read returned bytes
      and last network.parse(bytes) returned wiring
      and last Board.new(given) returned made
      and identical(given, wiring)
      and identical(result, made)
  }

  contents = io.read(file.path()) catch e { fail Refusal { message: "{e}" } }
  grid = network.parse(contents) catch e { fail Refusal { message: "{file}: {e}" } }
  fault = grid.find_segment(segment)
    else fail Refusal { message: "--fault: there's no segment named {segment}" }
  crews = find_crews(grid, crew_names)
  Board(grid, fault, is_strict, crews) catch e {
    message = match e {
      JoinedSources(joined) => "{file}: {joined}"
      LiveCrew(crew) => "--crew: {crew}"
    }

    fail Refusal { message }
  }
}

fn troubles(grid: Network, options: Options) -> Map<SwitchId, Trouble> {
  var by_switch = Map<SwitchId, Trouble>()
  for trouble in Trouble.all {
    names = match trouble {
      :stuck => options.stuck
      :late => options.late
      :silent => options.silent
      :crash => options.crash
    }

    for name in names {
      id = grid.find_switch(name)
        else fail Refusal { message: "--{trouble.name}: there's no switch named {name}" }
      if by_switch.get_or_insert(id, trouble) != trouble {
        fail Refusal { message: "switch {name} is given two kinds of trouble" }
      }
    }
  }

  by_switch
}

// Each switch is with its own controller and no other, and stands where the board has it.
spec fn agrees_with(board: Board, setups: [Setup]) -> Bool {
  setups.size == board.contacts.size and every id, switch in board.grid.switches {
    setups[switch.controller].switches.any(owned => owned.name == switch.name)
      and every controller, setup in setups {
        every owned in setup.switches {
          if owned.name == switch.name {
            controller == switch.controller and state_at(owned.position) == board.tracked[id]
          }
        }
      }
  }
}

// What each controller is told when it starts.
fn setups(board: Board, options: Options) -> List<Setup> {
  proved require every state in board.tracked { state is not :unknown }
  claim if succeeds { agrees_with(board, result) }

  by_switch = troubles(board.grid, options)
  lateness = options.timeout + options.timeout / 2
  var all = List.filled(board.contacts.size, Setup { switches: [], lateness })
  for id, switch in board.grid.switches {
    invariant every done in 0..id {
      all[board.grid.switches[done].controller].switches.any(
        owned => owned.name == board.grid.switches[done].name
      )
    }

    invariant every each, other in board.grid.switches {
      every controller, setup in all {
        every owned in setup.switches {
          if owned.name == other.name {
            controller == other.controller and state_at(owned.position) == board.tracked[each]
          }
        }
      }
    }

    position: Position = if board.tracked[id] is :open { :open } else { :closed }
    owned = OwnedSwitch { name: switch.name, position, trouble: by_switch.get(id) }
    all[switch.controller].switches.push(owned)
  }

  all
}

// A buffered line would be written in the drill's next wait, where a slow reader could hold up a
// command that's on its way out.
fn print_now(text: Str) {
  Console.print(text)
  _ = Stdout.flush()  // Lost output is reported when the program ends.
}

// Returns whether the drill was a success.
fn run_drill(options: Options) -> Bool {
  // The drill begins with the board that was loaded, and with controllers that agree with it.
  claim before drill.run(first, _, _) {
    last load returned loaded
      and identical(loaded, first)
      and first.grid.nodes[first.fault] == options.fault
      and are_named(first.grid, first.crews, options.crew)
      and first.is_strict == options.strict
      and last Processes.start(wiring, given) returned _
      and identical(wiring, first.grid)
      and agrees_with(first, given)
  }

  var board = load(options.network, options.fault, options.crew, options.strict)
  grid = board.grid
  controller_setups = setups(board, options)
  var running = Processes.start(grid, controller_setups) catch e {
    fail Refusal { message: "can't start the controller {e.controller}: {e.reason}" }
  }

  print_now(report.opening(board, planner.plan(board)))
  start = Clock.monotonic()
  with Controllers = edit running {
    drill.run(edit board, Timing { timeout: options.timeout, grace: options.grace }, event => {
      print_now(report.timeline_entry(grid, Clock.monotonic() - start, event))
    })
  }

  running.stop()
  print_outcome(board)
}

// Returns whether the drill would be a success.
fn show_plan(options: PlanOptions) -> Bool {
  claim never uses programs

  var board = load(options.network, options.fault, options.crew, options.strict)
  plan = planner.apply_plan(edit board)
  Console.print(report.fault_and_plan(board, plan))
  print_outcome(board)
}

// Returns whether every crew is isolated, and every other healthy segment has power.
fn print_outcome(board: Board) -> Bool {
  claim if result { outcome.are_crews_isolated(board, board.states()) }

  // Unless they all are, the whole list is printed.
  claim outcome.are_crews_isolated(board, board.states())
    or (last outcome.exposures returned listed
      and last report.unisolated_crews(_, given) returned text
      and given == listed
      and Console.print(text) called)

  supplies = outcome.supplies(board)
  exposures = outcome.exposures(board)
  Console.print(report.closing(board.grid, supplies))
  if not exposures.is_empty() {
    Console.print(report.unisolated_crews(board.grid, exposures))
  }

  if board.grid.has_loads {
    Console.print(report.loads(board.grid, outcome.tally(board, supplies)))
  }

  outcome.is_restored(supplies) and exposures.is_empty()
}

fn run_controller(name: Str) -> u8 {
  controller.serve() catch e {
    return if e is controller.Crash(_) { 1 } else { io.report(2, "drill: controller {name}: {e}") }
  }

  0
}

fn main() -> u8 {
  claim if result == 0 { print_outcome never returned false }

  // Otherwise the last `--fault` would win, and the drill would send power into the others.
  mode = cli.read<Mode>("drill", reject_repeats: true) catch e { return cli.report(e) }
  is_success = match mode {
    :run(options) => run_drill(options)
    :plan(options) => show_plan(options)
    :controller(name) => return run_controller(name)
  } catch e {
    return io.report(2, "drill: {system.unquoted_line(e.message)}")
  }

  if is_success { 0 } else { 1 }
}
