// The words that the operator reads.
import ./board { Board }
import ./commands { Command }
import ./drill { Event }
import ./network { Network }
import ./outcome { Cause, Exposure, Figure, Supply, Tally }

// The fault, the plan, and the heading that the timeline goes under.
pub fn opening(board: Board, plan: [Command]) -> Text {
  "{fault_and_plan(board, plan)}\n\nTimeline"
}

pub fn fault_and_plan(board: Board, plan: [Command]) -> Text {
  grid = board.grid
  tripped = board.tripped.map(id => grid.switches[id].name).join(", ")
  trip = if tripped.is_empty() { "It's already dead." } else { "Protection tripped {tripped}." }
  steps = plan.map(command => "{owner_name(grid, command)}: {command.describe(grid)}")
  "Fault on {grid.nodes[board.fault]}. {trip}\n{section("Plan", steps)}"
}

pub fn timeline_entry(grid: Network, elapsed: Duration, event: Event) -> Text {
  words = match event {
    :sent(command) => "{owner_name(grid, command)} is told to {command.describe(grid)}"
    :done(command) => "{owner_name(grid, command)} acknowledges: {command.describe(grid)}"
    :failed(command) => "{owner_name(grid, command)} FAILED to {command.describe(grid)}"
    :timed_out(id) => "{grid.controllers[id]} TIMED OUT, so its switches are unknown"
    :reported_again(id) => "{grid.controllers[id]} reports again, so its switches are known"
    :exited(id) => "{grid.controllers[id]} EXITED, so its switches stay as they are"
    :lost(id) => "{grid.controllers[id]} EXITED without answering, so its switches are unknown"
    :held_back(command) => "HELD BACK, since it can't be shown to be safe: {command.describe(grid)}"
    :sources_in_doubt(sources) => {
      names = sources.map(source => grid.nodes[source])
      "WARNING: unknown switches may join the sources {names.join(" and ")}"
    }
  }

  "{elapsed.float_seconds().to_fixed(3).pad_start(8)}s  {words}"
}

// The segments that are dark, and any that may be.
pub fn closing(grid: Network, supplies: [Supply]) -> Text {
  var dark = List<Text>(), unconfirmed = List<Text>()
  for node, supply in supplies {
    match supply {
      :fed => {}
      :unconfirmed => unconfirmed.push(grid.nodes[node])
      :dark(cause) => dark.push("{grid.nodes[node]}: {explain(cause)}")
    }
  }

  text = section("Left dark", dark)
  if unconfirmed.is_empty() { return text }
  "{text}\n{section("May be dark, since their power depends on an unknown switch", unconfirmed)}"
}

// The switches that keep crews from being isolated.
pub fn unisolated_crews(grid: Network, exposures: [Exposure]) -> Text {
  lines = exposures.map(exposure => {
    "{grid.nodes[exposure.crew]}: {grid.switches[exposure.switch].name} is {exposure.state.name}"
  })

  section("Crews not known to be isolated", lines)
}

// Each source's load, and the load that's without power.
pub fn loads(grid: Network, tally: Tally) -> Text {
  lines = List.filled_by(grid.source_count, source => {
    figure = tally.by_source[source]
    start = "{grid.nodes[source]}: {amount(figure)}"
    match grid.capacities[source] {
      none => "{start} kW"
      some(capacity) if figure.kilowatts > capacity => "{start} of {capacity} kW, OVERLOADED"
      some(capacity) => "{start} of {capacity} kW"
    }
  })

  "{section("Load", lines)}\n\nWithout power: {amount(tally.without_power)} kW"
}

fn amount(figure: Figure) -> Text {
  "{if figure.is_upper_limit { "up to " } else { "" }}{figure.kilowatts}"
}

table explain(cause: Cause) -> Str {
  :faulted        => "faulted"
  :crew_at_work   => "crew at work"
  :not_isolated   => "not known to be isolated from the fault"
  :joined_to_crew => "not known to be isolated from a crew"
  :no_capacity    => "not enough spare capacity"
  :no_safe_route  => "no source could safely be switched to it"
}

fn owner_name(grid: Network, command: Command) -> Str {
  grid.controllers[grid.switches[command.switch].controller]
}

// Begins with a blank line.
fn section(heading: Str, items: [Text]) -> Text {
  "\n{heading}\n  {if items.is_empty() { "nothing" } else { items.join("\n  ") }}"
}
