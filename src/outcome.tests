import random
import ./drill { Controllers, Event }
import ./field { Conduct, FakeControllers, Field, Switchgear, run_safely, run_with_fakes }
import ./hindsight { Ending }
import ./report
import ./samples { SourceCount, Wire, carry_out, command, east, faulted, north, town }

test "each dark segment has its cause" {
  var board = faulted(town(), "n2")
  carry_out(edit board, "n1-n2", :open)
  expect supplies(board)[3..8]
    == [:dark(:no_safe_route), :dark(:faulted), :dark(:not_isolated), :dark(:not_isolated), :fed]
  expect not is_restored(supplies(board))
}

test "power that depends on a silent controller is unconfirmed" {
  var board = faulted(town(), "n1")
  carry_out(edit board, "n1-n2", :open)
  expect board.permit(command("east-tie", :closed))
  board.record_timeout(east)
  expect supplies(board)[4..9].all(supply => supply is :unconfirmed)
  board.record_answer(east, :closed)
  expect is_restored(supplies(board))
}

test "a segment that's surely dead is dark, even behind a silent controller" {
  var board = faulted(town(), "n2")
  expect board.permit(command("n1-n2", :open))
  board.record_timeout(north)
  expect supplies(board)[3..7]
    == [:dark(:not_isolated), :dark(:faulted), :dark(:not_isolated), :dark(:not_isolated)]
}

test "a segment that's joined to a crew's says so, unless it's joined to the fault too" {
  var board = faulted(town(), "n1", crews: "n1 n3")
  expect supplies(board)[3..7]
    == [:dark(:faulted), :dark(:not_isolated), :dark(:crew_at_work), :dark(:not_isolated)]
  carry_out(edit board, "n2-n3", :open)
  expect supplies(board)[3..7]
    == [:dark(:faulted), :dark(:not_isolated), :dark(:crew_at_work), :dark(:joined_to_crew)]
}

test "a crew's segment is without power, but only its dark neighbour spoils the drill" {
  var board = faulted(samples.loaded_town(""), "n2", crews: "n3")
  for switch in ["n1-n2", "n2-n3"] { carry_out(edit board, switch, :open) }
  carry_out(edit board, "north-breaker", :closed)
  expect not is_restored(supplies(board))
  carry_out(edit board, "n3-n4", :open)
  carry_out(edit board, "west-tie", :closed)
  expect is_restored(supplies(board))
  expect tally(board, supplies(board)).without_power == Figure { kilowatts: 500 }
}

// A switch of a generated network. Most begin closed, so that the fault has a feeder to black out.
data Part { wire: Wire, openness: Openness, conduct: Conduct }
type Openness = Int where 0 <= it < 4

// A network with a fault on one segment. A switch that would join two sources is left open.
fn generated(
  source_count: Int,
  parts: [Part],
  is_strict: Bool = false,
  fault: Str = "n3",
) -> Board {
  wires = parts.map(part => part.wire)
  unswitched = samples.wired(source_count, wires)
  var conducts = List.filled(parts.size, false), closed = List<Int>()
  for id, part in parts {
    conducts[id] = part.openness < 3
    if samples.sources_reaching(unswitched, conducts, unswitched.switches[id].from).size > 1 {
      conducts[id] = false
    }

    if conducts[id] { closed.push(id) }
  }

  faulted(samples.wired(source_count, wires, closed), fault, is_strict)
}

// Tries the board as it is, and with crews.
fn with_and_without_crews(board: Board, seed: u32) -> Board {
  var rng = random.new(seed)
  if each(false, true) { samples.with_crews(board, edit rng) } else { board }
}

test "on any network, the drill is safe and its list is true" (
  source_count: SourceCount,
  parts: [Part; 12],
  lags: List<u8>,
  seed: u32,
) {
  var board = with_and_without_crews(generated(source_count, parts), seed)
  with Field = Switchgear(board), Controllers = FakeControllers(parts.map(p => p.conduct), lags) {
    run_safely(edit board)
    for node, supply in supplies(board) {
      if supply is :fed { expect Field.sources(node).size == 1 }
      if supply is :dark(_) { expect Field.sources(node).is_empty() }
    }
  }
}

test "a strict drill never has two sources in doubt" (
  source_count: SourceCount,
  parts: [Part; 12],
  lags: List<u8>,
) {
  var board = generated(source_count, parts, is_strict: true)
  events = run_with_fakes(edit board, parts.map(part => part.conduct), lags)
  expect not events.any(event => event is :sources_in_doubt(_))

  conducts = board.states().map(state => state is not :open)
  for node in 0..board.grid.nodes.size {
    expect samples.sources_reaching(board.grid, conducts, node).size <= 1
  }
}

// The pairs of sources that may be joined, as someone who has read this much of the timeline would
// work them out.
fn pairs_in_doubt(start: Board, events: [Event]) -> List<(Int, Int)> {
  grid = start.grid
  var may_be_closed = start.tracked.map(state => state is :closed), dropped = Set<Int>()
  for event in events {
    match event {
      :sent(sent) => may_be_closed[sent.switch] = true
      :done(sent) => may_be_closed[sent.switch] = sent.to is :closed
      :failed(sent) => may_be_closed[sent.switch] = sent.to is :open
      :timed_out(controller) | :lost(controller) => dropped.add(controller)
      :reported_again(controller) => _ = dropped.swap_remove(controller)
      else => {}
    }
  }

  conducts = List.filled_by(grid.switches.size, id => {
    may_be_closed[id] or dropped.has(grid.switches[id].controller)
  })

  List.filled_by(grid.source_count, source => Int(source)).flat_map(a => {
    samples.sources_reaching(grid, conducts, a).filter(b => a < b).map(b => (a, b))
  })
}

type SeveralSources = Int where 2 <= it <= 4

test "sources are warned of when they come into doubt, and only then" (
  source_count: SeveralSources,
  parts: [Part; 12],
  lags: List<u8>,
) {
  start = generated(source_count, parts, fault: "n4")
  var board = copy start
  events = run_with_fakes(edit board, parts.map(part => part.conduct), lags)
  lines = events.map(event => report.timeline_entry(start.grid, 0s, event))
  for at, line in lines {
    if line.contains("WARNING") { continue }
    before = pairs_in_doubt(start, events[..at])
    after = pairs_in_doubt(start, events[..at + 1])

    // The pairs that are named together in the warnings just below this line.
    var warned = List<(Int, Int)>()
    for warning in lines[at + 1..] {
      if not warning.contains("WARNING") { break }
      named = [0, 1, 2, 3].filter(source => warning.contains(" n{source}"))
      pairs = named.flat_map(a => named.filter(b => a < b).map(b => (a, b)))
      expect pairs.all(pair => after.has(pair)) and pairs.any(pair => not before.has(pair))
      warned.extend(pairs)
    }

    expect after.all(pair => before.has(pair) or warned.has(pair))
  }
}

// A model of what can have power: all that a source can reach by switches that are closed or can
// move, without touching what stuck switches hold to the fault or to a crew.
fn restorable(board: Board, is_stuck: [Bool]) -> List<Bool> {
  grid = board.grid
  is_closed = board.tracked.map(state => state is :closed)
  var is_held =
    List.filled_by(grid.nodes.size, node => node == board.fault or board.crews.has(node))
  for _ in grid.nodes {
    for id, switch in grid.switches {
      if is_stuck[id] and is_closed[id] and (is_held[switch.from] or is_held[switch.to]) {
        is_held[switch.from] = true
        is_held[switch.to] = true
      }
    }
  }

  usable = List.filled_by(grid.switches.size, id => {
    switch = grid.switches[id]
    (is_closed[id] or not is_stuck[id]) and not is_held[switch.from] and not is_held[switch.to]
  })

  List.filled_by(grid.nodes.size, node => samples.sources_reaching(grid, usable, node).size > 0)
}

test "if every controller answers in the end, all that can have power gets it" (
  source_count: SourceCount,
  parts: [Part; 12],
  lags: List<u8>,
  seed: u32,
) {
  conducts = parts.map(part => {
    if part.conduct is :stuck | :late | :late_and_stuck { part.conduct } else { :prompt }
  })

  var board = with_and_without_crews(generated(source_count, parts), seed)
  expected = restorable(board, conducts.map(conduct => conduct is :stuck | :late_and_stuck))
  run_with_fakes(edit board, conducts, lags)
  expect supplies(board).map(supply => supply is :fed) == expected
}

fn expect_best_ending(take board: Board, conducts: [Conduct], lags: [u8] = []) {
  (grid, fault, crews, is_strict) = (board.grid, board.fault, board.crews, board.is_strict)
  var controllers = FakeControllers(conducts, lags)
  with Field = Switchgear(board) {
    with Controllers = edit controllers { run_safely(edit board) }
    ending = Ending(grid, fault, crews, is_strict, conducts, controllers)
    expect supplies(board) == ending.supplies()
    expect exposures(board) == ending.exposures()
    expect ending.missed() == []
  }
}

test "whatever goes wrong, each segment is listed rightly, and none is left dark needlessly" (
  source_count: SourceCount,
  parts: [Part; 12],
  lags: List<u8>,
  seed: u32,
) {
  board = generated(source_count, parts, is_strict: each(false, true))
  expect_best_ending(with_and_without_crews(board, seed), parts.map(part => part.conduct), lags)
}

// In a generated tangle, there's seldom a way around a controller that has dropped out.
test "the same holds in the town, for every fault and every trouble with one switch" {
  set_time_limit(120s)
  switches_each = each(1, 2, 3)
  grid = samples.town_owned_by(List.filled_by(10, id => id / switches_each))
  expect_best_endings(faulted(grid, grid.nodes[each(3..11)], is_strict: each(false, true)))
}

test "and with a crew anywhere on the town's faulted north feeder" {
  set_time_limit(120s)
  switches_each = each(1, 2, 3)
  grid = samples.town_owned_by(List.filled_by(10, id => id / switches_each))
  expect_best_endings(faulted(grid, "n{each(1..5)}", each(false, true), crews: "n{each(1..5)}"))
}

// Tries every trouble with each of the town's switches in turn.
fn expect_best_endings(board: Board) {
  for id, _ in board.grid.switches {
    for conduct in Conduct.all {
      expect_best_ending(board, List.filled_by(10, other => if other == id {
        conduct
      } else {
        :prompt
      }))
    }
  }
}

test "whatever goes wrong with a split, the drill does what it still can, and its figures are true" (
  seed: u32,
) {
  has_crews = each(false, true)
  var rng = random.new(seed)
  for _ in 0..10 {
    is_strict = rng.below(4) == 0
    var board = samples.random_board(edit rng, is_strict, has_crews)
    grid = board.grid
    conducts = field.random_conducts(edit rng, grid, Conduct.all)
    var controllers = FakeControllers(conducts, field.random_lags(edit rng))
    with Field = Switchgear(board) {
      with Controllers = edit controllers { run_safely(edit board) }
      ending = Ending(grid, board.fault, board.crews, board.is_strict, conducts, controllers)
      if grid.has_capacities() { expect ending.missed_within_capacity() == [] }

      figures = tally(board, supplies(board))
      closed = List.filled_by(grid.switches.size, id => Field.is_closed(id))
      var dark_load = grid.loads.sum(load => Int(load))
      for source, figure in figures.by_source {
        load = samples.load_reached(grid, closed, source)
        expect_to_cover(figure, load)
        dark_load -= load
      }

      expect_to_cover(figures.without_power, dark_load)
    }
  }
}

fn expect_to_cover(figure: Figure, real_load: Int) {
  if figure.is_upper_limit {
    expect figure.kilowatts >= real_load
  } else {
    expect figure.kilowatts == real_load
  }
}
