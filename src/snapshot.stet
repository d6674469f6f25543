// What the switches join at one moment. Working that out is most of the cost of choosing a command,
// so it's done once for each choice.
import graph
import ./board { Board }
import ./capacity { are_loads_of, island_loads, loads_of_a_feed }
import ./feed { Feed, State, feed, is_feed_of, known_closed }
import ./network { ControllerId, Network, NodeId, SwitchId }

// The three feeds are one and the same unless a switch is unknown. Whatever `sure` joins, `power`
// joins too, and whatever that joins, `areas` does.
pub data Snapshot {
  // The board's states, in which all a silent controller's switches are unknown.
  states: List<State>,
  sure: Frozen<Feed>,   // Counting those unknown switches as open.
  areas: Frozen<Feed>,  // Counting them as closed.

  // Where power could really flow, by the board's tracked states. Of the unknown switches, this
  // counts as closed just those that have a command to answer.
  power: Frozen<Feed>,

  area_loads: List<Int>,
  off_limits: List<Bool>,     // For each node, whether its area has the fault or a crew.
  barred: Set<ControllerId>,  // Those that a strict drill can't command.
}

pub spec fn Snapshot.shows(self, board: Board) -> Bool {
  @states == board.states()
    and is_feed_of(board.grid, @states, @areas.value)
    and is_feed_of(board.grid, known_closed(@states), @sure.value)
    and is_feed_of(board.grid, board.tracked, @power.value)
    and are_loads_of(board.grid, @states, @areas.value, @area_loads)
    and @off_limits == board.off_limits(@areas.value)
}

// The board as it would be once the switches in `opened` had been opened.
pub fn Snapshot.new(board: Board, opened: [SwitchId] = []) -> Snapshot {
  claim result.states.size == board.tracked.size
  claim if opened.is_empty() { result.shows(board) }

  grid = board.grid
  var states = board.states(), tracked = copy board.tracked
  for id in opened {
    invariant if opened.is_empty() { states == board.states() and tracked == board.tracked }

    states[id] = :open
    tracked[id] = :open
  }

  sure_states = known_closed(states)
  areas = Frozen.of(feed(grid, states))
  sure = if sure_states == states { areas } else { Frozen.of(feed(grid, sure_states)) }
  power = if tracked == states { areas } else { Frozen.of(feed(grid, tracked)) }
  area_loads = island_loads(grid, areas.value)
  proof loads_of_a_feed(grid, states, areas.value, area_loads)
  off_limits = board.off_limits(areas.value)
  barred = if board.is_strict { find_barred(grid, states, areas) } else { Set() }
  Snapshot { states, sure, areas, power, area_loads, off_limits, barred }
}

// The controllers whose open switches would join two sources, were they all unknown. The interlock
// decides that, but it would go over the whole network for each one.
pub fn find_barred(grid: Network, states: [State], areas: Feed) -> Set<ControllerId> {
  // Each controller has its own numbers for the islands, so that only its own switches join them.
  var numbers = Map<(ControllerId, NodeId), Size>(), sets = graph.UnionFind.new()
  for id, switch in grid.switches {
    if states[id] is not :open { continue }
    from = copy numbers.get_or_insert((switch.controller, areas.island(switch.from)), numbers.size)
    to = copy numbers.get_or_insert((switch.controller, areas.island(switch.to)), numbers.size)
    _ = sets.union(from, to)
  }

  var live_sets = Set<Size>(), barred = Set<ControllerId>()
  for (controller, island), number in numbers {
    if areas.is_dead(island) { continue }
    set = sets.find(number)
    if live_sets.has(set) { barred.add(controller) }
    live_sets.add(set)
  }

  barred
}
