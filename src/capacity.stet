// Adds up loads, and says whether a source can take more.
import ./feed { Feed, State, are_joined, feed }
import ./network { Network, NodeId, Switch }

pub spec fn load_of(grid: Network, node: Int) -> Int { grid.loads.get(node) else 0 }

// The load of all that may be joined to the node.
pub spec fn load_on(grid: Network, states: [State], node: Int) -> Int {
  range_list(0, grid.nodes.size).sum(each => {
    if are_joined(grid, states, node, each) { load_of(grid, each) } else { 0 }
  })
}

// Any source on one side of the switch has the capacity for all that's on both sides.
pub spec fn has_room_to_close(grid: Network, states: [State], switch: Switch) -> Bool {
  every source, capacity in grid.capacities {
    if capacity is some(limit)
        and (are_joined(grid, states, source, switch.from)
          or are_joined(grid, states, source, switch.to)) {
      load_on(grid, states, switch.from) + load_on(grid, states, switch.to) <= limit
    }
  }
}

// Whether each switch has room to close.
pub fn room_to_close(grid: Network, states: [State]) -> List<Bool> {
  require states.size == grid.switches.size
  claim result.size == grid.switches.size
    and every id, switch in grid.switches { result[id] == has_room_to_close(grid, states, switch) }

  if not grid.has_capacities() { return List.filled(states.size, true) }

  found = feed(grid, states)
  totals = island_loads(grid, found)
  prove every node in 0..grid.nodes.size {
    totals[found.island(node)] == load_on(grid, states, node)
  }

  grid.switches.map(switch => {
    total = totals[found.island(switch.from)] + totals[found.island(switch.to)]
    can_carry(grid, found.sources(switch.from), total)
      and can_carry(grid, found.sources(switch.to), total)
  })
}

fn can_carry(grid: Network, sources: [NodeId], load: Int) -> Bool {
  claim result == every source, capacity in grid.capacities {
    if sources.has(source) and capacity is some(limit) { load <= limit }
  }

  sources.all(source => load <= (grid.capacities[source] else load))
}

// The load of each island, by its number.
pub fn island_loads(grid: Network, found: Feed) -> List<Int> {
  require found.islands.size == grid.nodes.size
  claim result.size == grid.nodes.size and every island, total in result {
    total == load_of_island(grid, found.islands, island, grid.nodes.size)
  }

  var totals = List.filled(grid.nodes.size, 0)
  for node, load in grid.loads {
    invariant every island, total in totals {
      total == load_of_island(grid, found.islands, island, node)
    }

    totals[found.island(node)] += load
  }

  totals
}

// Counting just the first `count` nodes.
spec fn load_of_island(grid: Network, islands: [Size], island: Int, count: Int) -> Int {
  range_list(0, max(count, 0))
    .sum(each => if islands.get(each) == island { load_of(grid, each) } else { 0 })
}
