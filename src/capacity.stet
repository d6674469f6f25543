// Adds up loads, and says whether a source can take more.
import ./feed { Feed, State, are_joined, is_feed_of }
import ./network { Network, NodeId, Switch, SwitchId }

pub spec fn load_of(grid: Network, node: Int) -> Int { grid.loads.get(node) else 0 }

// The load of all that may be joined to the node.
pub spec fn load_on(grid: Network, states: [State], node: Int) -> Int {
  range_list(0, grid.nodes.size).sum(each => {
    if are_joined(grid, states, node, each) { load_of(grid, each) } else { 0 }
  })
}

// Any source on one side of the switch has the capacity for all that's on both sides.
pub spec fn has_room_to_close(grid: Network, states: [State], switch: Switch) -> Bool {
  every source, capacity in grid.capacities {
    if capacity is some(limit)
        and (are_joined(grid, states, source, switch.from)
          or are_joined(grid, states, source, switch.to)) {
      load_on(grid, states, switch.from) + load_on(grid, states, switch.to) <= limit
    }
  }
}

// `totals` has the load of each island, by its number.
pub spec fn are_loads_of(grid: Network, states: [State], found: Feed, totals: [Int]) -> Bool {
  found.islands.size == grid.nodes.size and every node in 0..grid.nodes.size {
    totals.get(found.islands[node]) == load_on(grid, states, node)
  }
}

// Whether the switch has room to close, given the feed for `states` and the loads of its islands.
pub fn has_room(grid: Network, states: [State], found: Feed, totals: [Int], id: SwitchId) -> Bool {
  proved require id < grid.switches.size
  proved require is_feed_of(grid, states, found) and are_loads_of(grid, states, found, totals)
  claim result == has_room_to_close(grid, states, grid.switches[id])

  switch = grid.switches[id]
  total = totals[found.island(switch.from)] + totals[found.island(switch.to)]
  can_carry(grid, found.sources(switch.from), total)
    and can_carry(grid, found.sources(switch.to), total)
}

fn can_carry(grid: Network, sources: [NodeId], load: Int) -> Bool {
  claim result == every source, capacity in grid.capacities {
    if sources.has(source) and capacity is some(limit) { load <= limit }
  }

  sources.all(source => load <= (grid.capacities[source] else load))
}

// The load of each island, by its number.
pub fn island_loads(grid: Network, found: Feed) -> List<Int> {
  require found.islands.size == grid.nodes.size
  claim result.size == grid.nodes.size and every island, total in result {
    total == load_of_island(grid, found.islands, island, grid.nodes.size)
  }

  var totals = List.filled(grid.nodes.size, 0)
  for node, load in grid.loads {
    invariant every island, total in totals {
      total == load_of_island(grid, found.islands, island, node)
    }

    totals[found.island(node)] += load
  }

  totals
}

// Counting just the first `count` nodes.
spec fn load_of_island(grid: Network, islands: [Size], island: Int, count: Int) -> Int {
  range_list(0, max(count, 0))
    .sum(each => if islands.get(each) == island { load_of(grid, each) } else { 0 })
}

pub proof fn loads_of_a_feed(grid: Network, states: [State], found: Feed, totals: [Int]) {
  require is_feed_of(grid, states, found), totals.size == grid.nodes.size
  require every island in found.islands { island < totals.size }
  require every island, total in totals {
    total == load_of_island(grid, found.islands, island, grid.nodes.size)
  }

  claim are_loads_of(grid, states, found, totals)
}
