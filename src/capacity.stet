// Adds up loads, and says whether a source can take more.
import ./feed { Feed, State, are_joined }
import ./network { Network, Switch }

// The load of all that may be joined to the node.
pub spec fn load_on(grid: Network, states: [State], node: Int) -> Int {
  range_list(0, grid.nodes.size).sum(each => {
    if are_joined(grid, states, node, each) { grid.loads[each] } else { 0 }
  })
}

// Any source on one side of the switch has the capacity for all that's on both sides.
pub spec fn has_room_to_close(grid: Network, states: [State], switch: Switch) -> Bool {
  every source, capacity in grid.capacities {
    if capacity is some(limit)
        and (are_joined(grid, states, source, switch.from)
          or are_joined(grid, states, source, switch.to)) {
      load_on(grid, states, switch.from) + load_on(grid, states, switch.to) <= limit
    }
  }
}

// The load of each island, by its number.
pub fn island_loads(grid: Network, found: Feed) -> List<Int> {
  var totals = List.filled(grid.nodes.size, 0)
  for node, load in grid.loads { totals[found.island(node)] += load }
  totals
}

// Whether the switch has room to close. `totals` are the loads of the islands in `found`.
pub fn fits(grid: Network, found: Feed, totals: [Int], switch: Switch) -> Bool {
  total = totals[found.island(switch.from)] + totals[found.island(switch.to)]
  [switch.from, switch.to].all(end => {
    found.sources(end).all(source => grid.can_carry(source, total))
  })
}
