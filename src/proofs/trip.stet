// Lemmas for the claims about the trip.
part of trip

proof fn no_source_is_on_a_feeder(grid: Network, fault: Int) {
  require grid.source_count <= fault
  claim every source in 0..grid.source_count { not is_on_feeder(grid, fault, source) }

  side = range_list(0, grid.nodes.size).map(node => node < grid.source_count)
  prove is_division(grid, with_breakers_open(grid), side)
}

pub proof fn the_trip_cuts_off_just_the_feeder(grid: Network, fault: Int, after: [State]) {
  require grid.source_count <= fault < grid.nodes.size, after.size == grid.switches.size
  require has_one_source_at_most(grid, file_states(grid))
  require every id, switch in grid.switches {
    after[id] == if should_trip(grid, fault, switch) { :open } else { state_at(switch.position) }
  }

  claim is_dead(grid, after, fault)
  claim every node in 0..grid.nodes.size {
    if is_dead(grid, after, node) {
      is_on_feeder(grid, fault, node) or is_dead(grid, file_states(grid), node)
    }
  }

  before = file_states(grid)
  nodes = range_list(0, grid.nodes.size)
  no_source_is_on_a_feeder(grid, fault)
  opening_joins_nothing(grid, before, with_breakers_open(grid))
  opening_joins_nothing(grid, before, after)
  prove is_division(grid, after, nodes.map(node => is_on_feeder(grid, fault, node)))
  prove every source in 0..grid.source_count {
    every node in 0..grid.nodes.size {
      if are_joined(grid, before, source, node) {
        are_joined(grid, after, source, node) or is_on_feeder(grid, fault, node)
      }
    }
  } by {
    feeds_fault = are_joined(grid, before, source, fault)
    side = nodes.map(each => {
      are_joined(grid, after, source, each) or (feeds_fault and is_on_feeder(grid, fault, each))
    })

    prove every id, switch in grid.switches {
      before[id] is :open or side[switch.from] == side[switch.to]
    } by {
      if should_trip(grid, fault, switch) {
        prove are_joined(grid, before, switch.from, switch.to)
        prove are_joined(grid, before, fault, switch.from)
          and are_joined(grid, before, fault, switch.to)
        prove side[switch.from] == feeds_fault
        prove side[switch.to] == feeds_fault
      } else if before[id] is not :open {
        prove is_on_feeder(grid, fault, switch.from) == is_on_feeder(grid, fault, switch.to)
      }
    }

    prove is_division(grid, before, side)
  }
}
