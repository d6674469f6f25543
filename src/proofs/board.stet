// Lemmas for the board's claims.
part of board

// Every switch that's open in `wider` is open in `states` too.
pub spec fn conducts_no_more(states: [State], wider: [State]) -> Bool {
  states.size == wider.size and every id in 0..wider.size {
    if wider[id] is :open { states[id] is :open }
  }
}

pub proof fn opening_joins_nothing(grid: Network, before: [State], after: [State]) {
  require conducts_no_more(after, before)
  claim every a: Int {
    every b: Int {
      if are_joined(grid, after, a, b) { are_joined(grid, before, a, b) }
    }
  }
}

// Whatever one more switch joins was joined already, or was joined to the ends of that switch.
proof fn closing_joins_only_its_ends(grid: Network, before: [State], id: Int) {
  require before.size == grid.switches.size, 0 <= id < before.size
  claim every a: Int {
    every b: Int {
      if are_joined(grid, before.with_item_at(id, :unknown), a, b) {
        are_joined(grid, before, a, b)
          or (touches(grid, before, id, a) and touches(grid, before, id, b))
      }
    }
  } by {
    side = range_list(0, grid.nodes.size).map(node => {
      are_joined(grid, before, a, node)
        or (touches(grid, before, id, a) and touches(grid, before, id, node))
    })

    prove if 0 <= a < grid.nodes.size { is_division(grid, before.with_item_at(id, :unknown), side) }
  }
}

proof fn no_source_is_on_a_feeder(grid: Network, fault: Int) {
  require grid.source_count <= fault
  claim every source in 0..grid.source_count { not is_on_feeder(grid, fault, source) }

  side = range_list(0, grid.nodes.size).map(node => node < grid.source_count)
  prove is_division(grid, with_breakers_open(grid), side)
}

proof fn the_trip_cuts_off_just_the_feeder(grid: Network, fault: Int, after: [State]) {
  require grid.source_count <= fault < grid.nodes.size, after.size == grid.switches.size
  require has_one_source_at_most(grid, file_states(grid))
  require every id, switch in grid.switches {
    after[id] == if should_trip(grid, fault, switch) { :open } else { state_at(switch.position) }
  }

  claim is_dead(grid, after, fault)
  claim every node in 0..grid.nodes.size {
    if is_dead(grid, after, node) {
      is_on_feeder(grid, fault, node) or is_dead(grid, file_states(grid), node)
    }
  }

  before = file_states(grid)
  nodes = range_list(0, grid.nodes.size)
  no_source_is_on_a_feeder(grid, fault)
  opening_joins_nothing(grid, before, with_breakers_open(grid))
  opening_joins_nothing(grid, before, after)
  prove is_division(grid, after, nodes.map(node => is_on_feeder(grid, fault, node)))
  prove every source in 0..grid.source_count {
    every node in 0..grid.nodes.size {
      if are_joined(grid, before, source, node) {
        are_joined(grid, after, source, node) or is_on_feeder(grid, fault, node)
      }
    }
  } by {
    feeds_fault = are_joined(grid, before, source, fault)
    side = nodes.map(each => {
      are_joined(grid, after, source, each) or (feeds_fault and is_on_feeder(grid, fault, each))
    })

    prove every id, switch in grid.switches {
      before[id] is :open or side[switch.from] == side[switch.to]
    } by {
      if should_trip(grid, fault, switch) {
        prove are_joined(grid, before, switch.from, switch.to)
        prove are_joined(grid, before, fault, switch.from)
          and are_joined(grid, before, fault, switch.to)
        prove side[switch.from] == feeds_fault
        prove side[switch.to] == feeds_fault
      } else if before[id] is not :open {
        prove is_on_feeder(grid, fault, switch.from) == is_on_feeder(grid, fault, switch.to)
      }
    }

    prove is_division(grid, before, side)
  }
}

proof fn counting_sources(grid: Network, states: [State], node: Int, sources: [NodeId]) {
  require is_rising(sources)
  require every source: NodeId {
    sources.has(source) == (grid.is_source(source) and are_joined(grid, states, source, node))
  }

  claim (sources.size == 0) == is_dead(grid, states, node)
  claim (sources.size <= 1) == is_fed_once_at_most(grid, states, node)
}

// `after` differs from `before` only at a switch that's dead even in `wider`.
proof fn opening_a_dead_switch_cuts_nothing(
  grid: Network,
  wider: [State],
  before: [State],
  after: [State],
  id: Int,
) {
  require wider.size == grid.switches.size, 0 <= id < wider.size
  require conducts_no_more(before, wider), after == before.with_item_at(id, :open)
  require wider[id] is not :open, is_dead(grid, wider, grid.switches[id].from)
  claim every node: Int {
    if is_dead(grid, after, node) { is_dead(grid, before, node) }
  }

  closing_joins_only_its_ends(grid, after, id)
}
