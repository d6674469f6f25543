// Protection's trip, which cuts the fault's feeder off from its source before the drill begins.
part proofs/trip

import ./feed {
  State, are_joined, feed, has_one_source_at_most, is_dead, is_division, opening_joins_nothing,
  state_at,
}
import ./network { Network, NodeId, Switch, SwitchId }

// The states that the network's file gives.
pub spec fn file_states(grid: Network) -> [State] {
  grid.switches.map(switch => state_at(switch.position))
}

// The node would be joined to the fault even with every breaker open.
pub spec fn is_on_feeder(grid: Network, fault: Int, node: Int) -> Bool {
  are_joined(grid, with_breakers_open(grid), fault, node)
}

// Protection opens each closed switch between a source and the fault's feeder.
pub spec fn should_trip(grid: Network, fault: Int, switch: Switch) -> Bool {
  switch.position is :closed
    and ((grid.is_source(switch.from) and is_on_feeder(grid, fault, switch.to))
      or (grid.is_source(switch.to) and is_on_feeder(grid, fault, switch.from)))
}

// The states that a fault leaves, before any command. This gives them by the rule, and so can say
// which crews are refused, when there's no board.
pub spec fn states_after_trip(grid: Network, fault: Int) -> [State] {
  grid.switches.map(switch => {
    if should_trip(grid, fault, switch) { State.open } else { state_at(switch.position) }
  })
}

// The same states, given by the list of tripped switches that a board keeps. The board's claim
// about overloads uses this form, so that its proofs needn't go back to the rule for every command.
// `Board.new` proves that the two agree.
pub spec fn starting_states(grid: Network, tripped: [SwitchId]) -> [State] {
  range_list(0, grid.switches.size).map(id => {
    if tripped.any(each => each == id) { State.open } else { file_states(grid)[id] }
  })
}

// The closed switches by which power leaves a source on its way to the fault.
pub fn breakers_feeding(grid: Network, fault: NodeId) -> List<SwitchId> {
  proved require grid.source_count <= fault < grid.nodes.size
  claim every id: SwitchId {
    result.has(id) == (id < grid.switches.size and should_trip(grid, fault, grid.switches[id]))
  }

  proof no_source_is_on_a_feeder(grid, fault)
  feeders = feed(grid, with_breakers_open(grid))
  var breakers = List<SwitchId>()
  for id, switch in grid.switches {
    leads_to_fault = feeders.joins(switch.from, fault) or feeders.joins(switch.to, fault)
    if grid.is_breaker(switch) and switch.position is :closed and leads_to_fault {
      breakers.push(id)
    }
  }

  breakers
}

fn with_breakers_open(grid: Network) -> List<State> {
  claim result.size == grid.switches.size
  claim every id, switch in grid.switches {
    result[id]
      == if min(switch.from, switch.to) < grid.source_count {
        :open
      } else {
        state_at(switch.position)
      }
  }

  grid.switches.map(switch => {
    if grid.is_breaker(switch) { State.open } else { state_at(switch.position) }
  })
}
