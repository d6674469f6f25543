// What each segment is left with when the drill ends.
import ./board { Board }
import ./feed { State, are_joined, feed, is_dead, is_division, known_closed, opening_joins_nothing }
import ./network { NodeId, SwitchId }
import ./shortfall { unlimited_closes }
import ./snapshot { Snapshot }

pub type Supply =
  | fed
  | unconfirmed  // It may have power, but only through a switch whose state is unknown.
  | dark(Cause)

pub type Cause =
  | faulted
  | crew_at_work
  | not_isolated  // From the fault.
  | joined_to_crew
  | no_capacity
  | no_safe_route

// The supply of each node.
pub fn supplies(board: Board) -> List<Supply> {
  claim result.size == board.grid.nodes.size
  claim every node, supply in result {
    (supply is :fed) == not is_dead(board.grid, known_closed(board.states()), node)
  }

  claim every node, supply in result {
    (supply is :dark(_)) == is_dead(board.grid, board.tracked, node)
  }

  claim every node, supply in result { (supply is :dark(:faulted)) == (node == board.fault) }
  claim every node, supply in result {
    (supply is :dark(:crew_at_work)) == (node != board.fault and board.crews.has(node))
  }

  claim every node, supply in result {
    if supply is :dark(cause) and cause is not :faulted | :crew_at_work {
      (cause is :not_isolated) == are_joined(board.grid, board.states(), board.fault, node)
    }
  }

  claim every node, supply in result {
    if supply is :dark(cause) and cause is not :faulted | :crew_at_work | :not_isolated {
      (cause is :joined_to_crew)
        == any crew in board.crews { are_joined(board.grid, board.states(), crew, node) }
    }
  }

  snapshot = Snapshot(board)
  unlimited = feed(board.grid, but_for_capacities(board, snapshot))
  Snapshot { sure, areas, power, .. } = snapshot
  is_joined_to_crew = areas.joined_to(board.crews)
  proof opening_joins_nothing(board.grid, board.tracked, known_closed(board.states()))
  List.filled_by(board.grid.nodes.size, node => {
    if not sure.is_dead(node) {
      Supply.fed
    } else if not power.is_dead(node) {
      :unconfirmed
    } else if node == board.fault {
      :dark(:faulted)
    } else if board.crews.has(node) {
      :dark(:crew_at_work)
    } else if areas.joins(board.fault, node) {
      :dark(:not_isolated)
    } else if is_joined_to_crew[node] {
      :dark(:joined_to_crew)
    } else if not unlimited.is_dead(node) {
      :dark(:no_capacity)
    } else {
      :dark(:no_safe_route)
    }
  })
}

// The states that the drill could go on to reach, if no source had a limit.
fn but_for_capacities(board: Board, snapshot: Snapshot) -> List<State> {
  claim result.size == board.tracked.size

  var states = board.tracked
  if board.grid.has_capacities() {
    for id in unlimited_closes(board, snapshot) { states[id] = :closed }
  }

  states
}

// Whether every segment but the faulted one and the crews' is known to have power.
pub fn is_restored(supplies: [Supply]) -> Bool {
  supplies.all(supply => supply is :fed | :dark(:faulted) | :dark(:crew_at_work))
}

// A switch at a crew's segment that isn't known to be open.
pub data Exposure { crew: NodeId, switch: SwitchId, state: State }

// Each of those, by the file's order of segments and then of switches.
pub fn exposures(board: Board) -> List<Exposure> {
  claim every exposure: Exposure { result.has(exposure) == is_exposure(board, exposure) }
  claim result.is_empty() == are_crews_isolated(board, board.states())

  states = board.states()
  crews = Set.of(board.crews)
  var found = List<Exposure>()
  for id, switch in board.grid.switches {
    invariant every exposure: Exposure {
      found.has(exposure) == (exposure.switch < id and is_exposure(board, exposure))
    }

    if states[id] is :open { continue }
    for end in [switch.from, switch.to] {
      if crews.has(end) {
        found.push(Exposure { crew: end, switch: id, state: states[id] })
      }
    }
  }

  found.sorted_by(exposure => exposure.crew)
}

spec fn is_exposure(board: Board, exposure: Exposure) -> Bool {
  switch = board.grid.switches.get(exposure.switch) else return false
  board.crews.has(exposure.crew)
    and (switch.from == exposure.crew or switch.to == exposure.crew)
    and exposure.state == board.states()[exposure.switch]
    and exposure.state is not :open
}

// Every switch at a crew's segment is open.
pub spec fn are_crews_isolated(board: Board, states: [State]) -> Bool {
  every id, switch in board.grid.switches {
    if board.crews.has(switch.from) or board.crews.has(switch.to) { states.get(id) == :open }
  }
}

// The load of some segments. It's only an upper limit if one of them may be dark.
pub data Figure { kilowatts: Int = 0, is_upper_limit: Bool = false }

pub data Tally { by_source: List<Figure>, without_power: Figure }

// Adds up the loads as the lists have them. A segment that may be dark counts both ways.
pub fn tally(board: Board, supplies: [Supply]) -> Tally {
  power = feed(board.grid, board.tracked)
  var by_source = List.filled(board.grid.source_count, Figure {}), without_power = Figure {}
  for node, supply in supplies {
    load = board.grid.loads[node]
    for source in power.sources(node) { by_source[source].add(load, supply) }
    if supply is not :fed { without_power.add(load, supply) }
  }

  Tally { by_source, without_power }
}

fn Figure.add(edit self, load: Int, supply: Supply) {
  @kilowatts += load
  if supply is :unconfirmed { @is_upper_limit = true }
}

// However the switches really stand, a segment that's called fed has power, and one that's called
// dark has none.
pub proof fn the_list_is_true(board: Board, real: [State]) {
  require board.is_possible(real)
  claim every node, supply in supplies(board) {
    if is_dead(board.grid, real, node) { supply is not :fed } else { supply is not :dark(_) }
  }

  opening_joins_nothing(board.grid, board.tracked, real)
  opening_joins_nothing(board.grid, real, known_closed(board.states()))
}

// However the switches really stand, a crew that isn't listed is joined to nothing else.
pub proof fn an_unlisted_crew_is_cut_off(board: Board, real: [State], crew: NodeId) {
  require board.is_possible(real), board.crews.has(crew)
  claim if exposures(board) returns listed and every each in listed { each.crew != crew } {
    every node: Int { node == crew or not are_joined(board.grid, real, crew, node) }
  }

  prove every id, switch in board.grid.switches {
    if (switch.from == crew or switch.to == crew) and real[id] is not :open {
      is_exposure(board, Exposure { crew, switch: id, state: board.states()[id] })
    }
  }

  side = range_list(0, board.grid.nodes.size).map(node => node == crew)
  prove if exposures(board) returns listed and every each in listed { each.crew != crew } {
    is_division(board.grid, real, side)
  }
}

// Power counts as restored just when every healthy segment with no crew is known to have power.
pub proof fn restored_means_all_but_the_fault_and_crews(board: Board) {
  claim if supplies(board) returns all {
    is_restored(all) == every node, _ in all {
      node == board.fault
        or board.crews.has(node)
        or not is_dead(board.grid, known_closed(board.states()), node)
    }
  }
}
