// The control room's board: what's known about each switch while the fault is on the network.
//
// A board only changes by way of the interlock and the recording of answers. They're parts of this
// module because no other may write its fields.
part interlock, answers, proofs/board

import ./capacity { has_room, has_room_to_close, island_loads, load_of, load_on }
import ./commands { Command, Contact }
import ./feed {
  Feed, State, are_joined, conducts_no_more, feed, find_joined_sources, has_one_source_at_most,
  is_dead, is_division, is_fed_once_at_most, is_rising, known_closed, opening_joins_nothing,
  state_at, touches,
}
import ./network { ControllerId, Network, NodeId, Position, SwitchId }
import ./trip {
  breakers_feeding, file_states, is_on_feeder, should_trip, starting_states, states_after_trip,
  the_trip_cuts_off_just_the_feeder,
}

// Each source is within its capacity, or else feeds only what it started with.
pub spec fn overloads_nothing(grid: Network, tripped: [SwitchId], states: [State]) -> Bool {
  every source, capacity in grid.capacities {
    if capacity is some(limit) and load_on(grid, states, source) > limit {
      every node in 0..grid.nodes.size {
        if are_joined(grid, states, source, node) {
          are_joined(grid, starting_states(grid, tripped), source, node)
        }
      }
    }
  }
}

pub type Board {
  pub readonly grid: Network,
  pub readonly fault: NodeId,

  // The segments where people are working.
  pub readonly crews: List<NodeId>,

  // Whether to command a controller only if its timing out couldn't put two sources in doubt.
  pub readonly is_strict: Bool,

  // The switches that protection opened before the drill began.
  pub readonly tripped: List<SwitchId>,

  // Where each switch was last reported to be, or unknown from the moment that it's sent a command
  // until the answer comes. Only a command moves a switch, so what's open here really is open.
  pub readonly tracked: List<State>,

  pub readonly contacts: List<Contact>,

  // The switches that have failed to move.
  pub readonly stuck: Set<SwitchId> = Set(),
}
  claim @grid.source_count <= @fault < @grid.nodes.size
  claim every crew in @crews { @grid.source_count <= crew < @grid.nodes.size }
  claim @tracked.size == @grid.switches.size and @contacts.size == @grid.controllers.size
  claim every controller, contact in @contacts {
    if contact.unanswered() is some(command) {
      command.switch < @tracked.size
        and @grid.switches[command.switch].controller == controller
        and @tracked[command.switch] is :unknown
    }
  }

  // No segment is fed from two sources, and the fault and the crews are fed from none.
  claim has_one_source_at_most(@grid, @tracked)
  claim is_dead(@grid, @tracked, @fault)
  claim every crew in @crews { is_dead(@grid, @tracked, crew) }

  claim overloads_nothing(@grid, @tripped, @tracked)

  claim if @is_strict {
    has_one_source_at_most(@grid, if_nobody_answers(@grid, @tracked, @contacts))
  }

  // However late an open is carried out, it takes nobody's power away.
  claim every contact in @contacts {
    if contact.unanswered() is some(command) and command.to is :open {
      is_dead(@grid, @tracked, @grid.switches[command.switch].from)
    }
  }

  claim every method { @follows_from(old self) }
  claim every method except [record_answer] { identical(@stuck, old @stuck) }

// Switches that were last reported closed join the node to a source.
pub spec fn Board.has_power(self, node: Int) -> Bool {
  not is_dead(@grid, known_closed(@tracked), node)
}

// It's still the same drill, no segment has lost power, and no controller has come back from an
// exit.
pub spec fn Board.follows_from(self, earlier: Board) -> Bool {
  identical(@grid, earlier.grid)
    and @fault == earlier.fault
    and @crews == earlier.crews
    and @is_strict == earlier.is_strict
    and @tripped == earlier.tripped
    and (every node in 0..@grid.nodes.size {
      if earlier.has_power(node) { @has_power(node) }
    })
    and every controller, contact in earlier.contacts {
      if contact is :exited | :lost { @contacts[controller] == contact }
    }
}

// The switches might really stand like this, for all that the board knows.
pub spec fn Board.is_possible(self, real: [State]) -> Bool {
  real.size == @tracked.size and every id, state in real {
    state is not :unknown and (@tracked[id] is :unknown or @tracked[id] == state)
  }
}

// However the switches really stand, no segment has two sources, the fault and the crews have none,
// and the drill has overloaded no source.
pub proof fn the_real_network_is_safe(board: Board, real: [State]) {
  require board.is_possible(real)
  claim has_one_source_at_most(board.grid, real) and is_dead(board.grid, real, board.fault)
  claim every crew in board.crews { is_dead(board.grid, real, crew) }
  claim overloads_nothing(board.grid, board.tripped, real)

  // The board counts each unknown switch as closed, so the real switches can only join less.
  opening_joins_nothing(board.grid, board.tracked, real)
  opening_overloads_nothing(board.grid, board.tripped, board.tracked, real)
}

// Whenever a controller carries out its command, every segment that really has power keeps it,
// even power that the board isn't sure of.
pub proof fn no_command_cuts_off_power(
  board: Board,
  real: [State],
  controller: Int,
  command: Command,
) {
  require board.is_possible(real), 0 <= controller < board.contacts.size
  require board.contacts[controller].unanswered() == command

  spec moved = real.with_item_at(command.switch, state_at(command.to))
  claim board.is_possible(moved)
  claim every node in 0..board.grid.nodes.size {
    if is_dead(board.grid, moved, node) { is_dead(board.grid, real, node) }
  }

  match command.to {
    :open =>
      opening_a_dead_switch_cuts_nothing(board.grid, board.tracked, real, moved, command.switch)
    :closed => opening_joins_nothing(board.grid, moved, real)
  }
}

pub data JoinedSources { first: Text, second: Text }

pub JoinedSources is Shown {
  fn text(self) -> Text {
    "closed switches already join the sources {@first} and {@second}"
  }
}

pub data LiveCrew { segment: Text }

pub LiveCrew is Shown {
  fn text(self) -> Text {
    "{@segment} still has power, and the drill never cuts anyone off"
  }
}

// The board just after the fault, when protection has cut it off from its source.
pub fn Board.new(
  take grid: Network,
  fault: NodeId,
  is_strict: Bool = false,
  crews: [NodeId] = [],
) -> Board {
  proved require grid.source_count <= fault < grid.nodes.size
  proved require every crew in crews { grid.source_count <= crew < grid.nodes.size }
  claim succeeds
    == (has_one_source_at_most(grid, file_states(grid))
      and every crew in crews { is_dead(grid, states_after_trip(grid, fault), crew) })
  claim if succeeds {
    identical(result.grid, grid) and result.fault == fault and result.is_strict == is_strict
  }

  claim if succeeds { result.crews == crews }

  claim if succeeds {
    result.stuck.is_empty() and every contact in result.contacts { contact is :idle }
  }

  // Each switch starts where the file has it, unless protection has opened it.
  claim if succeeds {
    every id, switch in grid.switches {
      result.tripped.has(id) == should_trip(grid, fault, switch)
        and result.tracked[id]
          == if result.tripped.has(id) { :open } else { state_at(switch.position) }
    }
  }

  // Nobody on another feeder loses power to the trip.
  claim if succeeds {
    every node in 0..grid.nodes.size {
      if is_dead(grid, result.tracked, node) {
        is_on_feeder(grid, fault, node) or is_dead(grid, file_states(grid), node)
      }
    }
  }

  var tracked = grid.switches.map(switch => state_at(switch.position))
  if find_joined_sources(grid, tracked) is some((first, second)) {
    fail JoinedSources { first: grid.nodes[first], second: grid.nodes[second] }
  }

  spec loaded = tracked
  tripped = breakers_feeding(grid, fault)
  for at, id in tripped {
    invariant every each in 0..loaded.size {
      tracked[each] == if tripped[..at].has(each) { :open } else { loaded[each] }
    }

    tracked[id] = :open
  }

  proof the_trip_cuts_off_just_the_feeder(grid, fault, tracked)
  prove tracked == starting_states(grid, tripped)
  prove tracked == states_after_trip(grid, fault)
  power = feed(grid, tracked)
  if crews.first_where(crew => not power.is_dead(crew)) is some(crew) {
    fail LiveCrew { segment: grid.nodes[crew] }
  }

  contacts = List.filled(grid.controllers.size, Contact.idle)
  Board { grid, fault, crews, is_strict, tripped, tracked, contacts }
}

// For each node, whether it shares an island with the fault or with a crew.
pub fn Board.off_limits(self, found: Feed) -> List<Bool> {
  require found.islands.size == @grid.nodes.size
  claim result.size == @grid.nodes.size and every node, is_off_limits in result {
    is_off_limits == (found.joins(@fault, node) or any crew in @crews { found.joins(crew, node) })
  }

  found.joined_to([@fault] + @crews)
}

pub fn Board.owner(self, switch: SwitchId) -> ControllerId { @grid.switches[switch].controller }

// Whether the switch is still worth commanding, now or once its controller is free.
pub fn Board.can_move(self, id: SwitchId) -> Bool {
  not @stuck.has(id) and @contacts[@owner(id)] is :idle | :awaited(_)
}

pub spec fn has_not_failed(board: Board, command: Command) -> Bool {
  command.switch < board.tracked.size and not board.stuck.has(command.switch)
}

// Whether an answer is due from any controller.
pub fn Board.is_waiting(self) -> Bool {
  claim result == any contact in @contacts { contact is :awaited(_) }

  @contacts.any(contact => contact is :awaited(_))
}

// The states that every close is decided by. All the switches of a controller that has left a
// command unanswered past its time are unknown.
pub fn Board.states(self) -> List<State> {
  claim result.size == @tracked.size
  claim every id in 0..result.size {
    result[id] == if @contacts[@owner(id)] is :silent(_) | :lost { :unknown } else { @tracked[id] }
  }

  if not @contacts.any(contact => contact is :silent(_) | :lost) { return @tracked }

  List.filled_by(@tracked.size, id => {
    if @contacts[@owner(id)] is :silent(_) | :lost { State.unknown } else { @tracked[id] }
  })
}

// In a strict drill, no segment has two sources even if every unknown switch is closed.
pub proof fn strict_states_have_one_source(board: Board) {
  claim if board.is_strict { has_one_source_at_most(board.grid, board.states()) }
}

// The states that there would be if every controller that has a command timed out.
fn if_nobody_answers(grid: Network, tracked: [State], contacts: [Contact]) -> List<State> {
  proved require tracked.size == grid.switches.size and contacts.size == grid.controllers.size
  claim result.size == tracked.size
  claim every id, state in result {
    state
      == if contacts[grid.switches[id].controller] is :idle | :exited {
        tracked[id]
      } else {
        :unknown
      }
  }

  List.filled_by(tracked.size, id => {
    if contacts[grid.switches[id].controller] is :idle | :exited {
      tracked[id]
    } else {
      State.unknown
    }
  })
}
