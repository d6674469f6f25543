// The control room's board: what's known about each switch while the fault is on the network.
part proofs/board

import ./capacity { has_room, has_room_to_close, island_loads, load_of, load_on }
import ./commands { Command, Contact }
import ./feed {
  Feed, State, are_joined, conducts_no_more, feed, find_joined_sources, has_one_source_at_most,
  is_dead, is_division, is_fed_once_at_most, is_rising, known_closed, opening_joins_nothing,
  state_at, touches,
}
import ./network { ControllerId, Network, NodeId, Position, SwitchId }
import ./trip {
  breakers_feeding, file_states, is_on_feeder, should_trip, starting_states, states_after_trip,
  the_trip_cuts_off_just_the_feeder,
}

// Each source is within its capacity, or else feeds only what it started with.
pub spec fn overloads_nothing(grid: Network, tripped: [SwitchId], states: [State]) -> Bool {
  every source, capacity in grid.capacities {
    if capacity is some(limit) and load_on(grid, states, source) > limit {
      every node in 0..grid.nodes.size {
        if are_joined(grid, states, source, node) {
          are_joined(grid, starting_states(grid, tripped), source, node)
        }
      }
    }
  }
}

pub type Board {
  pub readonly grid: Network,
  pub readonly fault: NodeId,

  // The segments where people are working.
  pub readonly crews: List<NodeId>,

  // Whether to command a controller only if its timing out couldn't put two sources in doubt.
  pub readonly is_strict: Bool,

  // The switches that protection opened before the drill began.
  pub readonly tripped: List<SwitchId>,

  // Where each switch was last reported to be, or unknown from the moment that it's sent a command
  // until the answer comes. Only a command moves a switch, so what's open here really is open.
  pub readonly tracked: List<State>,

  pub readonly contacts: List<Contact>,

  // The switches that have failed to move.
  pub readonly stuck: Set<SwitchId> = Set(),
}
  claim @grid.source_count <= @fault < @grid.nodes.size
  claim every crew in @crews { @grid.source_count <= crew < @grid.nodes.size }
  claim @tracked.size == @grid.switches.size and @contacts.size == @grid.controllers.size
  claim every controller, contact in @contacts {
    if contact.unanswered() is some(command) {
      command.switch < @tracked.size
        and @grid.switches[command.switch].controller == controller
        and @tracked[command.switch] is :unknown
    }
  }

  // No segment is fed from two sources, and the fault and the crews are fed from none.
  claim has_one_source_at_most(@grid, @tracked)
  claim is_dead(@grid, @tracked, @fault)
  claim every crew in @crews { is_dead(@grid, @tracked, crew) }

  claim overloads_nothing(@grid, @tripped, @tracked)

  claim if @is_strict {
    has_one_source_at_most(@grid, if_nobody_answers(@grid, @tracked, @contacts))
  }

  // However late an open is carried out, it takes nobody's power away.
  claim every contact in @contacts {
    if contact.unanswered() is some(command) and command.to is :open {
      is_dead(@grid, @tracked, @grid.switches[command.switch].from)
    }
  }

  claim every method { @follows_from(old self) }
  claim every method except [record_answer] { identical(@stuck, old @stuck) }

// Switches that were last reported closed join the node to a source.
pub spec fn Board.has_power(self, node: Int) -> Bool {
  not is_dead(@grid, known_closed(@tracked), node)
}

// It's still the same drill, no segment has lost power, and no controller has come back from an
// exit.
pub spec fn Board.follows_from(self, earlier: Board) -> Bool {
  identical(@grid, earlier.grid)
    and @fault == earlier.fault
    and @crews == earlier.crews
    and @is_strict == earlier.is_strict
    and @tripped == earlier.tripped
    and (every node in 0..@grid.nodes.size {
      if earlier.has_power(node) { @has_power(node) }
    })
    and every controller, contact in earlier.contacts {
      if contact is :exited | :lost { @contacts[controller] == contact }
    }
}

// The switches might really stand like this, for all that the board knows.
pub spec fn Board.is_possible(self, real: [State]) -> Bool {
  real.size == @tracked.size and every id, state in real {
    state is not :unknown and (@tracked[id] is :unknown or @tracked[id] == state)
  }
}

// However the switches really stand, no segment has two sources, the fault and the crews have none,
// and the drill has overloaded no source.
pub proof fn the_real_network_is_safe(board: Board, real: [State]) {
  require board.is_possible(real)
  claim has_one_source_at_most(board.grid, real) and is_dead(board.grid, real, board.fault)
  claim every crew in board.crews { is_dead(board.grid, real, crew) }
  claim overloads_nothing(board.grid, board.tripped, real)

  // The board counts each unknown switch as closed, so the real switches can only join less.
  opening_joins_nothing(board.grid, board.tracked, real)
  opening_overloads_nothing(board.grid, board.tripped, board.tracked, real)
}

// Whenever a controller carries out its command, every segment that really has power keeps it,
// even power that the board isn't sure of.
pub proof fn no_command_cuts_off_power(
  board: Board,
  real: [State],
  controller: Int,
  command: Command,
) {
  require board.is_possible(real), 0 <= controller < board.contacts.size
  require board.contacts[controller].unanswered() == command

  spec moved = real.with_item_at(command.switch, state_at(command.to))
  claim board.is_possible(moved)
  claim every node in 0..board.grid.nodes.size {
    if is_dead(board.grid, moved, node) { is_dead(board.grid, real, node) }
  }

  match command.to {
    :open =>
      opening_a_dead_switch_cuts_nothing(board.grid, board.tracked, real, moved, command.switch)
    :closed => opening_joins_nothing(board.grid, moved, real)
  }
}

pub data JoinedSources { first: Text, second: Text }

pub JoinedSources is Shown {
  fn text(self) -> Text {
    "closed switches already join the sources {@first} and {@second}"
  }
}

pub data LiveCrew { segment: Text }

pub LiveCrew is Shown {
  fn text(self) -> Text {
    "{@segment} still has power, and the drill never cuts anyone off"
  }
}

// The board just after the fault, when protection has cut it off from its source.
pub fn Board.new(
  take grid: Network,
  fault: NodeId,
  is_strict: Bool = false,
  crews: [NodeId] = [],
) -> Board {
  proved require grid.source_count <= fault < grid.nodes.size
  proved require every crew in crews { grid.source_count <= crew < grid.nodes.size }
  claim succeeds
    == (has_one_source_at_most(grid, file_states(grid))
      and every crew in crews { is_dead(grid, states_after_trip(grid, fault), crew) })
  claim if succeeds {
    identical(result.grid, grid) and result.fault == fault and result.is_strict == is_strict
  }

  claim if succeeds { result.crews == crews }

  claim if succeeds {
    result.stuck.is_empty() and every contact in result.contacts { contact is :idle }
  }

  // Each switch starts where the file has it, unless protection has opened it.
  claim if succeeds {
    every id, switch in grid.switches {
      result.tripped.has(id) == should_trip(grid, fault, switch)
        and result.tracked[id]
          == if result.tripped.has(id) { :open } else { state_at(switch.position) }
    }
  }

  // Nobody on another feeder loses power to the trip.
  claim if succeeds {
    every node in 0..grid.nodes.size {
      if is_dead(grid, result.tracked, node) {
        is_on_feeder(grid, fault, node) or is_dead(grid, file_states(grid), node)
      }
    }
  }

  var tracked = grid.switches.map(switch => state_at(switch.position))
  if find_joined_sources(grid, tracked) is some((first, second)) {
    fail JoinedSources { first: grid.nodes[first], second: grid.nodes[second] }
  }

  spec loaded = tracked
  tripped = breakers_feeding(grid, fault)
  for at, id in tripped {
    invariant every each in 0..loaded.size {
      tracked[each] == if tripped[..at].has(each) { :open } else { loaded[each] }
    }

    tracked[id] = :open
  }

  proof the_trip_cuts_off_just_the_feeder(grid, fault, tracked)
  prove tracked == starting_states(grid, tripped)
  prove tracked == states_after_trip(grid, fault)
  power = feed(grid, tracked)
  if crews.first_where(crew => not power.is_dead(crew)) is some(crew) {
    fail LiveCrew { segment: grid.nodes[crew] }
  }

  contacts = List.filled(grid.controllers.size, Contact.idle)
  Board { grid, fault, crews, is_strict, tripped, tracked, contacts }
}

// For each node, whether it shares an island with the fault or with a crew.
pub fn Board.off_limits(self, found: Feed) -> List<Bool> {
  require found.islands.size == @grid.nodes.size
  claim result.size == @grid.nodes.size and every node, is_off_limits in result {
    is_off_limits == (found.joins(@fault, node) or any crew in @crews { found.joins(crew, node) })
  }

  found.joined_to([@fault] + @crews)
}

pub fn Board.owner(self, switch: SwitchId) -> ControllerId { @grid.switches[switch].controller }

// Whether the switch is still worth commanding, now or once its controller is free.
pub fn Board.can_move(self, id: SwitchId) -> Bool {
  not @stuck.has(id) and @contacts[@owner(id)] is :idle | :awaited(_)
}

pub spec fn has_not_failed(board: Board, command: Command) -> Bool {
  command.switch < board.tracked.size and not board.stuck.has(command.switch)
}

// Whether an answer is due from any controller.
pub fn Board.is_waiting(self) -> Bool {
  claim result == any contact in @contacts { contact is :awaited(_) }

  @contacts.any(contact => contact is :awaited(_))
}

// The states that every close is decided by. All the switches of a controller that has left a
// command unanswered past its time are unknown.
pub fn Board.states(self) -> List<State> {
  claim result.size == @tracked.size
  claim every id in 0..result.size {
    result[id] == if @contacts[@owner(id)] is :silent(_) | :lost { :unknown } else { @tracked[id] }
  }

  if not @contacts.any(contact => contact is :silent(_) | :lost) { return @tracked }

  List.filled_by(@tracked.size, id => {
    if @contacts[@owner(id)] is :silent(_) | :lost { State.unknown } else { @tracked[id] }
  })
}

// In a strict drill, no segment has two sources even if every unknown switch is closed.
pub proof fn strict_states_have_one_source(board: Board) {
  claim if board.is_strict { has_one_source_at_most(board.grid, board.states()) }
}

// The states that there would be if every controller that has a command timed out.
fn if_nobody_answers(grid: Network, tracked: [State], contacts: [Contact]) -> List<State> {
  proved require tracked.size == grid.switches.size and contacts.size == grid.controllers.size
  claim result.size == tracked.size
  claim every id, state in result {
    state
      == if contacts[grid.switches[id].controller] is :idle | :exited {
        tracked[id]
      } else {
        :unknown
      }
  }

  List.filled_by(tracked.size, id => {
    if contacts[grid.switches[id].controller] is :idle | :exited {
      tracked[id]
    } else {
      State.unknown
    }
  })
}

// Switches that are known to be open stand between this node and every source, the fault and every
// crew.
pub spec fn Board.is_isolated(self, node: Int) -> Bool {
  is_dead(@grid, @states(), node)
    and not are_joined(@grid, @states(), @fault, node)
    and every crew in @crews { not are_joined(@grid, @states(), crew, node) }
}

// The switch is closed, and can't be carrying power.
pub spec fn Board.may_open(self, id: Int) -> Bool {
  0 <= id < @tracked.size
    and @tracked[id] is :closed
    and is_dead(@grid, @tracked, @grid.switches[id].from)
}

// The switch is open, one end is dead, the other has one source at most, and neither is joined to
// the fault or to a crew. That source has the capacity for both.
pub spec fn Board.may_close(self, id: Int) -> Bool {
  if not (0 <= id < @tracked.size) { return false }
  switch = @grid.switches[id]
  @states()[id] is :open
    and (is_dead(@grid, @states(), switch.from) or is_dead(@grid, @states(), switch.to))
    and not touches(@grid, @states(), id, @fault)
    and (every crew in @crews { not touches(@grid, @states(), id, crew) })
    and is_fed_once_at_most(@grid, @states(), switch.from)
    and is_fed_once_at_most(@grid, @states(), switch.to)
    and has_room_to_close(@grid, @states(), switch)
}

// Power that was sent through this switch could be cut off again, if another one opened late.
pub spec fn Board.waits_on_an_open(self, id: Int) -> Bool {
  0 <= id < @tracked.size and any contact in @contacts {
    contact.unanswered() is some(command)
      and command.to is :open
      and touches(@grid, @tracked, id, @grid.switches[command.switch].from)
  }
}

// When the interlock has to let a command through, and the only time that it may.
pub spec fn Board.may_send(self, command: Command) -> Bool {
  if command.switch >= @tracked.size { return false }
  owner = @grid.switches[command.switch].controller
  is_safe = match command.to {
    :open => @may_open(command.switch)
    :closed => @may_close(command.switch) and not @waits_on_an_open(command.switch)
  }

  worst = if_nobody_answers(@grid, @tracked, @contacts.with_item_at(owner, :awaited(command)))
  @contacts[owner] is :idle and is_safe and (not @is_strict or has_one_source_at_most(@grid, worst))
}

// The interlock, which every command has to pass before it's sent. If it returns true, the board
// takes the command as sent.
pub fn Board.permit(edit self, command: Command) -> Bool {
  require command.switch < @tracked.size
  spec switch = (old @grid).switches[command.switch]
  claim result == (old self).may_send(command)
  claim if result { (old @contacts)[switch.controller] is :idle }
  claim if result and command.to is :closed {
    (old self).is_isolated(switch.from) or (old self).is_isolated(switch.to)
  }

  claim if result {
    @tracked == (old @tracked).with_item_at(command.switch, :unknown)
      and @contacts == (old @contacts).with_item_at(switch.controller, :awaited(command))
  } else {
    identical(self, old self)
  }

  if not @would_permit(command) { return false }

  owner = @owner(command.switch)
  spec worst = if_nobody_answers(@grid, @tracked, @contacts.with_item_at(owner, :awaited(command)))
  spec sure_states = known_closed(@tracked)
  proof closing_joins_only_its_ends(@grid, @tracked, command.switch)
  proof a_command_overloads_nothing(self, command)
  @tracked[command.switch] = :unknown
  @contacts[owner] = :awaited(command)
  proof opening_joins_nothing(@grid, worst, if_nobody_answers(@grid, @tracked, @contacts))
  prove every node in 0..@grid.nodes.size {
    if not is_dead(@grid, sure_states, node) { @has_power(node) }
  } by {
    match command.to {
      :open => opening_a_dead_switch_cuts_nothing(
        @grid,
        old @tracked,
        sure_states,
        known_closed(@tracked),
        command.switch,
      )
      :closed => opening_joins_nothing(@grid, known_closed(@tracked), sure_states)
    }
  }

  true
}

// What the interlock would say, with nothing taken as sent.
pub fn Board.would_permit(self, command: Command) -> Bool {
  require command.switch < @tracked.size
  claim result == @may_send(command)
  claim if result { @stays_safe_when_unknown(command.switch) }

  owner = @owner(command.switch)
  is_safe = match command.to {
    :open => @is_safe_to_open(command.switch)
    :closed => @is_safe_to_close(command.switch) and not @meets_unanswered_open(command.switch)
  }

  if @contacts[owner] is not :idle or not is_safe { return false }
  if not @is_strict { return true }

  var contacts = @contacts
  contacts[owner] = :awaited(command)
  find_joined_sources(@grid, if_nobody_answers(@grid, @tracked, contacts)) is none
}

fn Board.is_safe_to_open(self, id: SwitchId) -> Bool {
  require id < @tracked.size
  claim result == @may_open(id)
  claim if result { @stays_safe_when_unknown(id) }

  @tracked[id] is :closed and is_cut_off(@grid, @tracked, @grid.switches[id].from)
}

fn Board.is_safe_to_close(self, id: SwitchId) -> Bool {
  require id < @tracked.size
  spec ends = @grid.switches[id]
  claim result == @may_close(id)
  claim if result { @is_isolated(ends.from) or @is_isolated(ends.to) }
  claim if result { @stays_safe_when_unknown(id) }

  switch = @grid.switches[id]
  states = @states()
  areas = feed(@grid, states)
  off_limits = @off_limits(areas)
  proof opening_joins_nothing(@grid, states, @tracked)
  proof closing_joins_only_its_ends(@grid, @tracked, id)
  proof counting_sources(@grid, states, switch.from, areas.sources(switch.from))
  proof counting_sources(@grid, states, switch.to, areas.sources(switch.to))
  loads = island_loads(@grid, areas)
  states[id] is :open
    and areas.sources(switch.from).size + areas.sources(switch.to).size <= 1
    and not off_limits[switch.from]
    and not off_limits[switch.to]
    and has_room(@grid, states, areas, loads, id)
}

fn Board.meets_unanswered_open(self, id: SwitchId) -> Bool {
  require id < @tracked.size
  claim result == @waits_on_an_open(id)

  if not @contacts.any(contact => contact.unanswered() is some(Command { to: :open, .. })) {
    return false
  }

  switch = @grid.switches[id]
  power = feed(@grid, @tracked)
  @contacts.any(contact => {
    some(Command { switch: opening, to: :open }) = contact.unanswered() else return false
    node = @grid.switches[opening].from
    power.joins(node, switch.from) or power.joins(node, switch.to)
  })
}

spec fn Board.stays_safe_when_unknown(self, id: Int) -> Bool {
  states = @tracked.with_item_at(id, :unknown)
  has_one_source_at_most(@grid, states)
    and is_dead(@grid, states, @fault)
    and every crew in @crews { is_dead(@grid, states, crew) }
}

// Takes a controller's answer to its command, which is where that switch now stands.
pub fn Board.record_answer(edit self, controller: ControllerId, position: Position) {
  require controller < @contacts.size
  claim (old @contacts)[controller].unanswered() is some(command)
    and @tracked == (old @tracked).with_item_at(command.switch, state_at(position))
  claim @contacts == (old @contacts).with_item_at(controller, :idle)
  claim (old @contacts)[controller].unanswered() is some(command) and every id: SwitchId {
    @stuck.has(id) == ((old @stuck).has(id) or (id == command.switch and position != command.to))
  }

  command = @contacts[controller].unanswered() else panic("an answer follows a command")
  spec worst = if_nobody_answers(@grid, @tracked, @contacts)
  proof opening_overloads_nothing(
    @grid,
    @tripped,
    @tracked,
    @tracked.with_item_at(command.switch, state_at(position)),
  )
  @tracked[command.switch] = state_at(position)
  @contacts[controller] = :idle
  if position != command.to { @stuck.add(command.switch) }
  proof opening_joins_nothing(@grid, worst, if_nobody_answers(@grid, @tracked, @contacts))
}

pub fn Board.record_timeout(edit self, controller: ControllerId) {
  require controller < @contacts.size
  claim @tracked == old @tracked
  claim (old @contacts)[controller] is :awaited(command)
    and @contacts == (old @contacts).with_item_at(controller, :silent(command))

  :awaited(command) = @contacts[controller] else panic("a timeout follows a command")
  @contacts[controller] = :silent(command)
}

// If the controller had answered everything, its switches stay where it reported them.
pub fn Board.record_exit(edit self, controller: ControllerId) {
  require controller < @contacts.size
  claim @tracked == old @tracked
  claim @contacts == (old @contacts).with_item_at(
    controller,
    if (old @contacts)[controller] is :idle | :exited { :exited } else { :lost },
  )

  @contacts[controller] = if @contacts[controller] is :idle | :exited { :exited } else { :lost }
}

fn is_cut_off(grid: Network, states: [State], node: NodeId) -> Bool {
  proved require node < grid.nodes.size
  claim result == is_dead(grid, states, node)

  feed(grid, states).is_dead(node)
}
