// The interlock, which is the safety check that every command has to pass. The spec functions say
// when it lets one through, and the code below them is proved to agree.
part of board

// Switches that are known to be open stand between this node and every source, the fault and every
// crew.
pub spec fn Board.is_isolated(self, node: Int) -> Bool {
  is_dead(@grid, @states(), node)
    and not are_joined(@grid, @states(), @fault, node)
    and every crew in @crews { not are_joined(@grid, @states(), crew, node) }
}

// The switch is closed, and can't be carrying power.
pub spec fn Board.may_open(self, id: Int) -> Bool {
  0 <= id < @tracked.size
    and @tracked[id] is :closed
    and is_dead(@grid, @tracked, @grid.switches[id].from)
}

// The switch is open, one end is dead, the other has one source at most, and neither is joined to
// the fault or to a crew. That source has the capacity for both.
pub spec fn Board.may_close(self, id: Int) -> Bool {
  if not (0 <= id < @tracked.size) { return false }
  switch = @grid.switches[id]
  @states()[id] is :open
    and (is_dead(@grid, @states(), switch.from) or is_dead(@grid, @states(), switch.to))
    and not touches(@grid, @states(), id, @fault)
    and (every crew in @crews { not touches(@grid, @states(), id, crew) })
    and is_fed_once_at_most(@grid, @states(), switch.from)
    and is_fed_once_at_most(@grid, @states(), switch.to)
    and has_room_to_close(@grid, @states(), switch)
}

// Power that was sent through this switch could be cut off again, if another one opened late.
pub spec fn Board.waits_on_an_open(self, id: Int) -> Bool {
  0 <= id < @tracked.size and any contact in @contacts {
    contact.unanswered() is some(command)
      and command.to is :open
      and touches(@grid, @tracked, id, @grid.switches[command.switch].from)
  }
}

// When the interlock has to let a command through, and the only time that it may.
pub spec fn Board.may_send(self, command: Command) -> Bool {
  if command.switch >= @tracked.size { return false }
  owner = @grid.switches[command.switch].controller
  is_safe = match command.to {
    :open => @may_open(command.switch)
    :closed => @may_close(command.switch) and not @waits_on_an_open(command.switch)
  }

  worst = if_nobody_answers(@grid, @tracked, @contacts.with_item_at(owner, :awaited(command)))
  @contacts[owner] is :idle and is_safe and (not @is_strict or has_one_source_at_most(@grid, worst))
}

// The interlock, which every command has to pass before it's sent. If it returns true, the board
// takes the command as sent.
pub fn Board.permit(edit self, command: Command) -> Bool {
  require command.switch < @tracked.size
  spec switch = (old @grid).switches[command.switch]
  claim result == (old self).may_send(command)
  claim if result { (old @contacts)[switch.controller] is :idle }
  claim if result and command.to is :closed {
    (old self).is_isolated(switch.from) or (old self).is_isolated(switch.to)
  }

  claim if result {
    @tracked == (old @tracked).with_item_at(command.switch, :unknown)
      and @contacts == (old @contacts).with_item_at(switch.controller, :awaited(command))
  } else {
    identical(self, old self)
  }

  if not @would_permit(command) { return false }

  owner = @owner(command.switch)
  spec worst = if_nobody_answers(@grid, @tracked, @contacts.with_item_at(owner, :awaited(command)))
  spec sure_states = known_closed(@tracked)
  proof closing_joins_only_its_ends(@grid, @tracked, command.switch)
  proof a_command_overloads_nothing(self, command)
  @tracked[command.switch] = :unknown
  @contacts[owner] = :awaited(command)
  proof opening_joins_nothing(@grid, worst, if_nobody_answers(@grid, @tracked, @contacts))
  prove every node in 0..@grid.nodes.size {
    if not is_dead(@grid, sure_states, node) { @has_power(node) }
  } by {
    match command.to {
      :open => opening_a_dead_switch_cuts_nothing(
        @grid,
        old @tracked,
        sure_states,
        known_closed(@tracked),
        command.switch,
      )
      :closed => opening_joins_nothing(@grid, known_closed(@tracked), sure_states)
    }
  }

  true
}

// What the interlock would say, with nothing taken as sent.
pub fn Board.would_permit(self, command: Command) -> Bool {
  require command.switch < @tracked.size
  claim result == @may_send(command)
  claim if result { @stays_safe_when_unknown(command.switch) }

  owner = @owner(command.switch)
  is_safe = match command.to {
    :open => @is_safe_to_open(command.switch)
    :closed => @is_safe_to_close(command.switch) and not @meets_unanswered_open(command.switch)
  }

  if @contacts[owner] is not :idle or not is_safe { return false }
  if not @is_strict { return true }

  var contacts = @contacts
  contacts[owner] = :awaited(command)
  find_joined_sources(@grid, if_nobody_answers(@grid, @tracked, contacts)) is none
}

fn Board.is_safe_to_open(self, id: SwitchId) -> Bool {
  require id < @tracked.size
  claim result == @may_open(id)
  claim if result { @stays_safe_when_unknown(id) }

  @tracked[id] is :closed and is_cut_off(@grid, @tracked, @grid.switches[id].from)
}

fn Board.is_safe_to_close(self, id: SwitchId) -> Bool {
  require id < @tracked.size
  spec ends = @grid.switches[id]
  claim result == @may_close(id)
  claim if result { @is_isolated(ends.from) or @is_isolated(ends.to) }
  claim if result { @stays_safe_when_unknown(id) }

  switch = @grid.switches[id]
  states = @states()
  areas = feed(@grid, states)
  off_limits = @off_limits(areas)
  proof opening_joins_nothing(@grid, states, @tracked)
  proof closing_joins_only_its_ends(@grid, @tracked, id)
  proof counting_sources(@grid, states, switch.from, areas.sources(switch.from))
  proof counting_sources(@grid, states, switch.to, areas.sources(switch.to))
  loads = island_loads(@grid, areas)
  states[id] is :open
    and areas.sources(switch.from).size + areas.sources(switch.to).size <= 1
    and not off_limits[switch.from]
    and not off_limits[switch.to]
    and has_room(@grid, states, areas, loads, id)
}

fn Board.meets_unanswered_open(self, id: SwitchId) -> Bool {
  require id < @tracked.size
  claim result == @waits_on_an_open(id)

  if not @contacts.any(contact => contact.unanswered() is some(Command { to: :open, .. })) {
    return false
  }

  switch = @grid.switches[id]
  power = feed(@grid, @tracked)
  @contacts.any(contact => {
    some(Command { switch: opening, to: :open }) = contact.unanswered() else return false
    node = @grid.switches[opening].from
    power.joins(node, switch.from) or power.joins(node, switch.to)
  })
}

spec fn Board.stays_safe_when_unknown(self, id: Int) -> Bool {
  states = @tracked.with_item_at(id, :unknown)
  has_one_source_at_most(@grid, states)
    and is_dead(@grid, states, @fault)
    and every crew in @crews { is_dead(@grid, states, crew) }
}

fn is_cut_off(grid: Network, states: [State], node: NodeId) -> Bool {
  proved require node < grid.nodes.size
  claim result == is_dead(grid, states, node)

  feed(grid, states).is_dead(node)
}
