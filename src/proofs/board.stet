// Lemmas for the board's claims.
part of board

// Whatever one more switch joins was joined already, or was joined to the ends of that switch.
proof fn closing_joins_only_its_ends(grid: Network, before: [State], id: Int) {
  require before.size == grid.switches.size, 0 <= id < before.size
  claim every a: Int {
    every b: Int {
      if are_joined(grid, before.with_item_at(id, :unknown), a, b) {
        are_joined(grid, before, a, b)
          or (touches(grid, before, id, a) and touches(grid, before, id, b))
      }
    }
  } by {
    side = range_list(0, grid.nodes.size).map(node => {
      are_joined(grid, before, a, node)
        or (touches(grid, before, id, a) and touches(grid, before, id, node))
    })

    prove if 0 <= a < grid.nodes.size { is_division(grid, before.with_item_at(id, :unknown), side) }
  }
}

proof fn counting_sources(grid: Network, states: [State], node: Int, sources: [NodeId]) {
  require is_rising(sources)
  require every source: NodeId {
    sources.has(source) == (grid.is_source(source) and are_joined(grid, states, source, node))
  }

  claim (sources.size == 0) == is_dead(grid, states, node)
  claim (sources.size <= 1) == is_fed_once_at_most(grid, states, node)
}

// `after` differs from `before` only at a switch that's dead even in `wider`.
proof fn opening_a_dead_switch_cuts_nothing(
  grid: Network,
  wider: [State],
  before: [State],
  after: [State],
  id: Int,
) {
  require wider.size == grid.switches.size, 0 <= id < wider.size
  require conducts_no_more(before, wider), after == before.with_item_at(id, :open)
  require wider[id] is not :open, is_dead(grid, wider, grid.switches[id].from)
  claim every node: Int {
    if is_dead(grid, after, node) { is_dead(grid, before, node) }
  }

  closing_joins_only_its_ends(grid, after, id)
}

// If all that's joined to `node` was joined to `a` or `b`, it has no more load than those two had.
proof fn load_is_covered(
  grid: Network,
  before: [State],
  a: Int,
  b: Int,
  after: [State],
  node: Int,
) {
  require every each in 0..grid.nodes.size {
    if are_joined(grid, after, node, each) {
      are_joined(grid, before, a, each) or are_joined(grid, before, b, each)
    }
  }

  claim load_on(grid, after, node) <= load_on(grid, before, a) + load_on(grid, before, b)
}

proof fn opening_overloads_nothing(
  grid: Network,
  tripped: [SwitchId],
  before: [State],
  after: [State],
) {
  require conducts_no_more(after, before), overloads_nothing(grid, tripped, before)
  claim overloads_nothing(grid, tripped, after)

  opening_joins_nothing(grid, before, after)
}

// `wider` are the states by which the switch was found to have room.
proof fn closing_with_room_overloads_nothing(
  grid: Network,
  tripped: [SwitchId],
  wider: [State],
  before: [State],
  id: Int,
) {
  require before.size == grid.switches.size, 0 <= id < before.size, conducts_no_more(before, wider)
  require overloads_nothing(grid, tripped, before),
    has_room_to_close(grid, wider, grid.switches[id])
  claim overloads_nothing(grid, tripped, before.with_item_at(id, :unknown))

  after = before.with_item_at(id, :unknown)
  switch = grid.switches[id]
  opening_joins_nothing(grid, wider, before)
  closing_joins_only_its_ends(grid, before, id)
  prove every source in 0..grid.source_count {
    if touches(grid, before, id, source) {
      load_on(grid, after, source)
        <= load_on(grid, wider, switch.from) + load_on(grid, wider, switch.to)
    }
  } by {
    if touches(grid, before, id, source) {
      load_is_covered(grid, wider, switch.from, switch.to, after, source)
    }
  }

  prove every source in 0..grid.source_count {
    if not touches(grid, before, id, source) {
      load_on(grid, after, source) <= load_on(grid, before, source)
    }
  }
}

proof fn a_command_overloads_nothing(board: Board, command: Command) {
  require board.may_send(command)
  claim overloads_nothing(
    board.grid,
    board.tripped,
    board.tracked.with_item_at(command.switch, :unknown),
  )

  match command.to {
    :open => opening_overloads_nothing(
      board.grid,
      board.tripped,
      board.tracked,
      board.tracked.with_item_at(command.switch, :unknown),
    )
    :closed => closing_with_room_overloads_nothing(
      board.grid,
      board.tripped,
      board.states(),
      board.tracked,
      command.switch,
    )
  }
}
