// Chooses the closes that would restore power.
import ./board { Board, has_not_failed }
import ./capacity { has_room }
import ./commands { Command }
import ./feed { Feed, is_dead, known_closed }
import ./network { Switch }
import ./snapshot { Snapshot }

// Closing the switch would take power from a node that surely has it to one that surely hasn't.
pub spec fn would_restore(board: Board, switch: Switch) -> Bool {
  sure_states = known_closed(board.states())
  (not is_dead(board.grid, sure_states, switch.from)
      and is_dead(board.grid, board.states(), switch.to))
    or (not is_dead(board.grid, sure_states, switch.to)
      and is_dead(board.grid, board.states(), switch.from))
}

spec fn has_each_restoring_close(board: Board, commands: [Command]) -> Bool {
  every id, switch in board.grid.switches {
    close = Command { switch: id, to: :closed }
    if not board.stuck.has(id) and would_restore(board, switch) and board.may_send(close) {
      commands.has(close)
    }
  }
}

// The closes that would take power from a live node to a dead and healthy area that fits, in the
// order that they're tried.
pub fn restoring_closes(board: Board, snapshot: Snapshot) -> List<Command> {
  proved require snapshot.shows(board)
  claim every command in result { has_not_failed(board, command) }
  claim board.is_waiting() or has_each_restoring_close(board, result)

  Snapshot { states, sure, areas, area_loads, off_limits, .. } = snapshot
  var closes = List<Command>()
  for at, id in board.grid.closing_order {
    invariant every command in closes { has_not_failed(board, command) }
    invariant every done in board.grid.closing_order[..at] {
      close = Command { switch: done, to: :closed }
      if not board.stuck.has(done)
          and would_restore(board, board.grid.switches[done])
          and board.may_send(close) {
        closes.has(close)
      }
    }

    if states[id] is not :open or not board.can_move(id) { continue }
    if not has_room(board.grid, states, areas, area_loads, id) { continue }
    switch = board.grid.switches[id]
    is_useful = [(switch.from, switch.to), (switch.to, switch.from)].any(((live, dead)) => {
      not sure.is_dead(live) and areas.is_dead(dead) and not off_limits[dead]
    })

    prove if would_restore(board, switch) and board.may_close(id) { is_useful }
    if is_useful { closes.push(Command { switch: id, to: :closed }) }
  }

  without_overtaking(board, areas, closes)
}

// A close that's only waiting for its controller to be free keeps its turn, so this leaves out any
// later one for the same dead segments, or from the same source if that has a limit.
fn without_overtaking(board: Board, areas: Feed, closes: [Command]) -> List<Command> {
  claim every close in result { closes.has(close) }
  claim board.is_waiting() or result == closes

  var kept = List<Command>(), spoken_for = Set<Size>()
  for at, close in closes {
    invariant board.is_waiting() or (kept == closes[..at] and spoken_for.is_empty())

    switch = board.grid.switches[close.switch]

    // A dead end has no sources, so it's always among these.
    contested = [switch.from, switch.to]
      .filter(end => areas.sources(end).all(source => board.grid.capacities[source] is not none))
      .map(end => areas.island(end))
    if not contested.any(island => spoken_for.has(island)) { kept.push(close) }
    if board.contacts[switch.controller] is :awaited(_) { spoken_for.extend(contested) }
  }

  kept
}
