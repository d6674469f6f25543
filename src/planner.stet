// Chooses what to switch next. Each choice depends only on what the board now shows, so it adapts.
// It only proposes, and the board's interlock decides.
//
// A drill ends because each switch moves at most twice. It's only opened while it's dead, closing
// it makes it live for good, and one that fails isn't tried again.
import ./board { Board, Command, is_dead }
import ./capacity { has_room }
import ./feed { Feed, State, feed, known_closed }
import ./network { ControllerId, NodeId, Switch, SwitchId }
import ./snapshot { Snapshot }
import ./splitter { Foresight, best_split }
import ./survey { Survey }

// Closing the switch would take power from a node that surely has it to one that surely hasn't.
pub spec fn would_restore(board: Board, switch: Switch) -> Bool {
  sure_states = known_closed(board.states())
  (not is_dead(board.grid, sure_states, switch.from)
      and is_dead(board.grid, board.states(), switch.to))
    or (not is_dead(board.grid, sure_states, switch.to)
      and is_dead(board.grid, board.states(), switch.from))
}

// The interlock would refuse every close that could restore power, unless that switch has failed.
pub spec fn has_nothing_left_to_try(board: Board) -> Bool {
  every id, switch in board.grid.switches {
    board.stuck.has(id)
      or not (would_restore(board, switch) and board.may_send(Command { switch: id, to: :closed }))
  }
}

pub spec fn has_not_failed(board: Board, command: Command) -> Bool {
  command.switch < board.tracked.size and not board.stuck.has(command.switch)
}

// The commands that are worth sending now, best first. Sending one may rule out the others.
pub fn proposals(board: Board) -> List<Command> {
  claim every command in result { has_not_failed(board, command) }
  claim if not board.is_waiting() and every command in result { not board.may_send(command) } {
    has_nothing_left_to_try(board)
  }

  var foresight = Foresight()
  proposals_with(board, edit foresight)
}

// The same best choice, which is quicker for a caller that keeps `foresight` between calls.
pub fn proposals_with(board: Board, edit foresight: Foresight) -> List<Command> {
  claim every command in result { has_not_failed(board, command) }
  claim if not board.is_waiting() and every command in result { not board.may_send(command) } {
    has_nothing_left_to_try(board)
  }

  if foresight.next_open(board) is some(switch) {
    open = Command { switch, to: :open }
    if board.can_move(switch) and board.would_permit(open) { return [open] }
  }

  states = board.states()
  var barred = Set<ControllerId>(), held_back = List<Command>()
  var opens = isolating_opens(board, states, barred)

  // A strict drill may refuse a controller every command. With no answer on its way to change that,
  // isolate without it. Its opens stay on the list, so that the drill reports them.
  while not board.is_waiting()
      and not opens.is_empty()
      and not opens.any(open => board.would_permit(open)) {
    invariant every command in held_back { has_not_failed(board, command) }
    invariant every command in opens { has_not_failed(board, command) }

    for open in opens { barred.add(board.owner(open.switch)) }
    held_back.extend(opens)
    opens = isolating_opens(board, states, barred)
  }

  is_opening = board.contacts.any(contact => contact is :awaited(Command { to: :open, .. }))
  wanted = if opens.is_empty() and not is_opening {
    restoring_commands(board, edit foresight)
  } else {
    opens
  }

  (held_back + wanted).filter(command => board.contacts[board.owner(command.switch)] is :idle)
}

// The closes that fit, and then the opens for a split if it may come to that. The interlock is slow
// to refuse a close, so it's spared those of a barred controller while there's anything else to do.
fn restoring_commands(board: Board, edit foresight: Foresight) -> List<Command> {
  claim every command in result { has_not_failed(board, command) }
  claim board.is_waiting() or has_each_restoring_close(board, result)

  snapshot = Snapshot(board)
  closes = restoring_closes(board, snapshot)
  allowed = closes.filter(close => not snapshot.barred.has(board.owner(close.switch)))

  // Any answer that's due could make a split needless, so a split waits for them all.
  if board.is_waiting() { return allowed }

  // With no switch unknown, the interlock has no other reason to refuse one.
  if not allowed.is_empty() and not snapshot.states.has(:unknown) {
    return allowed + closes.filter(close => snapshot.barred.has(board.owner(close.switch)))
  }

  closes + splitting_opens(board, snapshot, edit foresight)
}

spec fn has_each_restoring_close(board: Board, commands: [Command]) -> Bool {
  every id, switch in board.grid.switches {
    close = Command { switch: id, to: :closed }
    if not board.stuck.has(id) and would_restore(board, switch) and board.may_send(close) {
      commands.has(close)
    }
  }
}

fn splitting_opens(
  board: Board,
  take snapshot: Snapshot,
  edit foresight: Foresight,
) -> List<Command> {
  proved require snapshot.states.size == board.tracked.size
  claim every command in result { has_not_failed(board, command) }

  if not board.grid.has_capacities() { return [] }
  var survey = Survey(board, snapshot)
  split = best_split(board.grid, survey)
  if split.first() is some(switch) {
    foresight = Foresight.after_first(board, survey, split)
    return [Command { switch, to: :open }]
  }

  if survey.snapshot.barred.is_empty() { return [] }

  // If a strict drill is holding back the only split, its opens go on the list to be reported.
  survey.can_move = List.filled_by(survey.snapshot.states.size, id => board.can_move(id))
  best_split(board.grid, survey)
    .filter(switch => survey.snapshot.barred.has(board.owner(switch)))
    .map(switch => Command { switch, to: :open })
}

// The sequence that the drill would follow if every command succeeded before the next was sent.
pub fn plan(take board: Board) -> List<Command> { rehearse(edit board) }

// Returns the plan, and leaves the board as it would be after it.
pub fn rehearse(edit board: Board) -> List<Command> {
  claim board.follows_from(old board)

  var sequence = List<Command>(), foresight = Foresight()
  while permit_first(edit board, edit foresight) is some(command) {
    invariant board.follows_from(old board)

    board.record_answer(board.owner(command.switch), command.to)
    sequence.push(command)
  }

  sequence
}

fn permit_first(edit board: Board, edit foresight: Foresight) -> Command? {
  for command in proposals_with(board, edit foresight) {
    if board.permit(command) { return command }
  }

  none
}

// The fault and each crew have a zone, which is all that can't be parted from them, so it grows
// past a switch that's stuck or out of reach. These are the opens around each zone's edge, apart
// from any that would cut off power.
fn isolating_opens(board: Board, states: [State], barred: Set<ControllerId>) -> List<Command> {
  proved require states.size == board.tracked.size
  claim every command in result { has_not_failed(board, command) }

  // A node's zone is numbered by the segment that it grew from.
  var zones: List<NodeId?> = List.filled(board.grid.nodes.size, none), edge = List<SwitchId>()
  for start in [board.fault] + board.crews {
    invariant every each in edge { each < states.size and not board.stuck.has(each) }

    var stack: List<NodeId> = [start]
    while stack.pop() is some(node) {
      if zones[node] is not none { continue }
      zones[node] = start
      for id in board.grid.switches_at[node] {
        neighbour = board.grid.switches[id].other_end(node)
        if states[id] is :open or zones[neighbour] is not none { continue }
        if not board.can_move(id) or barred.has(board.owner(id)) {
          stack.push(neighbour)
        } else if states[id] is :closed {
          edge.push(id)
        }
      }
    }
  }

  edge.retain(id => zones[board.grid.switches[id].from] != zones[board.grid.switches[id].to])
  if edge.is_empty() { return [] }

  edge.sort()
  prove every each in edge { each < states.size and not board.stuck.has(each) }
  power = feed(board.grid, board.tracked)
  edge
    .filter(id => power.is_dead(board.grid.switches[id].from))
    .map(switch => Command { switch, to: :open })
}

// The closes that would take power from a live node to a dead and healthy area that fits. Breakers
// come first, so that a feeder takes back what it can before its neighbours are asked.
fn restoring_closes(board: Board, snapshot: Snapshot) -> List<Command> {
  proved require snapshot.shows(board)
  claim every command in result { has_not_failed(board, command) }
  claim board.is_waiting() or has_each_restoring_close(board, result)

  Snapshot { states, sure, areas, area_loads, off_limits, .. } = snapshot
  var breakers = List<Command>(), ties = List<Command>()
  for id, switch in board.grid.switches {
    invariant every command in breakers { has_not_failed(board, command) }
    invariant every command in ties { has_not_failed(board, command) }
    invariant every done in 0..id {
      close = Command { switch: done, to: :closed }
      if not board.stuck.has(done)
          and would_restore(board, board.grid.switches[done])
          and board.may_send(close) {
        breakers.has(close) or ties.has(close)
      }
    }

    if states[id] is not :open or not board.can_move(id) { continue }
    if not has_room(board.grid, states, areas, area_loads, id) { continue }
    is_useful = [(switch.from, switch.to), (switch.to, switch.from)].any(((live, dead)) => {
      not sure.is_dead(live) and areas.is_dead(dead) and not off_limits[dead]
    })

    prove if would_restore(board, switch) and board.may_close(id) { is_useful }
    if not is_useful { continue }
    edit closes = if board.grid.is_breaker(switch) { breakers } else { ties }
    closes.push(Command { switch: id, to: :closed })
  }

  without_overtaking(board, areas, breakers + ties)
}

// A close that's only waiting for its controller to be free keeps its turn, so this leaves out any
// later one for the same dead segments, or from the same source if that has a limit.
fn without_overtaking(board: Board, areas: Feed, closes: [Command]) -> List<Command> {
  claim every close in result { closes.has(close) }
  claim board.is_waiting() or result == closes

  var kept = List<Command>(), spoken_for = Set<Size>()
  for at, close in closes {
    invariant board.is_waiting() or (kept == closes[..at] and spoken_for.is_empty())

    switch = board.grid.switches[close.switch]

    // A dead end has no sources, so it's always among these.
    contested = [switch.from, switch.to]
      .filter(end => areas.sources(end).all(source => board.grid.capacities[source] is not none))
      .map(end => areas.island(end))
    if not contested.any(island => spoken_for.has(island)) { kept.push(close) }
    if board.contacts[switch.controller] is :awaited(_) { spoken_for.extend(contested) }
  }

  kept
}
