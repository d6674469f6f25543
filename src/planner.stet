// Chooses what to switch next. It keeps no state, so it adapts to whatever the board now shows.
// It only proposes, and the board's interlock decides.
//
// A drill ends because each switch moves at most twice. It's only opened while it's dead, closing
// it makes it live for good, and one that fails isn't tried again.
import ./board { Board, Command }
import ./feed { State, feed, known_closed }
import ./network { ControllerId, SwitchId }

// The commands that are worth sending now, best first. Sending one may rule out the others.
pub fn proposals(board: Board) -> List<Command> {
  states = board.states()
  var barred = Set<ControllerId>(), held_back = List<Command>()
  var opens = isolating_opens(board, states, barred)

  // A strict drill may refuse a controller every command. With no answer on its way to change that,
  // isolate the fault without it. Its opens stay on the list, so that the drill reports them.
  is_waiting = board.contacts.any(contact => contact is :awaited(_))
  while not is_waiting
      and not opens.is_empty()
      and not opens.any(open => board.would_permit(open)) {
    for open in opens { barred.add(board.owner(open.switch)) }
    held_back.extend(opens)
    opens = isolating_opens(board, states, barred)
  }

  is_opening = board.contacts.any(contact => contact is :awaited(Command { to: :open, .. }))
  wanted = if opens.is_empty() and not is_opening { restoring_closes(board, states) } else { opens }
  (held_back + wanted).filter(command => board.contacts[board.owner(command.switch)] is :idle)
}

// The sequence that the drill follows if every command succeeds.
pub fn plan(take board: Board) -> List<Command> {
  var sequence = List<Command>()
  while permit_first(edit board) is some(command) {
    board.record_answer(board.owner(command.switch), command.to)
    sequence.push(command)
  }

  sequence
}

fn permit_first(edit board: Board) -> Command? {
  for command in proposals(board) {
    if board.permit(command) { return command }
  }

  none
}

fn can_move(board: Board, id: SwitchId) -> Bool {
  not board.stuck.has(id) and board.contacts[board.owner(id)] is :idle | :awaited(_)
}

// The fault's zone is all that can't be parted from it, so it grows past a switch that's stuck or
// out of reach. These are the opens around its edge, apart from any that would cut off power.
fn isolating_opens(board: Board, states: [State], barred: Set<ControllerId>) -> List<Command> {
  all_opened = List.filled_by(states.size, id => {
    if can_move(board, id) and not barred.has(board.owner(id)) { State.open } else { states[id] }
  })

  zones = feed(board.grid, all_opened)
  power = feed(board.grid, board.tracked)

  var opens = List<Command>()
  for id, switch in board.grid.switches {
    is_on_edge = zones.joins(board.fault, switch.from) != zones.joins(board.fault, switch.to)
    if is_on_edge and states[id] is :closed and power.is_dead(switch.from) {
      opens.push(Command { switch: id, to: :open })
    }
  }

  opens
}

// The closes that would take power from a live node to a dead and healthy one. Breakers come first,
// so that a feeder takes back what it can before its neighbours are asked.
fn restoring_closes(board: Board, states: [State]) -> List<Command> {
  possible = feed(board.grid, states)
  sure = feed(board.grid, known_closed(states))

  var breakers = List<Command>(), ties = List<Command>()
  for id, switch in board.grid.switches {
    if states[id] is not :open or not can_move(board, id) { continue }
    is_useful = [(switch.from, switch.to), (switch.to, switch.from)].any(((live, dead)) => {
      not sure.is_dead(live) and possible.is_dead(dead) and not possible.joins(board.fault, dead)
    })

    if not is_useful { continue }
    edit closes = if board.grid.is_breaker(switch) { breakers } else { ties }
    closes.push(Command { switch: id, to: :closed })
  }

  breakers + ties
}
