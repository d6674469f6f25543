// Chooses what to switch next. Each choice depends only on what the board now shows, so it adapts.
// It only proposes, and the board's interlock decides.
//
// A drill ends because each switch moves at most twice. It's only opened while it's dead, closing
// it makes it live for good, and one that fails isn't tried again.
import ./board { Board, Command, has_not_failed }
import ./closes { has_each_restoring_close, restoring_closes, would_restore }
import ./isolation { Isolation }
import ./snapshot { Snapshot }
import ./splitter { Foresight, splitting_opens }

// The interlock would refuse every close that could restore power, unless that switch has failed.
pub spec fn has_nothing_left_to_try(board: Board) -> Bool {
  every id, switch in board.grid.switches {
    board.stuck.has(id)
      or not (would_restore(board, switch) and board.may_send(Command { switch: id, to: :closed }))
  }
}

// The commands that are worth sending now, best first. Sending one may rule out the others.
pub fn proposals(board: Board) -> List<Command> {
  claim every command in result { has_not_failed(board, command) }
  claim if not board.is_waiting() and every command in result { not board.may_send(command) } {
    has_nothing_left_to_try(board)
  }

  var foresight = Foresight()
  proposals_with(board, edit foresight)
}

// The same best choice, which is quicker for a caller that keeps `foresight` between calls.
pub fn proposals_with(board: Board, edit foresight: Foresight) -> List<Command> {
  claim every command in result { has_not_failed(board, command) }
  claim if not board.is_waiting() and every command in result { not board.may_send(command) } {
    has_nothing_left_to_try(board)
  }

  if foresight.next_open(board) is some(switch) {
    open = Command { switch, to: :open }
    if board.can_move(switch) and board.would_permit(open) { return [open] }
  }

  Isolation { opens, held_back } = Isolation(board)
  is_opening = board.contacts.any(contact => contact is :awaited(Command { to: :open, .. }))
  wanted = if opens.is_empty() and not is_opening {
    restoring_commands(board, edit foresight)
  } else {
    opens
  }

  (held_back + wanted).filter(command => board.contacts[board.owner(command.switch)] is :idle)
}

// The closes that fit, and then the opens for a split if it may come to that. The interlock is slow
// to refuse a close, so it's spared those of a barred controller while there's anything else to do.
fn restoring_commands(board: Board, edit foresight: Foresight) -> List<Command> {
  claim every command in result { has_not_failed(board, command) }
  claim board.is_waiting() or has_each_restoring_close(board, result)

  snapshot = Snapshot(board)
  closes = restoring_closes(board, snapshot)
  allowed = closes.filter(close => not snapshot.barred.has(board.owner(close.switch)))

  // Any answer that's due could make a split needless, so a split waits for them all.
  if board.is_waiting() { return allowed }

  // With no switch unknown, the interlock has no other reason to refuse one.
  if not allowed.is_empty() and not snapshot.states.has(:unknown) {
    return allowed + closes.filter(close => snapshot.barred.has(board.owner(close.switch)))
  }

  closes + splitting_opens(board, snapshot, edit foresight)
}

// The sequence that the drill would follow if every command succeeded before the next was sent.
pub fn plan(take board: Board) -> List<Command> { rehearse(edit board) }

// Returns the plan, and leaves the board as it would be after it.
pub fn rehearse(edit board: Board) -> List<Command> {
  claim board.follows_from(old board)

  var sequence = List<Command>(), foresight = Foresight()
  while permit_first(edit board, edit foresight) is some(command) {
    invariant board.follows_from(old board)

    board.record_answer(board.owner(command.switch), command.to)
    sequence.push(command)
  }

  sequence
}

fn permit_first(edit board: Board, edit foresight: Foresight) -> Command? {
  for command in proposals_with(board, edit foresight) {
    if board.permit(command) { return command }
  }

  none
}
