// Chooses what to switch next. Each choice depends only on what the board now shows, so it adapts.
// It only proposes, and the board's interlock decides.
//
// The rule is to isolate, then close, then split, as `wanted_commands` does. Whatever comes from
// shortcuts.stet, including foresight, only makes that quicker.
//
// A drill ends because each switch moves at most twice. It's only opened while it's dead, closing
// it makes it live for good, and one that fails isn't tried again.
import ./board { Board, has_not_failed }
import ./closes { restoring_closes, would_restore }
import ./commands { Command }
import ./isolation { Isolation }
import ./shortcuts { Foresight }
import ./snapshot { Snapshot }
import ./splitter { splitting_opens }

// The interlock would refuse every close that could restore power, unless that switch has failed.
pub spec fn has_nothing_left_to_try(board: Board) -> Bool {
  every id, switch in board.grid.switches {
    board.stuck.has(id)
      or not (would_restore(board, switch) and board.may_send(Command { switch: id, to: :closed }))
  }
}

// The commands that are worth sending now, best first. Sending one may rule out the others. Those
// that a strict drill is holding back are among them, so that it can report them when it ends.
pub fn proposals(board: Board) -> List<Command> {
  claim every command in result { has_not_failed(board, command) }
  claim if not board.is_waiting() and every command in result { not board.may_send(command) } {
    has_nothing_left_to_try(board)
  }

  var foresight = Foresight()
  proposals_with_foresight(board, edit foresight)
}

// The same best choice, which is quicker for a caller that keeps `foresight` between calls.
pub fn proposals_with_foresight(board: Board, edit foresight: Foresight) -> List<Command> {
  claim every command in result { has_not_failed(board, command) }
  claim if not board.is_waiting() and every command in result { not board.may_send(command) } {
    has_nothing_left_to_try(board)
  }

  if foresight.next_open(board) is some(open) { return [open] }

  wanted_commands(board, edit foresight)
    .filter(command => board.contacts[board.owner(command.switch)] is :idle)
}

// The planner's choice, whether or not each command's controller is free.
fn wanted_commands(board: Board, edit foresight: Foresight) -> List<Command> {
  claim every command in result { has_not_failed(board, command) }
  claim if not board.is_waiting() and every command in result { not board.may_send(command) } {
    has_nothing_left_to_try(board)
  }

  // First isolate. Nothing is closed while an open is still to be sent, or is awaited.
  Isolation { opens, held_back } = Isolation(board)
  is_opening = board.contacts.any(contact => contact is :awaited(Command { to: :open, .. }))
  if not opens.is_empty() or is_opening { return held_back + opens }

  // Then close. Any answer that's due could make a split needless, so a split waits for them all.
  snapshot = Snapshot(board)
  closes = restoring_closes(board, snapshot)
  if board.is_waiting() or shortcuts.has_sure_close(board, snapshot, closes) {
    return held_back + shortcuts.put_off_barred(board, snapshot, closes)
  }

  // Then split. That's last on the list, so it's only sent if the interlock refuses every close.
  held_back + closes + splitting_opens(board, snapshot, edit foresight)
}

// The sequence that the drill would follow if every command succeeded before the next was sent.
pub fn plan(take board: Board) -> List<Command> { apply_plan(edit board) }

// Works out the same plan on the board itself, which is left as the drill would leave it.
pub fn apply_plan(edit board: Board) -> List<Command> {
  claim board.follows_from(old board)

  var sequence = List<Command>(), foresight = Foresight()
  while permit_first(edit board, edit foresight) is some(command) {
    invariant board.follows_from(old board)

    board.record_answer(board.owner(command.switch), command.to)
    sequence.push(command)
  }

  sequence
}

fn permit_first(edit board: Board, edit foresight: Foresight) -> Command? {
  for command in proposals_with_foresight(board, edit foresight) {
    if board.permit(command) { return command }
  }

  none
}
