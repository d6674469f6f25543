// The planner's shortcuts. They're only for speed, and none of them is a rule: the first proposal
// that the interlock permits is the same with them as without.
import ./board { Board, has_not_failed }
import ./commands { Command, Contact }
import ./feed { State }
import ./halving { first_halving }
import ./network { SwitchId }
import ./snapshot { Snapshot }
import ./survey { Survey }

// Whether the interlock is sure to permit one of these closes, which saves looking for a split.
// With no switch unknown, it has no reason to refuse one but a barred controller.
pub fn has_sure_close(board: Board, snapshot: Snapshot, closes: [Command]) -> Bool {
  closes.any(close => not snapshot.barred.has(board.owner(close.switch)))
    and not snapshot.states.has(:unknown)
}

// The interlock is slow to refuse a close, so it's spared those of barred controllers while there's
// anything else to do. They wait for any answer that's due, and otherwise go last.
pub fn put_off_barred(board: Board, snapshot: Snapshot, closes: [Command]) -> List<Command> {
  claim every close in result { closes.has(close) }
  claim board.is_waiting() or every close in closes { result.has(close) }

  others = closes.filter(close => not snapshot.barred.has(board.owner(close.switch)))
  if board.is_waiting() { return others }

  others + closes.filter(close => snapshot.barred.has(board.owner(close.switch)))
}

// A part's edge can have thousands of switches, and choosing afresh for each would find the same
// part every time. This keeps the opens that are sure to come next, for as long as each succeeds
// and nothing else happens.
pub type Foresight {
  opens: List<SwitchId> = [],  // The next one is last.

  // How the board has to look for that one.
  tracked: List<State> = [],
  contacts: List<Contact> = [],
  stuck_count: Size = 0,
}

pub fn Foresight.new() -> Foresight { Foresight {} }

// Foresees what follows the first open of `split`, which is the best for this board and its survey.
pub fn Foresight.after_first(
  board: Board,
  survey: Survey,
  can_open: [Bool],
  split: [SwitchId],
) -> Foresight {
  require not split.is_empty()

  // Once opens have made a better choice possible, more of them can't undo that. So if the last
  // open of a run is still the best choice, all those before it were too.
  var length = 1
  while length < split.size {
    longer = min(2 * length, split.size)
    later = Survey(board, Snapshot(board, opened: split[..longer - 1]))
    if later.snapshot.barred != survey.snapshot.barred
        or later.has_area_that_fits()
        or first_halving(board.grid, later, can_open) is not none {
      break
    }

    length = longer
  }

  var tracked = board.tracked
  tracked[split[0]] = :open
  Foresight {
    opens: split[1..length].reversed(),
    tracked,
    contacts: board.contacts,
    stuck_count: board.stuck.size,
  }
}

// Takes the next open, if the board is as it was foreseen and the interlock would permit it.
pub fn Foresight.next_open(edit self, board: Board) -> Command? {
  claim if result is some(open) { has_not_failed(board, open) and board.may_send(open) }

  if board.tracked != @tracked or board.contacts != @contacts or board.stuck.size != @stuck_count {
    return none
  }

  switch = try @opens.pop()
  @tracked[switch] = :open
  open = Command { switch, to: :open }
  if board.can_move(switch) and board.would_permit(open) { open } else { none }
}
