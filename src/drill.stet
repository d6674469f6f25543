// Runs the drill. Each controller works on one command at a time, and they all work at once.
import ./board { Board }
import ./commands { Command }
import ./feed { joined_sources, state_at }
import ./network { ControllerId, NodeId, Position }
import ./planner
import ./shortcuts { Foresight }

// An answer only ever follows a command, and nothing follows an exit.
pub type News = answered(ControllerId, Position) | exited(ControllerId)

pub port Controllers {
  is_running(controller: ControllerId) -> Bool

  // The command may not leave until the next `receive`.
  send(controller: ControllerId, command: Command)

  // Waits at most `wait` for some news. It may leave more for the next call.
  receive(wait: Duration) within forever -> List<News>

  // Whether `receive` has yet to return an answer or an exit that has already happened. It's only
  // asked of a controller that isn't known to have exited.
  has_news(controller: ControllerId) -> Bool
}

pub data Timing {
  timeout: Duration,  // How long a controller has to answer.
  grace: Duration,    // How long after that the drill stays open for a late answer.
}

pub type Event =
  | sent(Command)
  | done(Command)
  | failed(Command)
  | timed_out(ControllerId)
  | reported_again(ControllerId)
  | exited(ControllerId)
  | lost(ControllerId)
  | sources_in_doubt(List<NodeId>)
  | held_back(Command)  // The interlock still refused it when the drill ended.

// Runs until there's nothing left to send or to wait for, and passes on each event as it happens.
pub fn run(edit board: Board, timing: Timing, record: fn(Event)) {
  claim board.follows_from(old board)

  // It doesn't give up while an answer is due, or while a safe close would restore power.
  claim Controllers.receive returned :canceled
    or (not board.is_waiting() and planner.has_nothing_left_to_try(board))

  // The board is only given answers that have just come.
  claim before Board.record_answer(_, controller, position) {
    last Controllers.receive returned :ok(news) and news.has(:answered(controller, position))
  }

  // Neither the clock nor what was last received shows that a controller is silent, since the drill
  // may have been paused, and news may have piled up.
  claim before Board.record_timeout(_, controller) {
    last Controllers.has_news(controller) returned false
  }

  // When each controller's latest command times out.
  var deadlines = List.filled(board.contacts.size, Clock.monotonic())
  var foresight = Foresight()
  loop {
    invariant board.follows_from(old board)

    step = send_next(edit board, edit foresight)
    wait = match step {
      some(_) => 0s
      none => time_to_next_deadline(board, deadlines, timing) else break
    }

    // A command's time only starts once it has left. Recording can block, so that waits too.
    received = Controllers.receive(wait)
    heard_at = Clock.monotonic()
    if step is some(:sent(command)) {
      deadlines[board.owner(command.switch)] = heard_at + timing.timeout
    }

    if step is some(event) { record(event) }
    match received {
      :ok(news) => for item in news { take_news(edit board, item, record) }
      :timed_out | :malformed => {}  // To the drill, that's the same as silence.
      :canceled => return
    }

    for controller, deadline in deadlines {
      if board.contacts[controller] is :awaited(_)
          and deadline <= heard_at
          and not Controllers.has_news(controller) {
        earlier = sources_in_doubt(board)
        board.record_timeout(controller)
        record(:timed_out(controller))
        warn_of_doubt(board, earlier, record)
      }
    }
  }

  for command in planner.proposals(board) { record(:held_back(command)) }
}

// Sends the best command that the interlock permits, unless it finds that controller gone.
fn send_next(edit board: Board, edit foresight: Foresight) -> Event? {
  claim before Controllers.send(controller, command) {
    last Board.permit(_, command) returned true
      and last Controllers.is_running(controller) returned true
  }

  claim before Controllers.send(controller, command) {
    controller == (old board).owner(command.switch)
  }

  claim Controllers.send.calls.size <= 1

  // A command is on the board just when it has been sent.
  claim if result is some(:sent(command)) {
    Controllers.send(command: command) called
      and board.contacts[board.owner(command.switch)] == :awaited(command)
  } else {
    Controllers.send never called and board.tracked == (old board).tracked
  }

  claim if result is none and not board.is_waiting() { planner.has_nothing_left_to_try(board) }

  proposals = planner.proposals_with_foresight(board, edit foresight)
  for at, command in proposals {
    invariant identical(board, old board)
    invariant every refused in proposals[..at] { not board.may_send(refused) }

    controller = board.owner(command.switch)

    // The news of an exit may still be on its way, so ask about the process itself.
    if not Controllers.is_running(controller) {
      board.record_exit(controller)
      return :exited(controller)
    }

    if board.permit(command) {
      Controllers.send(controller, command)
      return :sent(command)
    }
  }

  none
}

// Returns none if no answer is worth waiting for, and all the news has been heard. News that's
// known to be there gets a real wait, which it cuts short, since a wait of 0s may not bring it.
fn time_to_next_deadline(board: Board, deadlines: [MonotonicTime], timing: Timing) -> Duration? {
  proved require deadlines.size == board.contacts.size
  claim if board.is_waiting() { result is not none }

  now = Clock.monotonic()
  var waits = List<Duration>()
  for controller, deadline in deadlines {
    invariant every done in 0..controller {
      if board.contacts[done] is :awaited(_) { waits.size > 0 }
    }

    match board.contacts[controller] {
      :awaited(_) if deadline > now => waits.push(deadline - now)
      :awaited(_) => waits.push(if Controllers.has_news(controller) { timing.timeout } else { 0s })
      :silent(_) => if deadline + timing.grace > now { waits.push(deadline + timing.grace - now) }
      :idle | :exited | :lost => {}
    }
  }

  if waits.min() is some(wait) { return wait }
  for controller, contact in board.contacts {
    if not contact.has_exited() and Controllers.has_news(controller) { return timing.timeout }
  }

  none
}

fn take_news(edit board: Board, news: News, record: fn(Event)) {
  claim match news {
    :answered(controller, position) => (old board).contacts[controller].unanswered()
        is some(command)
      and board.tracked[command.switch] == state_at(position)
      and board.contacts[controller] is :idle
    :exited(controller) => board.contacts[controller] is :exited | :lost
  }

  match news {
    :answered(controller, position) => {
      contact = board.contacts[controller]
      command = contact.unanswered() else panic("an answer follows a command")
      board.record_answer(controller, position)
      if contact is :silent(_) { record(:reported_again(controller)) }
      record(if position == command.to { :done(command) } else { :failed(command) })
    }
    :exited(controller) => {
      contact = board.contacts[controller]
      if contact.has_exited() { return }

      earlier = sources_in_doubt(board)
      board.record_exit(controller)
      record(if contact is :idle { :exited(controller) } else { :lost(controller) })
      warn_of_doubt(board, earlier, record)
    }
  }
}

fn sources_in_doubt(board: Board) -> List<List<NodeId>> {
  joined_sources(board.grid, board.states())
}

// A controller that has just dropped out may own open ties, which now count as closed. `earlier` is
// what was in doubt before that.
fn warn_of_doubt(board: Board, earlier: [List<NodeId>], record: fn(Event)) {
  for group in sources_in_doubt(board) {
    if not earlier.has(group) { record(:sources_in_doubt(group)) }
  }
}
