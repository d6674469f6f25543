import sim
import tasks
import ./field {
  Conduct, Congested, FakeControllers, Field, Switchgear, run_safely, run_with_fakes, timing,
}
import ./samples { command, east, faulted, north, town }

// The events after a fault on n2, when one of the town's switches has trouble.
fn events_with(switch: Str, conduct: Conduct) -> List<Event> {
  var board = faulted(town(), "n2")
  conducts = board.grid.switches.map(each => if each.name == switch { conduct } else { :prompt })
  run_with_fakes(edit board, conducts)
}

test "the opens go first, and then two controllers close at once" {
  upstream = command("n1-n2", :open)
  downstream = command("n2-n3", :open)
  breaker = command("north-breaker", :closed)
  tie = command("east-tie", :closed)
  expect events_with("", :prompt) == [
    :sent(upstream),
    :done(upstream),
    :sent(downstream),
    :done(downstream),
    :sent(breaker),
    :sent(tie),
    :done(breaker),
    :done(tie),
  ]
}

test "a tie that fails is replaced, and one that's unanswered isn't" {
  conduct = each(Conduct.all)
  expect events_with("east-tie", conduct).has(:sent(command("west-tie", :closed)))
    == (conduct is :stuck | :late_and_stuck)
}

test "the drill goes on when a late controller reports again" {
  events = events_with("n2-n3", :late)
  expect events[3..6] == [:timed_out(north), :reported_again(north), :done(command("n2-n3", :open))]
  expect events.last() == :done(command("east-tie", :closed))
}

test "a silent controller is waited for until its grace is over" {
  sim.set_max_delay(0ms)  // The fakes take no time of their own.
  start = Clock.monotonic()
  expect events_with("n1-n2", :silent) == [:sent(command("n1-n2", :open)), :timed_out(north)]
  expect Clock.monotonic() - start == 7s
}

test "an exit is noticed before the news of it comes, and is recorded once" {
  expect events_with("n1-n2", :answer_and_exit)[2..] == [:exited(north)]
}

test "an unknown tie between two sources gets a warning" {
  var board = faulted(town(), "e1")
  expect run_with_fakes(edit board, List.filled(10, Conduct.crash))[1..]
    == [:lost(east), :sources_in_doubt([0, 1])]
}

test "whatever goes wrong, no tie closes before its isolating open is acknowledged" (
  conducts: [Conduct; 10],
  lags: List<u8>,
) with Field = Switchgear(faulted(town(), "n2")), Controllers = FakeControllers(conducts, lags) {
  var board = faulted(town(), "n2")
  simulate(() => { _ = run_safely(edit board) })

  // North opens n1-n2 and then n2-n3, and only tries n3-n4 if n2-n3 is stuck.
  expect before Controllers.send(_, sent) {
    if sent == command("east-tie", :closed) {
      was_opened("n2-n3")
    } else if sent == command("west-tie", :closed) {
      was_opened("n2-n3") or was_opened("n3-n4")
    } else {
      true
    }
  }
}

// Whether the answer that came next from North, after it was told to open this switch, was "open".
fn was_opened(switch: Str) -> Bool {
  sent = Controllers.send.calls.first_where(call => call.args.command == command(switch, :open))
    else return false
  for call in Controllers.receive.calls {
    if call.start_index < sent.start_index { continue }
    some(:ok(news)) = call.result else continue
    for item in news {
      if item is :answered(controller, position) and controller == north {
        return position is :open
      }
    }
  }

  false
}

test "a command is answered in time, or else times out on the dot" (
  conducts: [Conduct; 10],
  lags: List<u8>,
) {
  sim.set_max_delay(0ms)  // The fakes take no time of their own.
  var board = faulted(town(), each("n2", "n3"))
  grid = board.grid
  var due = Map<ControllerId, MonotonicTime>()
  with Field = Switchgear(board), Controllers = FakeControllers(conducts, lags) {
    run(edit board, timing, event => {
      now = Clock.monotonic()
      match event {
        :sent(sent) => due[grid.switches[sent.switch].controller] = now + timing.timeout
        :timed_out(controller) => expect due.swap_remove(controller) == now
        :done(sent) | :failed(sent) => _ = due.swap_remove(grid.switches[sent.switch].controller)
        :lost(controller) => _ = due.swap_remove(controller)
        :reported_again(controller) => expect not due.has(controller)
        :exited(_) | :sources_in_doubt(_) | :held_back(_) => {}
      }

      expect due.all((_, deadline) => now <= deadline)
    })
  }

  expect due.is_empty()
}

test "a late answer is heard, though printing the timeout outlasts the grace" {
  var board = faulted(town(), "n1")
  var events = List<Event>()
  with Field = Switchgear(board), Controllers = FakeControllers([:prompt, :late]) {
    run(edit board, timing, event => {
      if event is :timed_out(_) { _ = tasks.sleep(8s) }
      events.push(event)
    })
  }

  expect events.has(:reported_again(north))
  expect events.last() == :done(command("east-tie", :closed))
}

// In seconds, and up to more than a timeout and its grace together.
type Pause = Int where 0 <= it <= 10

test "however long the drill is held up, no answer is overlooked" (
  conducts: [Conduct; 10],
  lags: List<u8>,
  pauses: [Pause; 16],
) {
  var board = faulted(town(), each("n2", "n3"))
  grid = board.grid
  var controllers = FakeControllers(conducts, lags), event_count = 0
  var asked = Map<ControllerId, Conduct>()
  with Field = Switchgear(board), Controllers = edit controllers {
    run(edit board, timing, event => {
      match event {
        :sent(sent) => asked[grid.switches[sent.switch].controller] = conducts[sent.switch]
        :timed_out(controller) => expect asked.get(controller)
          is some(:late | :late_and_stuck | :silent | :silent_and_stuck)
        else => {}
      }

      _ = tasks.sleep(1s * pauses[event_count % pauses.size])
      event_count += 1
    })
  }

  // A late controller answers within its grace, so it's never left owing an answer.
  for _, owed in controllers.unanswered {
    expect conducts[owed.switch] is :silent | :silent_and_stuck | :crash | :crash_and_stuck
  }
}

test "however news piles up, all of it is heard, and only a slow controller times out" (
  conducts: [Conduct; 10],
  lags: List<u8>,
  seed: u32,
) {
  // Each switch has its own controller, so that several have a command at once.
  var board = faulted(samples.town_owned_by(List.filled_by(10, id => id)), each("n2", "n3"))
  var congested = Congested(FakeControllers(conducts, lags), seed)
  with Field = Switchgear(board) {
    with Controllers = edit congested {
      for event in run_safely(edit board) {
        if event is :timed_out(controller) {
          expect conducts[controller] is :late | :late_and_stuck | :silent | :silent_and_stuck
        }
      }
    }

    expect congested.unheard() == []
  }
}
