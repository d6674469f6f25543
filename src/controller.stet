// A feeder's controller, which runs as a process of its own and operates simulated switches.
import error
import io
import json
import tasks
import ./protocol { Answer, OwnedSwitch, Request, Setup }

// Obeys the requests on standard input until it ends.
pub fn serve() {
  var input = io.stdin()
  var setup = json.decode_strict<Setup>(input.read_line() else return)
  while input.read_line() is some(line) { obey(edit setup, json.decode_strict<Request>(line)) }
}

fn obey(edit setup: Setup, request: Request) {
  // No switch moves but the one that's named, and that one only as it's told to.
  claim setup.switches.size == (old setup).switches.size
  claim every at, was in (old setup).switches {
    setup.switches[at] == was
      or (was.name == request.switch
        and setup.switches[at] == OwnedSwitch { ..was, position: request.to })
  }

  // An answer is the truth about that switch.
  claim before io.write_stdout(bytes) {
    last protocol.line<Answer> returned line and bytes == line.bytes
  }

  claim every protocol.line<Answer>(answer) returned _ {
    answer.switch == request.switch
      and setup.switches.any(
        owned => owned.name == answer.switch and owned.position == answer.position
      )
  }

  lateness = setup.lateness
  edit switch = setup.switches.first_where(owned => owned.name == request.switch)
    else fail error.other("this controller doesn't own {request.switch}")

  if switch.trouble is some(:late) { _ = tasks.sleep(lateness) }
  if switch.trouble is not some(:stuck) { switch.position = request.to }
  match switch.trouble {
    some(:silent) => {}
    some(:crash) => fail Crash {}
    some(:stuck | :late) | none => {
      io.write_stdout(protocol.line(Answer { switch: switch.name, position: switch.position }))
    }
  }
}

// The crash that the operator asked for.
pub data Crash {}
