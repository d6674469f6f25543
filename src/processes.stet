// The real controllers: a copy of this program for each, which the drill talks to over pipes.
import children { Children }
import exec
import json
import net
import streams
import system
import tasks
import ./commands { Command }
import ./drill { Controllers, News }
import ./network { ControllerId, Network }
import ./protocol { Answer, Request, Setup }

// How long a controller has to start, and take its setup.
const start_limit = 60s

pub type Processes { grid: Network, children: Children<ControllerId>, links: List<Link> }

type Link {
  lines: streams.LineReader,
  awaited_switch: Text? = none,
  is_dismissed: Bool = false,  // It said something out of turn, and is being stopped.
}

pub data CannotStart { controller: Text, reason: Text }

// `setups` has one item for each of the network's controllers.
pub fn Processes.start(grid: Network, setups: [Setup]) -> Processes {
  options = exec.Start {
    input: :pipe,
    output: :pipe,
    error: :inherit,
    group: :new_group,
    input_permit: exec.any_input(),
  }

  var running = Children<ControllerId>.new(max_queued_bytes: system.no_limit), links = List<Link>()
  for id, name in grid.controllers {
    // The name is only there so that the operator can tell the processes apart.
    started = exec.start("/proc/self/exe controller -- {exec.any_argument(name)}", options)
    match started {
      :started(child) => hand_over(child, name, setups[id])
      :not_runnable => fail CannotStart { controller: name, reason: "the program can't be run" }
      :failed(cause) => fail CannotStart { controller: name, reason: "{cause}" }
    }

    _ = running.add(id, started)
    links.push(Link { lines: streams.LineReader.new(system.no_limit) })
  }

  Processes { grid, children: running, links }
}

// Writes the whole setup now, so that no command is queued behind it with its time running.
fn hand_over(child: exec.Child, name: Str, setup: Setup) {
  input = Exec.stream(child, :input) else panic("the input is a pipe")
  match tasks.limit_waits(start_limit, () => Net.write(input, protocol.line(setup))) {
    :sent | :closed => {}  // The drill learns of an exit in the usual way.
    else => fail CannotStart { controller: name, reason: "it doesn't read its input" }
  }
}

pub fn Processes.stop(edit self) { @children.stop_all() }

pub Processes is Controllers {
  fn is_running(self, controller: ControllerId) -> Bool {
    claim if result {
      last Children<ControllerId>.child(_, controller) returned some(process)
        and last Exec.has_ended(process) returned false
    }

    child = @children.child(controller) else return false
    not @links[controller].is_dismissed and not Exec.has_ended(child)
  }

  fn send(edit self, controller: ControllerId, command: Command) {
    claim before Children<ControllerId>.send(_, receiver, bytes) {
      receiver == controller
        and last protocol.line<Request>(request) returned line
        and bytes == line.bytes
        and request.switch == (old @grid).switches[command.switch].name
        and request.to == command.to
    }

    switch = @grid.switches[command.switch].name
    @links[controller].awaited_switch = switch

    // If its input has closed, the drill learns of that as an exit or a timeout.
    _ = @children.send(controller, protocol.line(Request { switch, to: command.to }))
  }

  fn receive(edit self, wait: Duration) -> Controllers.receive {
    tasks.limit_waits(wait, () => @children.wait())
    var news = List<News>()
    while @children.next() is some(event) {
      match take event {
        :output(controller, bytes) => news.append(@read_answers(controller, bytes))
        :exited(controller, _) => news.push(:exited(controller))
        :error(_, _) | :writable(_) => {}
      }
    }

    :ok(news)
  }

  fn has_news(self, controller: ControllerId) -> Bool {
    child = @children.child(controller) else return true
    Exec.has_ended(child)
      or (Exec.stream(child, :output) is some(output) and Net.peek(output) is :has_input)
  }
}

fn Processes.read_answers(edit self, controller: ControllerId, take bytes: List<u8>) -> List<News> {
  edit link = @links[controller]
  var news = List<News>()
  while not link.is_dismissed and link.next_line(edit bytes) {
    answer = parse_answer(link.lines.line())
    if answer is some(Answer { switch, position }) and link.awaited_switch == switch {
      link.awaited_switch = none
      news.push(:answered(controller, position))
    } else {
      Log.line("drill: stopping {@grid.controllers[controller]}, whose answer fits no command")
      link.is_dismissed = true
      @children.stop(controller)
    }
  }

  news
}

fn Link.next_line(edit self, edit bytes: List<u8>) -> Bool {
  @lines.next_from_buffer(edit bytes, false) catch _ { panic("lines have no limit") }
}

fn parse_answer(line: [u8]) -> Answer? { json.try_decode<Answer>(try line.utf8()) }
