// Simulated switchgear and controllers, which know where each switch really stands.
import random
import sim
import tasks
import ./board { Board }
import ./commands { Command }
import ./drill { Controllers, Event, News, Timing }
import ./network { ControllerId, Network, NodeId, Position }
import ./samples

pub const timing = Timing { timeout: 2s, grace: 5s }

// Runs a drill with the test's own field and controllers, and checks the real switches at every
// step.
pub fn run_safely(edit board: Board) -> ignorable List<Event> {
  var events = List<Event>()
  always(() => Field.is_safe(), () => drill.run(edit board, timing, event => events.push(event)))
  events
}

// The same with new ones, for a test that doesn't look at them afterward.
pub fn run_with_fakes(
  edit board: Board,
  conducts: [Conduct],
  lags: [u8] = [],
) -> ignorable List<Event> {
  with Field = Switchgear(board), Controllers = FakeControllers(conducts, lags) {
    run_safely(edit board)
  }
}

// What a controller does with a command. It moves the switch unless the name says otherwise.
pub type Conduct =
  | prompt
  | stuck
  | late
  | late_and_stuck
  | silent
  | silent_and_stuck
  | crash
  | crash_and_stuck
  | answer_and_exit

// For each switch, with about one in four in trouble.
pub fn random_conducts(edit rng: random.Rng, grid: Network, troubles: [Conduct]) -> List<Conduct> {
  grid.switches.map(_ => if rng.below(4) == 0 {
    troubles[rng.below(troubles.size)]
  } else {
    :prompt
  })
}

pub fn random_lags(edit rng: random.Rng) -> List<u8> { List.filled_by(20, _ => u8(rng.below(10))) }

pub shared port Field = Switchgear { is_safe, sources, is_closed, move }

pub type Switchgear {
  grid: Network,
  fault: Int,
  crews: List<NodeId>,
  closed: List<Bool>,
  had_power: List<Bool>,
}

pub fn Switchgear.new(board: Board) -> Switchgear {
  closed = List.filled_by(board.grid.switches.size, id => {
    board.grid.switches[id].position is :closed and not board.tripped.has(id)
  })

  had_power = List.filled_by(board.grid.nodes.size, node => {
    not samples.sources_reaching(board.grid, closed, node).is_empty()
  })

  Switchgear { grid: board.grid, fault: board.fault, crews: board.crews, closed, had_power }
}

fn Switchgear.sources(self, node: Int) -> List<Int> {
  samples.sources_reaching(@grid, @closed, node)
}

// No segment has two sources, the fault and the crews have none, and nobody has lost power. `move`
// checks loads.
fn Switchgear.is_safe(self) -> Bool {
  for node, had_power in @had_power {
    count = @sources(node).size
    if count > 1 or (had_power and count == 0) { return false }
  }

  @sources(@fault).is_empty() and @crews.all(crew => @sources(crew).is_empty())
}

fn Switchgear.is_closed(self, switch: Int) -> Bool { @closed[switch] }

fn Switchgear.move(edit self, command: Command) {
  @closed[command.switch] = command.to is :closed
  for node in 0..@had_power.size {
    for source in @sources(node) {
      // A source that gains a segment has to be within its capacity.
      if not @had_power[node] and @grid.capacities[source] is some(limit) {
        expect samples.load_reached(@grid, @closed, source) <= limit
      }

      @had_power[node] = true
    }
  }
}

data Job { due: MonotonicTime, controller: ControllerId, command: Command, conduct: Conduct }

// A prompt controller takes up to 90 ms, and a late one 3 s more.
pub type FakeControllers {
  conducts: List<Conduct>,  // For each switch. Those past the end are prompt.
  lags: List<u8> = [],      // For each command in turn.
  jobs: List<Job> = [],
  pub readonly unanswered: Map<ControllerId, Command> = Map(),
  pub readonly exited: Set<ControllerId> = Set(),
  unsent_news: List<News> = [],
}

pub fn FakeControllers.new(conducts: [Conduct], lags: [u8] = []) -> FakeControllers {
  FakeControllers { conducts, lags: lags.reversed() }
}

pub FakeControllers is Controllers {
  fn is_running(edit self, controller: ControllerId) -> Bool { not @exited.has(controller) }

  fn send(edit self, controller: ControllerId, command: Command) {
    expect not @exited.has(controller) and not @unanswered.has(controller)
    @unanswered[controller] = command
    conduct = @conducts.get(command.switch) else :prompt
    lag = 10ms * Int((@lags.pop() else 1) % 10)
    due = Clock.monotonic() + lag + if conduct is :late | :late_and_stuck { 3s } else { 0s }
    @jobs.push(Job { due, controller, command, conduct })
    @jobs.sort_by(job => job.due)
  }

  fn receive(edit self, wait: Duration) -> Controllers.receive {
    var news = replace(edit @unsent_news, [])
    if news.is_empty() {
      next = @jobs.first().map(job => max(job.due - Clock.monotonic(), 0s))
      _ = tasks.sleep(min(next else wait, wait))
    }

    while @jobs.first() is some(job) and job.due <= Clock.monotonic() {
      news.append(@finish(@jobs.remove(0)))
    }

    :ok(news)
  }

  fn has_news(edit self, controller: ControllerId) -> Bool {
    now = Clock.monotonic()
    has_news_of(@unsent_news, controller) or @jobs.any(job => {
      job.controller == controller
        and job.due <= now
        and job.conduct is not :silent | :silent_and_stuck
    })
  }
}

fn has_news_of(news: [News], controller: ControllerId) -> Bool {
  news.any(item => item is :answered(sender, _) | :exited(sender) and sender == controller)
}

fn FakeControllers.finish(edit self, job: Job) -> List<News> {
  if job.conduct is :prompt | :late | :silent | :crash | :answer_and_exit {
    Field.move(job.command)
  }

  if job.conduct is :prompt | :stuck | :late | :late_and_stuck | :answer_and_exit {
    _ = @unanswered.swap_remove(job.controller)
  }

  position: Position = if Field.is_closed(job.command.switch) { :closed } else { :open }
  match job.conduct {
    :prompt | :stuck | :late | :late_and_stuck => [:answered(job.controller, position)]
    :silent | :silent_and_stuck => []
    :crash | :crash_and_stuck => {
      @exited.add(job.controller)
      [:exited(job.controller)]
    }
    :answer_and_exit => {
      // The drill hears of this exit a round late.
      @exited.add(job.controller)
      @unsent_news.push(:exited(job.controller))
      [:answered(job.controller, position)]
    }
  }
}

// Controllers whose news reaches the drill a little at a time. The drill may also be paused just
// before it listens, when its command hasn't left yet, and just after.
pub type Congested {
  controllers: FakeControllers,
  rng: random.Rng,
  outbox: List<(ControllerId, Command)> = [],
  backlog: List<News> = [],
}

pub fn Congested.new(take controllers: FakeControllers, seed: u32) -> Congested {
  Congested { controllers, rng: random.new(seed) }
}

pub Congested is Controllers {
  fn is_running(edit self, controller: ControllerId) -> Bool { @controllers.is_running(controller) }

  fn send(edit self, controller: ControllerId, command: Command) {
    @outbox.push((controller, command))
  }

  fn receive(edit self, wait: Duration) -> Controllers.receive {
    @maybe_pause()
    for (controller, command) in replace(edit @outbox, []) {
      @controllers.send(controller, command)
    }

    @gather(if @backlog.is_empty() { wait } else { 0s })
    rest = @backlog.split_off(min(@rng.below(3), @backlog.size))
    news = replace(edit @backlog, rest)
    @maybe_pause()
    :ok(news)
  }

  fn has_news(edit self, controller: ControllerId) -> Bool {
    has_news_of(@backlog, controller) or @controllers.has_news(controller)
  }
}

// All the news that the drill hasn't been given.
pub fn Congested.unheard(edit self) -> List<News> {
  @gather(0s)
  @backlog
}

fn Congested.gather(edit self, wait: Duration) {
  :ok(news) = @controllers.receive(wait) else panic("the fake always answers")
  @backlog.extend(news)
}

fn Congested.maybe_pause(edit self) {
  if @rng.below(4) == 0 { _ = tasks.sleep(1s * @rng.below(11)) }
}
