import random
import ./board { Board }
import ./choosing { Scene }
import ./commands { Command }
import ./drill { Controllers }
import ./field { Conduct, FakeControllers, Field, Switchgear, run_safely, run_with_fakes }
import ./network { Position }
import ./planner
import ./samples { faulted, sketched }

// The commands that are sent after a fault on f, when some switches have trouble.
fn commands_sent(grid: Network, troubles: [(Str, Conduct)] = []) -> Text {
  var board = faulted(grid, "f")
  conducts = grid.switches.map(switch => {
    troubles.first_where(((name, _)) => name == switch.name).map(((_, conduct)) => conduct)
      else :prompt
  })

  run_with_fakes(edit board, conducts)
    .filter_map(event => if event is :sent(command) { command.describe(grid) } else { none })
    .join(", ")
}

test "a part grows in the file's order, past a segment that's too large" {
  grid = sketched(
    "east=400",
    "f=0 a=100 big=500 mid=200 small=150 tiny=40",
    "a-small:N a-mid:N a-big:N mid-tiny:N east/a:E",
  )
  expect commands_sent(grid) == "open a-small, open a-big, close east/a"
}

test "a part is cut from a loop at both ends" {
  grid = sketched("east=2", "f=0 a=1 b=1 c=1", "a-b:N b-c:N c-a:N east/a:E")
  expect commands_sent(grid) == "open b-c, open c-a, close east/a"
}

// A line of four segments, whose switches are listed from the far end.
fn commands_between(sources: Str, more_switches: Str) -> Text {
  commands_sent(
    sketched(sources, "f=0 a=1 b=1 c=1 d=1", "c-d:N b-c:N a-b:N east/a:E {more_switches}")
  )
}

test commands_between {
  "east=2 west=2", "west/d:W"       => "open b-c, close east/a, close west/d"
  "east=2 west=3", "west/d:W"       => "open b-c, close east/a, close west/d"
  "east=3 west=3", "west/d:W"       => "open c-d, close east/a, close west/d"
  "east=3 west=2", "west/c:W"       => "open b-c, close east/a, close west/c"
  "east=3 west=2", "west/a:W"       => "open c-d, close east/a"
  "east=2 west=2", "east/d:W"       => "open b-c, close east/a"
  "east=2 west=2", "west/d:W d-a:N" => "open b-c, open d-a, close east/a, close west/d"
}

// East has room for a, b and c.
fn commands_on_a_line(conduct: Conduct) -> Text {
  grid = sketched("east=3", "f=0 a=1 b=1 c=1 d=1", "a-b:P b-c:P c-d:Q east/a:E")
  commands_sent(grid, [("c-d", conduct)])
}

test commands_on_a_line {
  :prompt => "open c-d, close east/a"
  :stuck  => "open c-d, open b-c, close east/a"
  :silent => "open c-d, open b-c, close east/a"
  :crash  => "open c-d, open b-c, close east/a"
  :late   => "open c-d, open b-c, close east/a, close b-c"
}

test "no part takes in a switch that may yet open, though it would fit" {
  grid = sketched("east=3", "f=0 a=1 b=1 c=1", "a-b:P b-c:Q east/a:E")
  var board = faulted(grid, "f")
  expect board.permit(Command { switch: 1, to: :open })
  board.record_timeout(1)
  expect planner.plan(board).map(step => step.describe(grid)) == ["open a-b", "close east/a"]
}

// Q also has a tie between two live sources.
fn strict_line(switches: Str) -> Board {
  grid = sketched("east=3 west", "f=0 a=1 b=1 c=1 d=1", "{switches} east/a:E east/west:Q")
  faulted(grid, "f", is_strict: true)
}

test "a strict drill splits around a controller that it can't command" {
  board = strict_line("a-b:P b-c:P c-d:Q")
  expect planner.plan(board).map(step => step.describe(board.grid)) == ["open b-c", "close east/a"]
}

test "a strict drill reports the split that it holds back, and opens nothing else for it" {
  // The part would be a, b and c, which needs both b-d and c-d opened.
  board = strict_line("b-d:P a-b:Q a-c:Q c-d:Q")
  expect planner.plan(board).is_empty()
  expect planner.proposals(board).map(step => step.describe(board.grid)) == ["open c-d"]
}

test "each command is the slow model's, apart from a strict drill's isolation" (seed: u32) {
  has_crews = each(false, true)
  var rng = random.new(seed)
  for _ in 0..10 {
    is_strict = rng.below(3) == 0
    var board = samples.random_board(edit rng, is_strict, has_crews)
    grid = board.grid
    kept_dead = board.crews + [board.fault]
    conducts = field.random_conducts(edit rng, grid, [:stuck])
    loop {
      closed = board.tracked.map(state => state is :closed)
      stuck = List.filled_by(closed.size, id => board.stuck.has(id))
      scene = Scene { grid, kept_dead, is_strict: board.is_strict, closed, stuck }
      chosen = first_permitted(board, planner.proposals(board))
      if not (board.is_strict and scene.is_isolating(chosen)) {
        expect chosen == scene.next_command()
      }

      sent = chosen else break
      expect board.permit(sent)
      stays: Position = if closed[sent.switch] { :closed } else { :open }
      board.record_answer(
        board.owner(sent.switch),
        if conducts[sent.switch] is :stuck { stays } else { sent.to },
      )
    }
  }
}

test "a long run of opens stops as soon as there's something better to do" {
  // East can only take the hub. West has a tie to one spur, which it can take once that's parted.
  spurs = List.filled_by(9, at => "s{at}")
  tied = each(0..9)
  grid = sketched(
    "east=1 west=1",
    "f=0 hub=1 {spurs.map(spur => "{spur}=1").join(" ")}",
    "{spurs.map(spur => "hub-{spur}:N").join(" ")} east/hub:E west/s{tied}:W",
  )
  var expected = spurs.map(spur => "open hub-{spur}") + ["close east/hub"]
  expected.insert(if tied == 8 { 10 } else { tied + 1 }, "close west/s{tied}")
  expect commands_sent(grid) == expected.join(", ")
}

test "a run of opens also stops once a strict drill can command another controller" {
  // Q's ties would join west and south, until a is parted from the hub.
  grid = sketched(
    "east=1 west=1 south=0",
    "f=0 hub=1 a=1 b=1 c=1",
    "west/a:Q south/c:Q east/hub:E hub-a:N hub-c:N a-b:P",
  )
  expect planner.plan(faulted(grid, "f", is_strict: true)).map(step => step.describe(grid))
    == ["open hub-a", "open a-b", "close west/a", "open hub-c", "close east/hub"]
}

test "whatever happens between two choices, foresight doesn't change the second" (seed: u32) {
  has_crews = each(false, true)
  var rng = random.new(seed)
  for _ in 0..20 {
    is_strict = rng.below(3) == 0
    var board = samples.random_board(edit rng, is_strict, has_crews)
    var foresight = Foresight()
    for _ in 0..30 {
      chosen = first_permitted(board, planner.proposals_with_foresight(board, edit foresight))
      expect chosen == first_permitted(board, planner.proposals(board))
      if chosen is some(command) { expect board.permit(command) }

      for controller in 0..board.contacts.size {
        luck = rng.below(20)
        match board.contacts[controller] {
          :awaited(_) if luck < 2 => board.record_timeout(controller)
          :silent(_) if luck < 15 => {}
          :awaited(command) | :silent(command) => {
            stays: Position = if command.to is :open { :closed } else { :open }
            board.record_answer(controller, if luck == 19 { stays } else { command.to })
          }
          else => if rng.below(100) == 0 { board.record_exit(controller) }
        }
      }
    }
  }
}

fn first_permitted(board: Board, commands: [Command]) -> Command? {
  commands.first_where(command => board.would_permit(command)).map(command => copy command)
}

// Tries every way of setting the switches that can move and have a dead end. Returns whether one
// of them safely gives power to more segments.
fn could_restore_more(board: Board, conducts: [Conduct]) -> Bool {
  grid = board.grid
  now = List.filled_by(grid.switches.size, id => Field.is_closed(id))
  fed_now = feeders(grid, now) else panic("the drill has joined two sources")
  free = List.filled_by(now.size, id => Int(id)).filter(id => {
    switch = grid.switches[id]
    conducts[id] is not :stuck and (fed_now[switch.from] is none or fed_now[switch.to] is none)
  })

  for setting in 0..1 << free.size {
    var closed = copy now
    for bit, id in free { closed[id] = ((setting >> bit) & 1) == 1 }
    fed = feeders(grid, closed) else continue
    var loads = List.filled(grid.source_count, 0), gainers = List<Int>()
    for node, feeder in fed {
      source = feeder else continue
      loads[source] += grid.loads[node]
      if fed_now[node] is none { gainers.push(source) }
    }

    is_within = gainers.all(source => loads[source] <= (grid.capacities[source] else loads[source]))
    is_safe = fed[board.fault] is none and board.crews.all(crew => fed[crew] is none)
    if is_safe and not gainers.is_empty() and is_within { return true }
  }

  false
}

// Each node's source, or none if two sources meet.
fn feeders(grid: Network, closed: [Bool]) -> List<Int?>? {
  var fed: List<Int?> =
    List.filled_by(grid.nodes.size, node => if grid.is_source(node) { Int(node) } else { none })
  loop {
    before = copy fed
    for id, switch in grid.switches {
      if not closed[id] { continue }
      if fed[switch.from] is none { fed[switch.from] = fed[switch.to] }
      if fed[switch.to] is none { fed[switch.to] = fed[switch.from] }
      if fed[switch.from] != fed[switch.to] { return none }
    }

    if fed == before { return fed }
  }
}

test "if every controller answers in time, no more switching could restore another segment" (
  seed: u32,
) {
  has_crews = each(false, true)
  var rng = random.new(seed)
  for _ in 0..3 {
    var board = samples.random_board(edit rng, has_crews: has_crews)
    conducts = field.random_conducts(edit rng, board.grid, [:stuck])
    lags = field.random_lags(edit rng)
    with Field = Switchgear(board), Controllers = FakeControllers(conducts, lags) {
      run_safely(edit board)
      expect Field.is_safe() and not could_restore_more(board, conducts)
    }
  }
}
