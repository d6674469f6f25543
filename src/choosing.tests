// A slow model of which command comes next, for a drill in which every command has been answered.
// It isolates, and then follows the three steps under "Loads and capacities" in README.md. It
// shares no code with the planner, so that one slip can't change both.
import ./commands { Command }
import ./network { Network, NodeId }

pub data Scene {
  grid: Network,
  kept_dead: List<NodeId>,  // The fault, and the crews' segments.
  is_strict: Bool,
  closed: List<Bool>,
  stuck: List<Bool>,
}

data Close { switch: Int, source: Int, segment: Int }

pub fn Scene.is_isolating(self, command: Command?) -> Bool {
  command is some(Command { switch, to: :open }) and @is_off_limits(@grid.switches[switch].from)
}

fn Scene.is_off_limits(self, node: Int) -> Bool { @kept_dead.any(kept => @area(kept).has(node)) }

pub fn Scene.next_command(self) -> Command? {
  // Each is isolated separately, and all those opens go in the file's order.
  if @kept_dead.flat_map(kept => @edge(@block(kept))).min() is some(switch) {
    return Command { switch, to: :open }
  }

  closes = @closes()
  if closes.first_where(close => @fits(@area(close.segment), close)) is some(close) {
    return Command { switch: close.switch, to: :closed }
  }

  if @switch_ids().first_where(id => @halves_an_area(id, closes)) is some(switch) {
    return Command { switch, to: :open }
  }

  close = try closes.first_where(each => @fits(@block(each.segment), each))
  var part = @block(close.segment)
  while @node_ids().first_where(node => @can_add(part, node, close)) is some(node) {
    part = part.union(@block(node))
  }

  Command { switch: @edge(part)[0], to: :open }
}

fn Scene.edge(self, part: Set<Int>) -> List<Int> {
  @switch_ids().filter(id => {
    @closed[id] and part.has(@grid.switches[id].from) != part.has(@grid.switches[id].to)
  })
}

fn Scene.halves_an_area(self, id: Int, closes: [Close]) -> Bool {
  if not @closed[id] or not @can_move(id) { return false }
  near = @reach(@grid.switches[id].from, other => @closed[other] and other != id)
  far = @reach(@grid.switches[id].to, other => @closed[other] and other != id)
  not near.has_any(far) and closes.any(a => {
    near.has(a.segment) and @fits(near, a) and closes.any(b => {
      far.has(b.segment) and @fits(far, b) and a.source != b.source
    })
  })
}

fn Scene.can_add(self, part: Set<Int>, node: Int, close: Close) -> Bool {
  adjoins = @switch_ids().any(id => {
    switch = @grid.switches[id]
    @closed[id]
      and ((switch.from == node and part.has(switch.to))
        or (switch.to == node and part.has(switch.from)))
  })

  adjoins and not part.has(node) and @fits(part.union(@block(node)), close)
}

// Those from a live node to a dead segment that may have power, with the breakers first.
fn Scene.closes(self) -> List<Close> {
  var closes = List<Close>()
  for wants_breaker in [true, false] {
    for id, switch in @grid.switches {
      if @closed[id] or not @can_move(id) or @grid.is_breaker(switch) != wants_breaker { continue }
      for (live, segment) in [(switch.from, switch.to), (switch.to, switch.from)] {
        source = @source_of(live) else continue
        if @source_of(segment) is none and not @is_off_limits(segment) {
          closes.push(Close { switch: id, source, segment })
        }
      }
    }
  }

  closes
}

fn Scene.can_move(self, id: Int) -> Bool {
  not @stuck[id] and not (@is_strict and @timeout_joins_sources(@grid.switches[id].controller))
}

fn Scene.timeout_joins_sources(self, controller: Int) -> Bool {
  @node_ids()[..@grid.source_count].any(source => {
    joined = @reach(source, id => @closed[id] or @grid.switches[id].controller == controller)
    joined.count(node => @grid.is_source(node)) > 1
  })
}

fn Scene.fits(self, segments: Set<Int>, close: Close) -> Bool {
  capacity = @grid.capacities[close.source] else return true
  segments.union(@area(close.source)).keys().sum(node => Int(@grid.loads[node])) <= capacity
}

fn Scene.source_of(self, node: Int) -> Int? {
  @area(node).keys().first_where(each => @grid.is_source(each))
}

fn Scene.area(self, node: Int) -> Set<Int> { @reach(node, id => @closed[id]) }

// All that can't be parted from the node.
fn Scene.block(self, node: Int) -> Set<Int> {
  @reach(node, id => @closed[id] and not @can_move(id))
}

fn Scene.reach(self, node: Int, conducts: fn(Int) -> Bool) -> Set<Int> {
  links = @switch_ids()
    .filter(id => conducts(id))
    .map(id => { (Int(@grid.switches[id].from), Int(@grid.switches[id].to)) })

  var reached = Set.of([node])
  while links.first_where(((a, b)) => reached.has(a) != reached.has(b)) is some((a, b)) {
    reached.extend([a, b])
  }

  reached
}

fn Scene.switch_ids(self) -> List<Int> { List.filled_by(@grid.switches.size, id => Int(id)) }

fn Scene.node_ids(self) -> List<Int> { List.filled_by(@grid.nodes.size, node => Int(node)) }
