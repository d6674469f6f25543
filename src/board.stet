// The control room's board: what's known about each switch while the fault is on the network.
import ./feed { State, are_joined, feed, state_at }
import ./network { Network, NodeId, SwitchId }

pub spec fn has_one_source_at_most(grid: Network, states: [State]) -> Bool {
  every a in 0..grid.source_count {
    every b in 0..grid.source_count { a == b or not are_joined(grid, states, a, b) }
  }
}

pub spec fn is_dead(grid: Network, states: [State], node: Int) -> Bool {
  every source in 0..grid.source_count { not are_joined(grid, states, source, node) }
}

pub type Board {
  pub readonly grid: Network,
  pub readonly fault: NodeId,

  // The switches that protection opened before the drill began.
  pub readonly tripped: List<SwitchId>,

  // Where each switch was last reported to be.
  pub readonly tracked: List<State>,
}
  claim @grid.source_count <= @fault < @grid.nodes.size
  claim @tracked.size == @grid.switches.size

  // No segment is fed from two sources, and the fault is fed from none.
  claim has_one_source_at_most(@grid, @tracked)
  claim is_dead(@grid, @tracked, @fault)

pub data JoinedSources { first: Text, second: Text }

pub JoinedSources is Shown {
  fn text(self) -> Text {
    "closed switches already join the sources {@first} and {@second}"
  }
}

// The board just after the fault, when protection has cut it off from its source.
pub fn Board.new(take grid: Network, fault: NodeId) -> Board {
  proved require grid.source_count <= fault < grid.nodes.size

  var tracked = grid.switches.map(switch => state_at(switch.position))
  if find_joined_sources(grid, tracked) is some((first, second)) {
    fail JoinedSources { first: grid.nodes[first], second: grid.nodes[second] }
  }

  spec loaded = tracked
  tripped = breakers_feeding(grid, fault)
  for id in tripped {
    invariant conducts_no_more(tracked, loaded)

    tracked[id] = :open
  }

  proof opening_joins_nothing(grid, loaded, tracked)
  if not is_cut_off(grid, tracked, fault) { panic("the trip left the fault live") }
  Board { grid, fault, tripped, tracked }
}

// The closed switches by which power leaves a source on its way to the fault.
fn breakers_feeding(grid: Network, fault: NodeId) -> List<SwitchId> {
  all_tripped = grid.switches.map(switch => {
    if grid.is_breaker(switch) { State.open } else { state_at(switch.position) }
  })

  feeders = feed(grid, all_tripped)
  var breakers = List<SwitchId>()
  for id, switch in grid.switches {
    leads_to_fault = feeders.joins(switch.from, fault) or feeders.joins(switch.to, fault)
    if grid.is_breaker(switch) and switch.position is :closed and leads_to_fault {
      breakers.push(id)
    }
  }

  breakers
}

fn is_cut_off(grid: Network, states: [State], node: NodeId) -> Bool {
  proved require node < grid.nodes.size
  claim if result { is_dead(grid, states, node) }

  feed(grid, states).is_dead(node)
}

// Two sources that may be joined, if there are any.
pub fn find_joined_sources(grid: Network, states: [State]) -> (NodeId, NodeId)? {
  claim (result is none) == has_one_source_at_most(grid, states)

  found = feed(grid, states)
  for source in 0..grid.source_count {
    invariant every done in 0..source {
      every other in 0..grid.source_count {
        other == done or not are_joined(grid, states, other, done)
      }
    }

    if found.sources(source).first_where(other => other != source) is some(other) {
      return (source, other)
    }
  }

  none
}

// Every switch that's open in `wider` is open in `states` too.
spec fn conducts_no_more(states: [State], wider: [State]) -> Bool {
  states.size == wider.size and every id in 0..wider.size {
    if wider[id] is :open { states[id] is :open }
  }
}

proof fn opening_joins_nothing(grid: Network, before: [State], after: [State]) {
  require conducts_no_more(after, before)
  claim every a: Int {
    every b: Int {
      if are_joined(grid, after, a, b) { are_joined(grid, before, a, b) }
    }
  }
}
