// Works out which sources feed each segment, from the states of the switches.
import graph
import ./network { Network, NodeId, Position }

pub type State = open | closed | unknown

pub fn state_at(position: Position) -> State {
  claim (result is :open) == (position is :open) and result is not :unknown

  match position {
    :open => :open
    :closed => :closed
  }
}

// `side` divides the nodes in two, and every switch between the two sides is known to be open.
pub spec fn is_division(grid: Network, states: [State], side: [Bool]) -> Bool {
  side.size == grid.nodes.size and every id in 0..min(states.size, grid.switches.size) {
    states[id] is :open or side[grid.switches[id].from] == side[grid.switches[id].to]
  }
}

// Current may flow between two nodes, since no set of open switches divides them.
pub spec fn are_joined(grid: Network, states: [State], a: Int, b: Int) -> Bool {
  0 <= a < grid.nodes.size and 0 <= b < grid.nodes.size and every side: [Bool] {
    if is_division(grid, states, side) { side[a] == side[b] }
  }
}

// The node is joined to an end of the switch.
pub spec fn touches(grid: Network, states: [State], id: Int, node: Int) -> Bool {
  require 0 <= id < grid.switches.size

  are_joined(grid, states, node, grid.switches[id].from)
    or are_joined(grid, states, node, grid.switches[id].to)
}

pub spec fn has_one_source_at_most(grid: Network, states: [State]) -> Bool {
  every a in 0..grid.source_count {
    every b in 0..grid.source_count { a == b or not are_joined(grid, states, a, b) }
  }
}

pub spec fn is_dead(grid: Network, states: [State], node: Int) -> Bool {
  every source in 0..grid.source_count { not are_joined(grid, states, source, node) }
}

pub spec fn is_fed_once_at_most(grid: Network, states: [State], node: Int) -> Bool {
  every a in 0..grid.source_count {
    every b in 0..grid.source_count {
      if are_joined(grid, states, a, node) and are_joined(grid, states, b, node) { a == b }
    }
  }
}

// An island is a group of nodes that may be joined. It's numbered by one of them.
pub type Feed { pub readonly islands: List<Size>, sources_by_island: List<List<NodeId>> }
  claim every island in @islands { island < @sources_by_island.size }

pub fn Feed.island(self, node: NodeId) -> Size { @islands[node] }

pub fn Feed.joins(self, a: NodeId, b: NodeId) -> Bool { @islands[a] == @islands[b] }

// For each node, whether it's joined to any of `nodes`.
pub fn Feed.joined_to(self, nodes: [NodeId]) -> List<Bool> {
  claim result.size == @islands.size and every node, is_joined in result {
    is_joined == any other in nodes { @joins(other, node) }
  }

  var is_marked = List.filled(@sources_by_island.size, false)
  for node in nodes { is_marked[@islands[node]] = true }
  @islands.map(island => is_marked[island])
}

// The sources that may feed a node, in the network's order.
pub fn Feed.sources(self, node: NodeId) -> [NodeId] { @sources_by_island[@islands[node]] }

pub fn Feed.is_dead(self, node: NodeId) -> Bool { @sources(node).is_empty() }

// No node is listed twice.
pub spec fn is_rising(nodes: [NodeId]) -> Bool {
  every at in 1..nodes.size { nodes[at - 1] < nodes[at] }
}

// `found` says just what's joined in these states, and which sources each node has.
pub spec fn is_feed_of(grid: Network, states: [State], found: Feed) -> Bool {
  found.islands.size == grid.nodes.size and every node, island in found.islands {
    sources = found.sources_by_island[island]
    (every other, its_island in found.islands {
      (island == its_island) == are_joined(grid, states, node, other)
    })
      and (every source: NodeId {
        sources.has(source) == (grid.is_source(source) and are_joined(grid, states, source, node))
      })
      and sources.is_empty()
        == every source in 0..grid.source_count { not are_joined(grid, states, source, node) }
  }
}

// The feed function. A switch whose state is unknown counts as closed.
pub fn feed(grid: Network, states: [State]) -> Feed {
  require states.size == grid.switches.size
  claim result.islands.size == grid.nodes.size
  claim every a in 0..grid.nodes.size {
    every b in 0..grid.nodes.size { result.joins(a, b) == are_joined(grid, states, a, b) }
  }

  claim every node in 0..grid.nodes.size {
    every source: NodeId {
      result.sources(node).has(source)
        == (grid.is_source(source) and are_joined(grid, states, source, node))
    }
  }

  claim every node in 0..grid.nodes.size { is_rising(result.sources(node)) }
  claim every node in 0..grid.nodes.size {
    result.is_dead(node)
      == every source in 0..grid.source_count { not are_joined(grid, states, source, node) }
  }

  islands = find_islands(grid, states)
  var sources_by_island = List.filled(islands.size, List<NodeId>())
  for source in 0..grid.source_count {
    invariant every island in 0..islands.size {
      every each: NodeId {
        sources_by_island[island].has(each) == (each < source and islands[each] == island)
      }
    }

    sources_by_island[islands[source]].push(source)
  }

  Feed { islands, sources_by_island }
}

// Two sources that may be joined, if there are any.
pub fn find_joined_sources(grid: Network, states: [State]) -> (NodeId, NodeId)? {
  claim (result is none) == has_one_source_at_most(grid, states)

  found = feed(grid, states)
  for source in 0..grid.source_count {
    if found.sources(source).first_where(other => other != source) is some(other) {
      return (source, other)
    }
  }

  none
}

// Each group of sources that may be joined to one another.
pub fn joined_sources(grid: Network, states: [State]) -> List<List<NodeId>> {
  require states.size == grid.switches.size
  claim every group in result { group.size > 1 }
  claim every a in 0..grid.source_count {
    every b in 0..a {
      are_joined(grid, states, a, b) == any group in result { group.has(a) and group.has(b) }
    }
  }

  found = feed(grid, states)
  var groups = List<List<NodeId>>()
  for source in 0..grid.source_count {
    invariant every group in groups {
      group.size > 1 and every a: NodeId {
        every b: NodeId {
          if group.has(a) and group.has(b) { are_joined(grid, states, a, b) }
        }
      }
    }

    group = found.sources(source)
    if group.size > 1 { groups.push_unique(group) }
  }

  groups
}

// The states that power can be counted on to flow through: an unknown switch is taken as open.
pub fn known_closed(states: [State]) -> List<State> {
  claim result.size == states.size
  claim every id, state in result {
    state == if states[id] is :closed { :closed } else { :open }
  }

  states.map(state => if state is :closed { State.closed } else { State.open })
}

fn find_islands(grid: Network, states: [State]) -> List<Size> {
  require states.size == grid.switches.size
  claim result.size == grid.nodes.size and every island in result { island < result.size }
  claim every a in 0..result.size {
    every b in 0..result.size { (result[a] == result[b]) == are_joined(grid, states, a, b) }
  }

  var sets = graph.UnionFind.new()
  for id, switch in grid.switches {
    invariant every done in 0..id {
      states[done] is :open
        or sets.smallest_in_set(grid.switches[done].from)
          == sets.smallest_in_set(grid.switches[done].to)
    }

    invariant every node in 0..grid.nodes.size {
      are_joined(grid, states, node, sets.smallest_in_set(node))
    }

    if states[id] is not :open { _ = sets.union(switch.from, switch.to) }
  }

  spec whole = sets
  var islands = List<Size>()
  for node in 0..grid.nodes.size {
    invariant every done in 0..node { islands[done] == whole.smallest_in_set(done) }

    islands.push(sets.find(node))
  }

  prove every a in 0..islands.size {
    every b in 0..islands.size {
      if are_joined(grid, states, a, b) { islands[a] == islands[b] }
    }
  } by {
    prove is_division(grid, states, islands.map(island => island == islands[a]))
  }

  islands
}

// Every switch that's open in `wider` is open in `states` too.
pub spec fn conducts_no_more(states: [State], wider: [State]) -> Bool {
  states.size == wider.size and every id in 0..wider.size {
    if wider[id] is :open { states[id] is :open }
  }
}

pub proof fn opening_joins_nothing(grid: Network, before: [State], after: [State]) {
  require conducts_no_more(after, before)
  claim every a: Int {
    every b: Int {
      if are_joined(grid, after, a, b) { are_joined(grid, before, a, b) }
    }
  }
}
