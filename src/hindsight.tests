// A slow model that judges how a drill has ended. It asks the simulated switchgear and controllers
// what happened, and never the board.
import ./feed { State }
import ./field { Conduct, FakeControllers, Field }
import ./network { Network, NodeId }
import ./outcome { Exposure, Supply }
import ./samples

// Each list has an item for each switch.
pub type Ending {
  grid: Network,
  fault: Int,
  crews: List<NodeId>,
  surely_closed: List<Bool>,
  maybe_closed: List<Bool>,  // Counting every switch of a controller that owes an answer.
  last_closed: List<Bool>,   // Counting just the switches that the answers are owed for.
  can_move: List<Bool>,
  may_yet_open: List<Bool>,
}

pub fn Ending.new(
  grid: Network,
  fault: Int,
  crews: [NodeId],
  is_strict: Bool,
  conducts: [Conduct],
  controllers: FakeControllers,
) -> Ending {
  ids = List.filled_by(grid.switches.size, id => Int(id))
  owed = grid.switches.map(
    switch => controllers.unanswered.get(switch.controller).map(command => copy command)
  )
  maybe_closed = ids.map(id => Field.is_closed(id) or owed[id] is not none)
  can_move = ids.map(id => {
    owner = grid.switches[id].controller
    if_it_timed_out = ids.map(each => maybe_closed[each] or grid.switches[each].controller == owner)
    owed[id] is none
      and not controllers.exited.has(owner)
      and conducts[id] is not :stuck | :late_and_stuck
      and not (is_strict and joins_two_sources(grid, if_it_timed_out))
  })

  Ending {
    grid,
    fault,
    crews,
    surely_closed: ids.map(id => Field.is_closed(id) and owed[id] is none),
    maybe_closed,
    last_closed: ids.map(id => Field.is_closed(id) or owed[id]?.switch == id),
    can_move,
    may_yet_open: ids.map(id => {
      owed[id] is some(command)
        and command.switch == id
        and command.to is :open
        and not controllers.exited.has(grid.switches[id].controller)
    }),
  }
}

fn joins_two_sources(grid: Network, conducts: [Bool]) -> Bool {
  for source in 0..grid.source_count {
    if samples.sources_reaching(grid, conducts, source).size > 1 { return true }
  }

  false
}

// All the nodes that can be reached from those for which `is_start` is true.
fn Ending.spread(self, conducts: [Bool], is_start: fn(Int) -> Bool) -> List<Bool> {
  var reached = List.filled_by(@grid.nodes.size, node => is_start(node))
  for _ in @grid.nodes {
    for id, switch in @grid.switches {
      if conducts[id] and (reached[switch.from] or reached[switch.to]) {
        reached[switch.from] = true
        reached[switch.to] = true
      }
    }
  }

  reached
}

fn Ending.powered(self, conducts: [Bool]) -> List<Bool> {
  @spread(conducts, node => node < @grid.source_count)
}

// All the nodes that are joined to the fault or to a crew.
fn Ending.off_limits(self, conducts: [Bool]) -> List<Bool> {
  @spread(conducts, node => node == @fault or @crews.any(crew => crew == node))
}

// What the drill should say of each node.
pub fn Ending.supplies(self) -> List<Supply> {
  sure = @powered(@surely_closed)
  possible = @powered(@last_closed)
  with_fault = @spread(@maybe_closed, node => node == @fault)
  with_crew = @spread(@maybe_closed, node => @crews.any(crew => crew == node))
  List.filled_by(@grid.nodes.size, node => {
    if node == @fault { return Supply.dark(:faulted) }
    if @crews.has(node) { return :dark(:crew_at_work) }
    if sure[node] { return :fed }
    if possible[node] { return :unconfirmed }
    if with_fault[node] { return :dark(:not_isolated) }
    :dark(if with_crew[node] { :joined_to_crew } else { :no_safe_route })
  })
}

// What the drill should say of the crews that aren't isolated.
pub fn Ending.exposures(self) -> List<Exposure> {
  var found = List<Exposure>()
  for node in 0..@grid.nodes.size {
    for id, switch in @grid.switches {
      if @crews.has(node) and (switch.from == node or switch.to == node) and @maybe_closed[id] {
        state: State = if @surely_closed[id] { :closed } else { :unknown }
        found.push(Exposure { crew: node, switch: id, state })
      }
    }
  }

  found
}

// The nodes without power that more switching could still have given it to.
pub fn Ending.missed(self) -> List<Int> {
  ids = List.filled_by(@grid.switches.size, id => Int(id))
  sure = @powered(@surely_closed)

  // No power may be sent to what's held to the fault or a crew, may be fed already, or may yet be
  // cut off.
  held = @off_limits(ids.map(id => @maybe_closed[id] and not @can_move[id]))
  maybe_fed = @powered(@maybe_closed)
  unsettled = @spread(
    @last_closed,
    node => ids.any(id => @may_yet_open[id] and @grid.switches[id].from == node),
  )

  // Nor may it be drawn from what may be joined to the fault, a crew or a second source.
  off_limits = @off_limits(@maybe_closed)
  is_usable = List.filled_by(@grid.nodes.size, node => {
    if sure[node] {
      not off_limits[node] and samples.sources_reaching(@grid, @maybe_closed, node).size == 1
    } else {
      not (held[node] or maybe_fed[node] or unsettled[node])
    }
  })

  routes = ids.map(id => {
    switch = @grid.switches[id]
    (@surely_closed[id] or @can_move[id]) and is_usable[switch.from] and is_usable[switch.to]
  })

  within_reach = @spread(routes, node => sure[node])
  List.filled_by(sure.size, node => Int(node)).filter(node => within_reach[node] and not sure[node])
}

// The dead segments next to a live one that could still have been picked up within its source's
// capacity, along with all that can't be parted from them.
pub fn Ending.missed_within_capacity(self) -> List<Int> {
  ids = List.filled_by(@grid.switches.size, id => Int(id))
  sure = @powered(@surely_closed)
  maybe_fed = @powered(@maybe_closed)
  off_limits = @off_limits(@maybe_closed)
  cant_open = ids.map(id => @maybe_closed[id] and not @can_move[id])
  var missed = List<Int>()
  for id, switch in @grid.switches {
    for (live, dead) in [(switch.from, switch.to), (switch.to, switch.from)] {
      if not @can_move[id] or not sure[live] or off_limits[live] or maybe_fed[dead] { continue }
      [source] = samples.sources_reaching(@grid, @maybe_closed, live) else continue
      block = @spread(cant_open, node => node == dead)
      if block[@fault]
          or @crews.any(crew => block[crew])
          or ids.any(each => @may_yet_open[each] and block[@grid.switches[each].from]) {
        continue
      }

      load = samples.load_reached(@grid, @maybe_closed, source)
        + List
          .filled_by(block.size, node => if block[node] { Int(@grid.loads[node]) } else { 0 })
          .sum()
      if load <= (@grid.capacities[source] else load) { missed.push(dead) }
    }
  }

  missed
}
