// The dead areas, and the closes that lead into them, at a time when no answer is due.
import ./board { Board, Command }
import ./capacity { island_loads }
import ./feed { Feed, State, feed, known_closed }
import ./network { NodeId, SwitchId }

// A close that could be sent, if what's behind it fitted.
pub data Offer {
  switch: SwitchId,
  segment: NodeId,  // Its dead end.
  source: NodeId,
  spare: Int,  // What the source can still take, which is negative if it's overloaded.
}

pub data Survey {
  states: List<State>,
  areas: Feed,
  area_loads: List<Int>,
  can_move: List<Bool>,     // For each switch.
  offers: List<Offer>,      // In the order that closes are tried.
  unsettled: List<NodeId>,  // An end of each switch that may yet open.
}

pub fn Survey.new(board: Board) -> Survey {
  grid = board.grid
  states = board.states()
  areas = feed(grid, states)
  area_loads = island_loads(grid, areas)
  sure = feed(grid, known_closed(states))
  can_move = List.filled_by(states.size, id => board.can_move(id))

  var offers = List<Offer>()
  for id, switch in grid.switches {
    if states[id] is not :open or not can_move[id] { continue }
    if areas.joins(board.fault, switch.from) or areas.joins(board.fault, switch.to) { continue }
    for (live, segment) in [(switch.from, switch.to), (switch.to, switch.from)] {
      [source] = areas.sources(live) else continue
      if sure.is_dead(live) or not areas.is_dead(segment) { continue }
      spare = (grid.capacities[source] else Int.max_value()) - area_loads[areas.island(live)]
      offers.push(Offer { switch: id, segment, source, spare })
    }
  }

  offers.sort_by(offer => not grid.is_breaker(grid.switches[offer.switch]))
  unsettled = board.contacts.filter_map(contact => {
    some(Command { switch, to: :open }) = contact.unanswered() else return none
    grid.switches[switch].from
  })

  Survey { states, areas, area_loads, can_move, offers, unsettled }
}

// Whether the node's island has no switch that may yet open, and so may be given power.
pub fn Survey.is_settled(self, islands: Feed, node: NodeId) -> Bool {
  not @unsettled.any(end => islands.joins(end, node))
}

pub fn Survey.takes_whole_area(self, offer: Offer) -> Bool {
  @area_loads[@areas.island(offer.segment)] <= offer.spare and @is_settled(@areas, offer.segment)
}
