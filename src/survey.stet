// The dead areas, and the closes that lead into them, at a time when no answer is due.
import ./board { Board }
import ./commands { Command }
import ./feed { Feed }
import ./network { NodeId, SwitchId }
import ./snapshot { Snapshot }

// A close that could be sent, if what's behind it fitted.
pub data Offer {
  switch: SwitchId,
  segment: NodeId,  // Its dead end.
  source: NodeId,
  spare: Int,  // What the source can still take, which is negative if it's overloaded.
}

pub data Survey {
  snapshot: Snapshot,
  offers: List<Offer>,      // In the order that closes are tried.
  unsettled: List<NodeId>,  // An end of each switch that may yet open.
}

pub fn Survey.new(board: Board, take snapshot: Snapshot) -> Survey {
  grid = board.grid
  Snapshot { states, sure, areas, area_loads, off_limits, barred, .. } = snapshot
  var offers = List<Offer>()
  for id in grid.closing_order {
    if states[id] is not :open or not board.can_move(id) or barred.has(board.owner(id)) { continue }
    switch = grid.switches[id]
    if off_limits[switch.from] or off_limits[switch.to] { continue }
    for (live, segment) in [(switch.from, switch.to), (switch.to, switch.from)] {
      [source] = areas.sources(live) else continue
      if sure.is_dead(live) or not areas.is_dead(segment) { continue }
      spare = (grid.capacities[source] else Int.max_value()) - area_loads[areas.island(live)]
      offers.push(Offer { switch: id, segment, source, spare })
    }
  }

  unsettled = board.contacts.filter_map(contact => {
    some(Command { switch, to: :open }) = contact.unanswered() else return none
    grid.switches[switch].from
  })

  Survey { snapshot, offers, unsettled }
}

// Whether the node's island has no switch that may yet open, and so may be given power.
pub fn Survey.is_settled(self, islands: Feed, node: NodeId) -> Bool {
  not @unsettled.any(end => islands.joins(end, node))
}

pub fn Survey.has_area_that_fits(self) -> Bool {
  @offers.any(offer => {
    @snapshot.area_loads[@snapshot.areas.island(offer.segment)] <= offer.spare
      and @is_settled(@snapshot.power, offer.segment)
  })
}
