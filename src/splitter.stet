// Chooses where to split a dead area that's too much for any one source.
import ./capacity { island_loads }
import ./feed { State, feed }
import ./halving { first_halving }
import ./network { Network, NodeId, SwitchId }
import ./survey { Survey }

// The switches that the best split needs opened, in order. There are none if a whole area can be
// picked up, or if no split would help.
pub fn best_split(grid: Network, survey: Survey) -> List<SwitchId> {
  if survey.offers.any(offer => survey.takes_whole_area(offer)) { return [] }
  if first_halving(grid, survey) is some(switch) { return [switch] }

  edge_of_first_part(grid, survey)
}

// Grows a part from the first close that can take anything, and returns the closed switches around
// it. It grows by blocks, which are the groups of segments that can't be parted.
fn edge_of_first_part(grid: Network, survey: Survey) -> List<SwitchId> {
  states = survey.states
  blocks = feed(grid, List.filled_by(states.size, id => if survey.can_move[id] {
    State.open
  } else {
    states[id]
  }))

  loads = island_loads(grid, blocks)
  first = survey.offers.first_where(offer => {
    loads[blocks.island(offer.segment)] <= offer.spare and survey.is_settled(blocks, offer.segment)
  }) else return []

  var closed = List<SwitchId>(), adjoining = List.filled(grid.nodes.size, List<NodeId>())
  for id, switch in grid.switches {
    if states[id] is not :closed or not survey.areas.joins(first.segment, switch.from) { continue }
    closed.push(id)
    adjoining[blocks.island(switch.from)].push(switch.to)
    adjoining[blocks.island(switch.to)].push(switch.from)
  }

  // The spare capacity only shrinks, so a segment that doesn't fit needn't be tried again.
  var is_in_part = List.filled(grid.nodes.size, false), spare = first.spare, next = Heap<NodeId>()
  next.push(first.segment, (a, b) => a < b)
  while next.pop((a, b) => a < b) is some(segment) {
    block = blocks.island(segment)
    if is_in_part[block] or loads[block] > spare or not survey.is_settled(blocks, segment) {
      continue
    }

    is_in_part[block] = true
    spare -= loads[block]
    for neighbour in adjoining[block] { next.push(neighbour, (a, b) => a < b) }
  }

  closed.filter(id => {
    switch = grid.switches[id]
    is_in_part[blocks.island(switch.from)] != is_in_part[blocks.island(switch.to)]
  })
}
