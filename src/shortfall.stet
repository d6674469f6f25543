// Works out which dark segments only lack capacity.
import ./board { Board }
import ./feed { State, feed }
import ./network { ControllerId, Network, NodeId, SwitchId }
import ./snapshot { Snapshot, find_barred }
import ./survey { Survey }

// The closes that the drill would go on to make if no source had a limit. This follows the power
// outward, since planning afresh for each would be slow after a split with thousands of opens.
pub fn unlimited_closes(board: Board, take snapshot: Snapshot) -> List<SwitchId> {
  grid = board.grid
  survey = Survey(board, snapshot)
  Snapshot { states: start, areas, power, off_limits, .. } = survey.snapshot
  var states = copy start, barred = survey.snapshot.barred, closes = List<SwitchId>()
  var taken_areas = Set<Size>(), is_reached = List.filled(grid.nodes.size, false)
  var last_owner: ControllerId? = none

  var ranks = List.filled(grid.switches.size, 0)
  for rank, id in grid.closing_order { ranks[id] = rank }

  // The closes that power has reached, each as its place in the closing order and its dead end.
  var waiting =
    Heap.of(survey.offers.map(offer => (ranks[offer.switch], offer.segment)), (a, b) => a < b)
  while waiting.pop((a, b) => a < b) is some((rank, segment)) {
    switch = grid.closing_order[rank]
    area = areas.island(segment)
    if taken_areas.has(area) or not survey.is_settled(power, segment) { continue }

    // A controller's own closes never bar it, but another's may.
    owner = board.owner(switch)
    if board.is_strict and last_owner != owner {
      barred = find_barred(grid, states, feed(grid, states))
    }

    last_owner = owner
    if barred.has(owner) { continue }

    closes.push(switch)
    states[switch] = :closed
    taken_areas.add(area)
    for (onward, far) in open_switches_reached(grid, start, segment, edit is_reached) {
      if board.can_move(onward) and areas.is_dead(far) and not off_limits[far] {
        waiting.push((ranks[onward], far), (a, b) => a < b)
      }
    }
  }

  closes
}

// Marks all that closed switches surely join to `start`, and returns each open switch that leads
// from there, with its far end.
fn open_switches_reached(
  grid: Network,
  states: [State],
  start: NodeId,
  edit is_reached: [Bool],
) -> List<(SwitchId, NodeId)> {
  var found = List<(SwitchId, NodeId)>(), stack: List<NodeId> = [start]
  while stack.pop() is some(node) {
    if replace(edit is_reached[node], true) { continue }
    for id in grid.switches_at[node] {
      far = grid.switches[id].other_end(node)
      match states[id] {
        :closed => stack.push(far)
        :open => found.push((id, far))
        :unknown => {}
      }
    }
  }

  found
}
