// Chooses where to split a dead area that's too much for any one source.
import ./board { Board, Contact }
import ./capacity { island_loads }
import ./feed { State, feed }
import ./halving { first_halving }
import ./network { Network, NodeId, SwitchId }
import ./snapshot { Snapshot }
import ./survey { Survey }

// The switches that the best split needs opened, in order. There are none if a whole area can be
// picked up, or if no split would help.
pub fn best_split(grid: Network, survey: Survey) -> List<SwitchId> {
  claim every id in result { survey.can_move.get(id) == true }

  if survey.has_area_that_fits() { return [] }
  if first_halving(grid, survey) is some(switch) { return [switch] }

  edge_of_first_part(grid, survey)
}

// A part's edge can have thousands of switches, and choosing afresh for each would find the same
// part every time. This keeps the opens that are sure to come next, for as long as each succeeds
// and nothing else happens.
pub type Foresight {
  opens: List<SwitchId> = [],  // The next one is last.

  // How the board has to look for that one.
  tracked: List<State> = [],
  contacts: List<Contact> = [],
  stuck_count: Size = 0,
}

pub fn Foresight.new() -> Foresight { Foresight {} }

// Foresees what follows the first open of `split`, which is the best for this board and its survey.
pub fn Foresight.after_first(board: Board, survey: Survey, split: [SwitchId]) -> Foresight {
  require not split.is_empty()

  // Once opens have made a better choice possible, more of them can't undo that. So if the last
  // open of a run is still the best choice, all those before it were too.
  var length = 1
  while length < split.size {
    longer = min(2 * length, split.size)
    later = Survey(board, Snapshot(board, opened: split[..longer - 1]))
    if later.snapshot.barred != survey.snapshot.barred
        or later.has_area_that_fits()
        or first_halving(board.grid, later) is not none {
      break
    }

    length = longer
  }

  var tracked = board.tracked
  tracked[split[0]] = :open
  Foresight {
    opens: split[1..length].reversed(),
    tracked,
    contacts: board.contacts,
    stuck_count: board.stuck.size,
  }
}

// Takes the next open, if the board is as it was foreseen.
pub fn Foresight.next_open(edit self, board: Board) -> SwitchId? {
  if board.tracked != @tracked or board.contacts != @contacts or board.stuck.size != @stuck_count {
    return none
  }

  switch = try @opens.pop()
  @tracked[switch] = :open
  switch
}

// Grows a part from the first close that can take anything, and returns the closed switches around
// it. It grows by blocks, which are the groups of segments that can't be parted.
fn edge_of_first_part(grid: Network, survey: Survey) -> List<SwitchId> {
  claim every id in result { survey.can_move.get(id) == true }

  states = survey.snapshot.states
  blocks = feed(grid, List.filled_by(states.size, id => if survey.can_move[id] {
    State.open
  } else {
    states[id]
  }))

  loads = island_loads(grid, blocks)
  first = survey.offers.first_where(offer => {
    loads[blocks.island(offer.segment)] <= offer.spare and survey.is_settled(blocks, offer.segment)
  }) else return []

  // The spare capacity only shrinks, so a segment that doesn't fit needn't be tried again.
  var is_in_part = List.filled(grid.nodes.size, false), spare = first.spare, next = Heap<NodeId>()
  var closed = List<SwitchId>()
  next.push(first.segment, (a, b) => a < b)
  while next.pop((a, b) => a < b) is some(segment) {
    invariant every each in closed { survey.can_move.get(each) == true }

    block = blocks.island(segment)
    if is_in_part[segment] or loads[block] > spare or not survey.is_settled(blocks, segment) {
      continue
    }

    spare -= loads[block]
    var stack: List<NodeId> = [segment]
    while stack.pop() is some(node) {
      if replace(edit is_in_part[node], true) { continue }
      for id in grid.switches_at[node] {
        switch = grid.switches[id]
        neighbour = switch.other_end(node)
        if blocks.joins(switch.from, switch.to) {
          stack.push(neighbour)
        } else if states[id] is :closed {
          closed.push(id)
          next.push(neighbour, (a, b) => a < b)
        }
      }
    }
  }

  closed.sort()
  closed.filter(id => is_in_part[grid.switches[id].from] != is_in_part[grid.switches[id].to])
}
