// Chooses where to split a dead area that's too much for any one source.
import ./board { Board, has_not_failed }
import ./capacity { island_loads }
import ./commands { Command }
import ./feed { State, feed }
import ./halving { first_halving }
import ./network { ControllerId, Network, NodeId, SwitchId }
import ./shortcuts { Foresight }
import ./snapshot { Snapshot }
import ./survey { Survey }

// The next open of the best split. If a strict drill is holding back the only split, it's the opens
// that are held back, so that the drill reports them.
pub fn splitting_opens(
  board: Board,
  take snapshot: Snapshot,
  edit foresight: Foresight,
) -> List<Command> {
  claim every command in result { has_not_failed(board, command) }

  if not board.grid.has_capacities() { return [] }
  survey = Survey(board, snapshot)
  can_open = movable_switches(board, survey.snapshot.barred)
  split = best_split(board.grid, survey, can_open)
  switch = split.first() else return held_back_opens(board, survey)
  foresight = Foresight.after_first(board, survey, can_open, split)
  [Command { switch, to: :open }]
}

// What the barred controllers would be told to open, if a split could use their switches too.
fn held_back_opens(board: Board, survey: Survey) -> List<Command> {
  claim every command in result { has_not_failed(board, command) }

  barred = survey.snapshot.barred
  if barred.is_empty() { return [] }

  best_split(board.grid, survey, movable_switches(board, barred: Set()))
    .filter(switch => barred.has(board.owner(switch)))
    .map(switch => Command { switch, to: :open })
}

// For each switch, whether it can move without a command to one of the `barred` controllers.
fn movable_switches(board: Board, barred: Set<ControllerId>) -> List<Bool> {
  claim result.size == board.tracked.size
  claim every id, can_move in result {
    if can_move { not board.stuck.has(id) }
  }

  List.filled_by(board.tracked.size, id => board.can_move(id) and not barred.has(board.owner(id)))
}

// The switches that the best split needs opened, in order, of those that `can_open` allows. There
// are none if a whole area can be picked up, or if no split would help.
fn best_split(grid: Network, survey: Survey, can_open: [Bool]) -> List<SwitchId> {
  claim every id in result { can_open.get(id) == true }

  if survey.has_area_that_fits() { return [] }
  if first_halving(grid, survey, can_open) is some(switch) { return [switch] }

  edge_of_first_part(grid, survey, can_open)
}

// Grows a part from the first close that can take anything, and returns the closed switches around
// it. It grows by blocks, which are the groups of segments that can't be parted.
fn edge_of_first_part(grid: Network, survey: Survey, can_open: [Bool]) -> List<SwitchId> {
  claim every id in result { can_open.get(id) == true }

  states = survey.snapshot.states
  blocks = feed(grid, List.filled_by(states.size, id => if can_open[id] {
    State.open
  } else {
    states[id]
  }))

  loads = island_loads(grid, blocks)
  first = survey.offers.first_where(offer => {
    loads[blocks.island(offer.segment)] <= offer.spare and survey.is_settled(blocks, offer.segment)
  }) else return []

  // The spare capacity only shrinks, so a segment that doesn't fit needn't be tried again.
  var is_in_part = List.filled(grid.nodes.size, false), spare = first.spare, next = Heap<NodeId>()
  var closed = List<SwitchId>()
  next.push(first.segment, (a, b) => a < b)
  while next.pop((a, b) => a < b) is some(segment) {
    invariant every each in closed { can_open.get(each) == true }

    block = blocks.island(segment)
    if is_in_part[segment] or loads[block] > spare or not survey.is_settled(blocks, segment) {
      continue
    }

    spare -= loads[block]
    var stack: List<NodeId> = [segment]
    while stack.pop() is some(node) {
      if replace(edit is_in_part[node], true) { continue }
      for id in grid.switches_at[node] {
        switch = grid.switches[id]
        neighbour = switch.other_end(node)
        if blocks.joins(switch.from, switch.to) {
          stack.push(neighbour)
        } else if states[id] is :closed {
          closed.push(id)
          next.push(neighbour, (a, b) => a < b)
        }
      }
    }
  }

  closed.sort()
  closed.filter(id => is_in_part[grid.switches[id].from] != is_in_part[grid.switches[id].to])
}
