// Chooses the opens that isolate the fault and the crews.
import ./board { Board, has_not_failed }
import ./commands { Command }
import ./feed { State, feed }
import ./network { ControllerId, NodeId, SwitchId }

pub data Isolation {
  opens: List<Command>,      // Those that are still to be sent.
  held_back: List<Command>,  // Those that a strict drill refuses, and has isolated beyond.
}

pub fn Isolation.new(board: Board) -> Isolation {
  claim every command in result.opens { has_not_failed(board, command) }
  claim every command in result.held_back { has_not_failed(board, command) }

  states = board.states()
  var refused = Set<ControllerId>(), held_back = List<Command>()
  var opens = opens_around_zones(board, states, refused)

  // An open that's held back is treated like one that's stuck, so the zones grow past it.
  while are_held_back(board, opens) {
    invariant every command in opens { has_not_failed(board, command) }

    for open in opens { refused.add(board.owner(open.switch)) }
    held_back.extend(opens)
    opens = opens_around_zones(board, states, refused)
  }

  Isolation { opens, held_back }
}

// The interlock refuses every one of these opens, and no answer is on its way to change that. That
// only happens in a strict drill.
fn are_held_back(board: Board, opens: [Command]) -> Bool {
  not board.is_waiting()
    and not opens.is_empty()
    and not opens.any(open => board.would_permit(open))
}

// The fault and each crew have a zone, which is all that can't be parted from them, so it grows
// past a switch that's stuck, out of reach, or owned by one of the `refused` controllers. These are
// the opens around each zone's edge, apart from any that would cut off power.
fn opens_around_zones(board: Board, states: [State], refused: Set<ControllerId>) -> List<Command> {
  proved require states.size == board.tracked.size
  claim every command in result { has_not_failed(board, command) }

  // A node's zone is numbered by the segment that it grew from.
  var zones: List<NodeId?> = List.filled(board.grid.nodes.size, none), edge = List<SwitchId>()
  for start in [board.fault] + board.crews {
    invariant every each in edge { each < states.size and not board.stuck.has(each) }

    var stack: List<NodeId> = [start]
    while stack.pop() is some(node) {
      if zones[node] is not none { continue }
      zones[node] = start
      for id in board.grid.switches_at[node] {
        neighbour = board.grid.switches[id].other_end(node)
        if states[id] is :open or zones[neighbour] is not none { continue }
        if not board.can_move(id) or refused.has(board.owner(id)) {
          stack.push(neighbour)
        } else if states[id] is :closed {
          edge.push(id)
        }
      }
    }
  }

  edge.retain(id => zones[board.grid.switches[id].from] != zones[board.grid.switches[id].to])
  if edge.is_empty() { return [] }

  edge.sort()
  prove every each in edge { each < states.size and not board.stuck.has(each) }
  power = feed(board.grid, board.tracked)
  edge
    .filter(id => power.is_dead(board.grid.switches[id].from))
    .map(switch => Command { switch, to: :open })
}
