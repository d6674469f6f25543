// What each segment is left with when the drill ends.
import ./board { Board, is_dead }
import ./feed { feed, known_closed }

pub type Supply =
  | fed
  | unconfirmed  // It may have power, but only through a switch whose state is unknown.
  | dark(Cause)

pub type Cause = faulted | not_isolated | no_safe_route

// The supply of each node.
pub fn supplies(board: Board) -> List<Supply> {
  claim result.size == board.grid.nodes.size
  claim every node, supply in result {
    (supply is :fed) == not is_dead(board.grid, known_closed(board.states()), node)
  }

  claim every node, supply in result {
    if supply is :dark(_) { is_dead(board.grid, board.tracked, node) }
  }

  states = board.states()
  sure = feed(board.grid, known_closed(states))
  tracked = feed(board.grid, board.tracked)
  possible = feed(board.grid, states)
  List.filled_by(board.grid.nodes.size, node => {
    if not sure.is_dead(node) {
      Supply.fed
    } else if not tracked.is_dead(node) {
      :unconfirmed
    } else if node == board.fault {
      :dark(:faulted)
    } else if possible.joins(board.fault, node) {
      :dark(:not_isolated)
    } else {
      :dark(:no_safe_route)
    }
  })
}

// Whether every segment but the faulted one is known to have power.
pub fn is_restored(supplies: [Supply]) -> Bool {
  supplies.all(supply => supply is :fed | :dark(:faulted))
}
