// What the switches join at one moment. Working that out is most of the cost of choosing a command,
// so it's done once for each choice.
import ./board { Board }
import ./capacity { are_loads_of, island_loads }
import ./feed { Feed, State, feed, is_feed_of, known_closed }
import ./network { SwitchId }

// The three feeds are one and the same unless a switch is unknown.
pub data Snapshot {
  states: List<State>,
  areas: Frozen<Feed>,    // Counting unknown switches as closed.
  sure: Frozen<Feed>,     // Counting them as open.
  tracked: Frozen<Feed>,  // Where power could really flow, which an area may overstate.
  area_loads: List<Int>,
  off_limits: List<Bool>,  // For each node, whether its area has the fault or a crew.
}

pub spec fn Snapshot.shows(self, board: Board) -> Bool {
  @states == board.states()
    and is_feed_of(board.grid, @states, @areas.value)
    and is_feed_of(board.grid, known_closed(@states), @sure.value)
    and are_loads_of(board.grid, @states, @areas.value, @area_loads)
    and @off_limits == board.off_limits(@areas.value)
}

// The board as it would be once the switches in `opened` had been opened.
pub fn Snapshot.new(board: Board, opened: [SwitchId] = []) -> Snapshot {
  claim result.states.size == board.tracked.size
  claim if opened.is_empty() { result.shows(board) }

  grid = board.grid
  var states = board.states(), tracked_states = copy board.tracked
  for id in opened {
    states[id] = :open
    tracked_states[id] = :open
  }

  sure_states = known_closed(states)
  areas = Frozen.of(feed(grid, states))
  sure = if sure_states == states { areas } else { Frozen.of(feed(grid, sure_states)) }
  tracked = if tracked_states == states { areas } else { Frozen.of(feed(grid, tracked_states)) }
  area_loads = island_loads(grid, areas.value)
  off_limits = board.off_limits(areas.value)
  Snapshot { states, areas, sure, tracked, area_loads, off_limits }
}
