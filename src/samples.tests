// Networks for the tests.
import json
import ./board { Board, Command }
import ./network { Network, Position }

// north - n1 - n2 - n3 - n4, with a tie from east's feeder to n3, and one from west's to n4.
pub const town_json: [u8] = embed "../examples/town.json"

pub fn town() -> Network {
  network.parse(town_json) catch e { panic("{e}") }
}

// A network's file with more members, such as `"loads": {…}`.
pub fn with_members(file: [u8], members: Str) -> List<u8> { concat(["\{{members},", file[1..]]) }

pub const town_loads = `"loads": {"n1": 100, "n2": 200, "n3": 300, "n4": 400, "e1": 250, "e2": 250, "w1": 150, "w2": 150}`

// The town with its loads, and these capacities.
pub fn loaded_town_json(capacities: Str) -> List<u8> {
  with_members(town_json, "{town_loads}, \"capacities\": \{{capacities}}")
}

pub fn loaded_town(capacities: Str) -> Network {
  network.parse(loaded_town_json(capacities)) catch e { panic("{e}") }
}

// The town's wiring, with each switch given to a numbered controller.
pub fn town_owned_by(owners: [Int]) -> Network {
  grid = town()
  var text = copy town_json
  for id, switch in grid.switches {
    before = "\"to\": \"{grid.nodes[switch.to]}\", \"controller\": "
    text =
      text.replace("{before}\"{grid.controllers[switch.controller]}\"", "{before}\"c{owners[id]}\"")
  }

  network.parse(text) catch e { panic("{e}") }
}

pub fn faulted(take grid: Network, segment: Str, is_strict: Bool = false) -> Board {
  fault = grid.find_segment(segment) else panic("no such segment")
  Board(grid, fault, is_strict) catch e { panic("{e}") }
}

// The town's controllers.
pub const north = 0
pub const east = 1
pub const west = 2

// A command for one of the town's switches.
pub fn command(switch: Str, to: Position) -> Command {
  Command { switch: town().find_switch(switch) else panic("no such switch"), to }
}

// Sends a command to a controller that does as it's told.
pub fn carry_out(edit board: Board, switch: Str, to: Position) {
  sent = command(switch, to)
  expect board.permit(sent)
  board.record_answer(board.owner(sent.switch), to)
}

// Generated networks have up to three sources, six segments and three controllers, so that their
// switches often meet. An end that's past the last node wraps around.
pub type Place = Int where 0 <= it < 9
pub type Owner = Int where 0 <= it < 3
pub type SourceCount = Int where 1 <= it <= 3
pub data Wire { from: Place, to: Place, owner: Owner }

// Names each switch, node and controller by its number, and closes the switches in `closed`.
pub fn wired(source_count: Int, wires: [Wire], closed: [Int] = []) -> Network {
  node_count = source_count + 6
  var switches = List<Text>()
  for id, wire in wires {
    from = wire.from % node_count
    to = (if wire.to % node_count == from { from + 1 } else { wire.to }) % node_count
    position = if closed.has(id) { "closed" } else { "open" }
    switches.push(
      json.object()
        .put("name", "s{id}")
        .put("from", "n{from}")
        .put("to", "n{to}")
        .put("controller", "c{wire.owner}")
        .put("position", position)
        .finish()
    )
  }

  names = List.filled_by(node_count, node => "n{node}")
  sources = json.encode(copy names[..source_count])
  segments = json.encode(copy names[source_count..])
  text = "\{\"sources\": {sources}, \"segments\": {segments}, \"switches\": [{switches.join(",")}]}"
  network.parse(text) catch e { panic("{e}") }
}

// A slow model of the feed function: spreads each source's power until it gets no further.
pub fn sources_reaching(grid: Network, conducts: [Bool], node: Int) -> List<Int> {
  var found = List<Int>()
  for source in 0..grid.source_count {
    var live = List.filled(grid.nodes.size, false)
    live[source] = true
    for _ in grid.nodes {
      for id, switch in grid.switches {
        if conducts[id] and (live[switch.from] or live[switch.to]) {
          live[switch.from] = true
          live[switch.to] = true
        }
      }
    }

    if live[node] { found.push(source) }
  }

  found
}
