// Networks for the tests.
import json
import random
import ./board { Board }
import ./commands { Command }
import ./network { Network, NodeId, Position }

// north - n1 - n2 - n3 - n4, with a tie from east's feeder to n3, and one from west's to n4.
pub const town_json: [u8] = embed "../examples/town.json"

// The town with one more segment, and neighbours that have to share what's beyond n2.
pub const split_json: [u8] = embed "../examples/split.json"

pub fn town() -> Network {
  network.parse(town_json) catch e { panic("{e}") }
}

// A network's file with more members, such as `"loads": {…}`.
pub fn with_members(file: [u8], members: Str) -> List<u8> { concat(["\{{members},", file[1..]]) }

pub const town_loads = `"loads": {"n1": 100, "n2": 200, "n3": 300, "n4": 400, "e1": 250, "e2": 250, "w1": 150, "w2": 150}`

// The town with its loads, and these capacities.
pub fn loaded_town_json(capacities: Str) -> List<u8> {
  with_members(town_json, "{town_loads}, \"capacities\": \{{capacities}}")
}

pub fn loaded_town(capacities: Str) -> Network {
  network.parse(loaded_town_json(capacities)) catch e { panic("{e}") }
}

// The town's wiring, with each switch given to a numbered controller.
pub fn town_owned_by(owners: [Int]) -> Network {
  grid = town()
  var text = copy town_json
  for id, switch in grid.switches {
    before = "\"to\": \"{grid.nodes[switch.to]}\", \"controller\": "
    text =
      text.replace("{before}\"{grid.controllers[switch.controller]}\"", "{before}\"c{owners[id]}\"")
  }

  network.parse(text) catch e { panic("{e}") }
}

// `crews` names the segments that have one, as in "n3 n4".
pub fn faulted(
  take grid: Network,
  segment: Str,
  is_strict: Bool = false,
  crews: Str = "",
) -> Board {
  fault = grid.find_segment(segment) else panic("no such segment")
  worked_on = crews.words().map(name => grid.find_segment(name) else panic("no such segment"))
  Board(grid, fault, is_strict, worked_on) catch e { panic("{e}") }
}

// The same start, with crews on up to three dead segments. One may be the fault, or be named twice.
pub fn with_crews(board: Board, edit rng: random.Rng) -> Board {
  grid = board.grid
  conducts = board.tracked.map(state => state is :closed)
  dead = List
    .filled_by(grid.nodes.size, node => node)
    .filter(node => sources_reaching(grid, conducts, node).is_empty())
  crews: List<NodeId> = List.filled_by(1 + rng.below(3), _ => dead[rng.below(dead.size)])
  Board(grid, board.fault, board.is_strict, crews) catch e { panic("{e}") }
}

// The town's controllers, and those of a sketched network that names them in this order.
pub const north = 0
pub const east = 1
pub const west = 2

pub fn command_in(grid: Network, switch: Str, to: Position) -> Command {
  Command { switch: grid.find_switch(switch) else panic("no such switch"), to }
}

// A command for one of the town's switches.
pub fn command(switch: Str, to: Position) -> Command { command_in(town(), switch, to) }

// Sends a command to a controller that does as it's told.
pub fn carry_out(edit board: Board, switch: Str, to: Position) {
  sent = command_in(board.grid, switch, to)
  expect board.permit(sent)
  board.record_answer(board.owner(sent.switch), to)
}

// Generated networks have up to three sources, six segments and three controllers, so that their
// switches often meet. An end that's past the last node wraps around.
pub type Place = Int where 0 <= it < 9
pub type Owner = Int where 0 <= it < 3
pub type SourceCount = Int where 1 <= it <= 3
pub data Wire { from: Place, to: Place, owner: Owner }

// Names each switch, node and controller by its number, and closes the switches in `closed`. It's
// for generated networks, and `sketched` is for those that are written by hand.
pub fn wired(source_count: Int, wires: [Wire], closed: [Int] = []) -> Network {
  node_count = source_count + 6
  var switches = List<Text>()
  for id, wire in wires {
    from = wire.from % node_count
    to = (if wire.to % node_count == from { from + 1 } else { wire.to }) % node_count
    position = if closed.has(id) { "closed" } else { "open" }
    switches.push(
      json.object()
        .put("name", "s{id}")
        .put("from", "n{from}")
        .put("to", "n{to}")
        .put("controller", "c{wire.owner}")
        .put("position", position)
        .finish()
    )
  }

  names = List.filled_by(node_count, node => "n{node}")
  sources = json.encode(copy names[..source_count])
  segments = json.encode(copy names[source_count..])
  text = "\{\"sources\": {sources}, \"segments\": {segments}, \"switches\": [{switches.join(",")}]}"
  network.parse(text) catch e { panic("{e}") }
}

// A network in a few words. "east=900 west" has a source with a capacity and one without.
// "a=100 b=50" has the segments and their loads, and "a b" makes a file with no loads. In
// "east-a:E a/b:N", the switch east-a is closed and is E's, and a/b is open and is N's.
// "tie=a/b:N" gives that switch a name of its own.
pub fn sketched_json(sources: Str, segments: Str, switches: Str) -> Text {
  entries = switches.words().map(word => {
    (start, some(controller)) = word.cut(':') else panic("{word} has no controller")
    name = start.cut('=').0
    link = start.cut('=').1 else name
    is_open = link.has('/')
    ends = link.split(if is_open { '/' } else { '-' }).list()
    json.object()
      .put("name", copy name)
      .put("from", copy ends[0])
      .put("to", copy ends[1])
      .put("controller", copy controller)
      .put("position", if is_open { Position.open } else { Position.closed })
      .finish()
  })

  wiring = json.object()
    .put("sources", names_in(sources))
    .put("segments", names_in(segments))
    .raw("switches", "[{entries.join(",")}]")
  if figures(segments).is_empty() and figures(sources).is_empty() { return wiring.finish() }

  wiring.put("loads", figures(segments)).put("capacities", figures(sources)).finish()
}

fn names_in(words: Str) -> List<Text> { words.words().map(word => copy word.cut('=').0) }

fn figures(words: Str) -> Map<Text, Int> {
  var found = Map<Text, Int>()
  for word in words.words() {
    (name, some(digits)) = word.cut('=') else continue
    found[name] = digits.to_int() else panic("{word} has no figure")
  }

  found
}

pub fn sketched(sources: Str, segments: Str, switches: Str) -> Network {
  network.parse(sketched_json(sources, segments, switches)) catch e { panic("{e}") }
}

// A random feeder, just after a fault at its head.
pub fn random_board(
  edit rng: random.Rng,
  is_strict: Bool = false,
  has_crews: Bool = false,
  has_capacities: Bool = true,
) -> Board {
  board = faulted(random_feeder(edit rng, has_capacities), "f", is_strict)
  if has_crews { with_crews(board, edit rng) } else { board }
}

// A feeder that branches out from the segment f, with a few loops, and ties to two neighbours that
// seldom have room for all of it. The file is in no particular order.
fn random_feeder(edit rng: random.Rng, has_capacities: Bool) -> Network {
  names = List.filled_by(2 + rng.below(7), at => "d{at}")
  owner_count = 1 + rng.below(8)
  var links: List<Text> = ["north-f", "east-e", "west-w"]
  for at, name in names {
    parent = if at == 0 or rng.below(8) == 0 {
      "f"
    } else {
      names[max(rng.below(at), rng.below(at))]
    }

    links.push("{parent}{if rng.below(8) == 0 { "/" } else { "-" }}{name}")
  }

  for _ in 0..rng.below(3) {
    (a, b) = (rng.below(names.size), rng.below(names.size))
    if a != b {
      links.push_unique("d{a}{if rng.below(2) == 0 { "/" } else { "-" }}d{b}")
    }
  }

  for _ in 0..1 + rng.below(4) {
    links.push_unique("{["e", "w", "e", "w", "north"][rng.below(5)]}/d{rng.below(names.size)}")
  }

  var segments = (names + ["f", "e", "w"]).map(name => "{name}={rng.below(5)}")
  var switches = links.map(link => "{link}:c{rng.below(owner_count)}")
  rng.shuffle(edit segments)
  rng.shuffle(edit switches)
  sources = ["north", "east", "west"].map(name => {
    if not has_capacities or rng.below(10) == 0 { copy name } else { "{name}={rng.below(14)}" }
  })

  sketched(sources.join(" "), segments.join(" "), switches.join(" "))
}

// The load of all that the source's power reaches.
pub fn load_reached(grid: Network, conducts: [Bool], source: Int) -> Int {
  var total = 0
  for node, load in grid.loads {
    if sources_reaching(grid, conducts, node).has(source) { total += load }
  }

  total
}

// A slow model of the feed function: spreads each source's power until it gets no further.
pub fn sources_reaching(grid: Network, conducts: [Bool], node: Int) -> List<Int> {
  var found = List<Int>()
  for source in 0..grid.source_count {
    var live = List.filled(grid.nodes.size, false)
    live[source] = true
    for _ in grid.nodes {
      for id, switch in grid.switches {
        if conducts[id] and (live[switch.from] or live[switch.to]) {
          live[switch.from] = true
          live[switch.to] = true
        }
      }
    }

    if live[node] { found.push(source) }
  }

  found
}
