// The network that the operator loads: what's wired to what, and who operates each switch.
import json { Json }

// Positions in a Network's lists.
pub type NodeId = Size
pub type SwitchId = Size
pub type ControllerId = Size

// Names are printed in the timeline, one event to a line.
pub type Name = Text where is_name(it), "must not be blank or have control characters"

fn is_name(text: Str) -> Bool {
  not text.is_blank() and not text.chars.any(c => c < ' ' or c.is_unsafe_to_print())
}

pub type Kilowatts = Int where 0 <= it <= 1_000_000_000

pub type Position = open | closed

pub Position is Json

pub data Switch {
  name: Name,
  from: NodeId,
  to: NodeId,
  controller: ControllerId,
  position: Position,  // Where it stood when the fault happened.
}

pub fn Switch.other_end(self, node: NodeId) -> NodeId {
  if node == @from { @to } else { @from }
}

fn Switch.is_at_a_source(self, source_count: Size) -> Bool {
  @from < source_count or @to < source_count
}

// A node is a source or a segment. The sources come first.
pub type Network {
  pub readonly nodes: List<Name>,
  pub readonly source_count: Size,
  pub readonly switches: List<Switch>,
  pub readonly controllers: List<Name>,
  pub readonly switches_at: List<List<SwitchId>>,  // For each node.
  pub readonly closing_order: List<SwitchId>,  // Every switch, in the order that closes are tried.
  pub readonly has_loads: Bool,

  // For each node. A source's load is 0, and so is every load if the file gives none.
  pub readonly loads: List<Kilowatts>,

  // For each source. It's none if the source has no limit.
  pub readonly capacities: List<Kilowatts?>,
}
  claim @source_count <= @nodes.size
  claim @loads.size == @nodes.size and @capacities.size == @source_count
  claim every switch in @switches {
    switch.from < @nodes.size and switch.to < @nodes.size and switch.controller < @controllers.size
  }

  claim every id: SwitchId { @closing_order.has(id) == (id < @switches.size) }

  // A command names its switch, so a name has to mean just one.
  claim every a, first in @switches {
    every b, second in @switches { a == b or first.name != second.name }
  }

pub fn Network.is_source(self, node: Int) -> Bool { 0 <= node < @source_count }

// A breaker is a switch at a source.
pub fn Network.is_breaker(self, switch: Switch) -> Bool { switch.is_at_a_source(@source_count) }

pub fn Network.has_capacities(self) -> Bool { @capacities.any(capacity => capacity is not none) }

pub fn Network.find_segment(self, name: Str) -> NodeId? {
  claim if result is some(node) { @source_count <= node < @nodes.size and @nodes[node] == name }

  node = try @nodes.find_where(each => each == name)
  if @is_source(node) { none } else { node }
}

pub fn Network.find_switch(self, name: Str) -> SwitchId? {
  @switches.find_where(switch => switch.name == name)
}

data NetworkFile {
  sources: List<Name>,
  segments: List<Name>,
  switches: List<SwitchEntry>,
  loads: Map<Text, Kilowatts>?,
  capacities: Map<Text, Kilowatts>?,
}

NetworkFile is Json { null_is_none = false }

data SwitchEntry is Json { name: Name, from: Name, to: Name, controller: Name, position: Position }

pub type Mistake =
  | repeated_name(Text)
  | unknown_end(switch: Text, end: Text)
  | same_ends(switch: Text)
  | missing_load(segment: Text)
  | not_a_segment(Text)
  | not_a_source(Text)
  | wrong_figure(message: Text)
  | capacities_without_loads

pub Mistake is Shown {
  fn text(self) -> Text {
    match self {
      :repeated_name(name) => "the name {name} is used twice"
      :unknown_end(switch, end) =>
        "switch {switch} leads to {end}, which isn't a source or a segment"
      :same_ends(switch) => "switch {switch} has the same thing at both ends"
      :missing_load(segment) => "loads leaves out the segment {segment}"
      :not_a_segment(name) => "loads has {json.quote(name)}, which isn't a segment"
      :not_a_source(name) => "capacities has {json.quote(name)}, which isn't a source"
      :wrong_figure(message) => message
      :capacities_without_loads => "capacities can't be given without loads"
    }
  }
}

pub fn parse(contents: [u8]) -> Network {
  file = json.decode_strict<NetworkFile>(contents) catch e {
    // The error's own text would hide which segment or source it's about.
    if e.path.starts_with("loads") or e.path.starts_with("capacities") {
      fail Mistake.wrong_figure(e.public_message())
    }

    fail e
  }

  connect(file)
}

// The switch has the name, ends, controller and position that the file gives it.
spec fn is_as_entered(
  switch: Switch,
  entry: SwitchEntry,
  nodes: [Name],
  controllers: [Name],
) -> Bool {
  switch.name == entry.name
    and switch.position == entry.position
    and switch.from < nodes.size
    and nodes[switch.from] == entry.from
    and switch.to < nodes.size
    and nodes[switch.to] == entry.to
    and switch.controller < controllers.size
    and controllers[switch.controller] == entry.controller
}

// Replaces each name that a switch refers to with a position in the network's lists.
fn connect(file: NetworkFile) -> Network {
  claim if succeeds {
    result.nodes == file.sources + file.segments and result.source_count == file.sources.size
  }

  claim if succeeds {
    result.switches.size == file.switches.size and every id, switch in result.switches {
      is_as_entered(switch, file.switches[id], result.nodes, result.controllers)
    }
  }

  claim if succeeds { result.has_loads == (file.loads is not none) }
  claim if succeeds and file.loads is some(given) {
    every node, load in result.loads {
      if result.is_source(node) { load == 0 } else { given.get(result.nodes[node]) == load }
    }
  }

  claim if succeeds {
    every source, capacity in result.capacities {
      capacity
        == if file.capacities is some(given) { given.get(file.sources[source]) } else { none }
    }
  }

  nodes = file.sources + file.segments
  node_ids = number_names(nodes)
  _ = number_names(file.switches.map(entry => entry.name))

  var switches = List<Switch>(), controllers = List<Name>()
  for at, entry in file.switches {
    invariant switches.size == at

    from = node_ids.get(entry.from) else fail Mistake.unknown_end(entry.name, entry.from)
    to = node_ids.get(entry.to) else fail Mistake.unknown_end(entry.name, entry.to)
    if from == to { fail Mistake.same_ends(entry.name) }

    controllers.push_unique(entry.controller)
    controller = controllers.find(entry.controller) else panic("it was just added")
    switches.push(Switch { name: entry.name, from, to, controller, position: entry.position })
  }

  switches_at = switches_by_node(nodes.size, switches)
  closing_order = order_of_closes(file.sources.size, switches)
  Network {
    nodes,
    source_count: file.sources.size,
    switches,
    controllers,
    switches_at,
    closing_order,
    has_loads: file.loads is not none,
    loads: read_loads(file),
    capacities: read_capacities(file),
  }
}

fn switches_by_node(node_count: Size, switches: [Switch]) -> List<List<SwitchId>> {
  var by_node = List.filled(node_count, List<SwitchId>())
  for id, switch in switches {
    by_node[switch.from].push(id)
    by_node[switch.to].push(id)
  }

  by_node
}

// Breakers come first, so that a feeder takes back what it can before its neighbours are asked.
// Otherwise it's the file's order.
fn order_of_closes(source_count: Size, switches: [Switch]) -> List<SwitchId> {
  claim every id: SwitchId { result.has(id) == (id < switches.size) }

  ids: List<SwitchId> = List.filled_by(switches.size, id => id)
  ids.sorted_by(id => not switches[id].is_at_a_source(source_count))
}

fn read_loads(file: NetworkFile) -> List<Kilowatts> {
  given = file.loads else return List.filled(file.sources.size + file.segments.size, 0)
  if find_stranger(given, file.segments) is some(name) { fail Mistake.not_a_segment(name) }

  var loads = List.filled(file.sources.size, Kilowatts(0))
  for segment in file.segments {
    loads.push(given.get(segment) else fail Mistake.missing_load(segment))
  }

  loads
}

fn read_capacities(file: NetworkFile) -> List<Kilowatts?> {
  given = file.capacities else return List.filled(file.sources.size, none)
  if file.loads is none { fail Mistake.capacities_without_loads }
  if find_stranger(given, file.sources) is some(name) { fail Mistake.not_a_source(name) }

  file.sources.map(source => given.get(source))
}

// The first name that has a figure, and isn't one of `names`.
fn find_stranger(figures: Map<Text, Kilowatts>, names: [Name]) -> Text? {
  known = Set.of(names)
  figures.keys().first_where(name => not known.has(name))
}

// Maps each name to its position, and fails if one is repeated.
fn number_names(names: [Name]) -> Map<Text, Size> {
  claim if succeeds {
    every name, id in result { id < names.size and names[id] == name }
  }

  claim if succeeds {
    every id, name in names { result.get(name) == id }
  }

  var ids = Map<Text, Size>()
  for id, name in names {
    if ids.has(name) { fail Mistake.repeated_name(name) }
    ids[name] = id
  }

  ids
}
