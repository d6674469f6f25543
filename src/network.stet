// The network that the operator loads: what's wired to what, and who operates each switch.
import json { Json }

// Positions in a Network's lists.
pub type NodeId = Size
pub type SwitchId = Size
pub type ControllerId = Size

// Names are printed in the timeline, one event to a line.
pub type Name = Text where is_name(it), "must not be blank or have control characters"

fn is_name(text: Str) -> Bool {
  not text.is_blank() and not text.chars.any(c => c < ' ' or c.is_unsafe_to_print())
}

pub type Position = open | closed

pub Position is Json

pub data Switch {
  name: Name,
  from: NodeId,
  to: NodeId,
  controller: ControllerId,
  position: Position,  // Where it stood when the fault happened.
}

// A node is a source or a segment. The sources come first.
pub type Network {
  pub readonly nodes: List<Name>,
  pub readonly source_count: Size,
  pub readonly switches: List<Switch>,
  pub readonly controllers: List<Name>,
}
  claim @source_count <= @nodes.size
  claim every switch in @switches {
    switch.from < @nodes.size and switch.to < @nodes.size and switch.controller < @controllers.size
  }

  // A command names its switch, so a name has to mean just one.
  claim every a, first in @switches {
    every b, second in @switches { a == b or first.name != second.name }
  }

pub fn Network.is_source(self, node: Int) -> Bool { 0 <= node < @source_count }

// A breaker is a switch at a source.
pub fn Network.is_breaker(self, switch: Switch) -> Bool {
  @is_source(switch.from) or @is_source(switch.to)
}

pub fn Network.find_segment(self, name: Str) -> NodeId? {
  claim if result is some(node) { @source_count <= node < @nodes.size and @nodes[node] == name }

  node = try @nodes.find_where(each => each == name)
  if @is_source(node) { none } else { node }
}

pub fn Network.find_switch(self, name: Str) -> SwitchId? {
  @switches.find_where(switch => switch.name == name)
}

data NetworkFile is Json { sources: List<Name>, segments: List<Name>, switches: List<SwitchEntry> }
data SwitchEntry is Json { name: Name, from: Name, to: Name, controller: Name, position: Position }

pub type Mistake =
  | repeated_name(Text)
  | unknown_end(switch: Text, end: Text)
  | same_ends(switch: Text)

pub Mistake is Shown {
  fn text(self) -> Text {
    match self {
      :repeated_name(name) => "the name {name} is used twice"
      :unknown_end(switch, end) =>
        "switch {switch} leads to {end}, which isn't a source or a segment"
      :same_ends(switch) => "switch {switch} has the same thing at both ends"
    }
  }
}

pub fn parse(contents: [u8]) -> Network { connect(json.decode_strict<NetworkFile>(contents)) }

// The switch has the name, ends, controller and position that the file gives it.
spec fn is_as_entered(
  switch: Switch,
  entry: SwitchEntry,
  nodes: [Name],
  controllers: [Name],
) -> Bool {
  switch.name == entry.name
    and switch.position == entry.position
    and switch.from < nodes.size
    and nodes[switch.from] == entry.from
    and switch.to < nodes.size
    and nodes[switch.to] == entry.to
    and switch.controller < controllers.size
    and controllers[switch.controller] == entry.controller
}

// Replaces each name that a switch refers to with a position in the network's lists.
fn connect(file: NetworkFile) -> Network {
  claim if succeeds {
    result.nodes == file.sources + file.segments and result.source_count == file.sources.size
  }

  claim if succeeds {
    result.switches.size == file.switches.size and every id, switch in result.switches {
      is_as_entered(switch, file.switches[id], result.nodes, result.controllers)
    }
  }

  nodes = file.sources + file.segments
  node_ids = number_names(nodes)
  _ = number_names(file.switches.map(entry => entry.name))

  var switches = List<Switch>(), controllers = List<Name>()
  for at, entry in file.switches {
    invariant switches.size == at

    from = node_ids.get(entry.from) else fail Mistake.unknown_end(entry.name, entry.from)
    to = node_ids.get(entry.to) else fail Mistake.unknown_end(entry.name, entry.to)
    if from == to { fail Mistake.same_ends(entry.name) }

    controllers.push_unique(entry.controller)
    controller = controllers.find(entry.controller) else panic("it was just added")
    switches.push(Switch { name: entry.name, from, to, controller, position: entry.position })
  }

  Network { nodes, source_count: file.sources.size, switches, controllers }
}

// Maps each name to its position, and fails if one is repeated.
fn number_names(names: [Name]) -> Map<Text, Size> {
  claim if succeeds {
    every name, id in result { id < names.size and names[id] == name }
  }

  claim if succeeds {
    every id, name in names { result.get(name) == id }
  }

  var ids = Map<Text, Size>()
  for id, name in names {
    if ids.has(name) { fail Mistake.repeated_name(name) }
    ids[name] = id
  }

  ids
}
