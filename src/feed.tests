import ./samples { SourceCount, Wire }

// The sources of a segment of the town, once one switch has a new state.
fn sources_with(switch: Str, state: State, segment: Str) -> Text {
  town = samples.town()
  var states = town.switches.map(each => state_at(each.position))
  states[town.find_switch(switch) else panic("no such switch")] = state
  node = town.find_segment(segment) else panic("no such segment")
  feed(town, states).sources(node).map(source => town.nodes[source]).join(" ")
}

test sources_with {
  "n1-n2", :closed, "n4"     => "north"
  "n1-n2", :open, "n4"       => ""
  "n1-n2", :open, "n1"       => "north"
  "n1-n2", :unknown, "n4"    => "north"
  "east-tie", :closed, "n1"  => "north east"
  "east-tie", :unknown, "e1" => "north east"
  "east-tie", :unknown, "w1" => "west"
}

test "the feed matches a slow model" (source_count: SourceCount, wiring: List<(Wire, State)>) {
  grid = samples.wired(source_count, wiring.map(((wire, _)) => wire))
  states = wiring.map(((_, state)) => state)
  conducts = states.map(state => state is :closed | :unknown)
  found = feed(grid, states)
  for node in 0..grid.nodes.size {
    expect found.sources(node).map(source => Int(source))
      == samples.sources_reaching(grid, conducts, node)
  }
}
