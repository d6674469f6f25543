import ./samples { SourceCount, Wire, town }

test "a network is refused just when two sources meet" (
  source_count: SourceCount,
  wiring: List<(Wire, Bool)>,
) {
  conducts = wiring.map(((_, is_closed)) => is_closed)
  closed = List.filled_by(wiring.size, id => Int(id)).filter(id => conducts[id])
  grid = samples.wired(source_count, wiring.map(((wire, _)) => wire), closed)
  counts =
    List.filled_by(grid.nodes.size, node => samples.sources_reaching(grid, conducts, node).size)
  if counts.any(count => count > 1) {
    expect Board(grid, 3) fails JoinedSources { .. }
  } else {
    expect Board(grid, 3) succeeds
  }
}

test "a crew is refused just when its segment still has power after the trip" {
  grid = town()
  (fault, crew) = (each(3..11), each(3..11))

  // A name's first letter says which feeder it's on.
  if grid.nodes[crew][0] == grid.nodes[fault][0] {
    expect Board(grid, fault, crews: [fault, crew]) succeeds
  } else {
    expect Board(grid, fault, crews: [fault, crew]) fails LiveCrew { .. }
  }
}
