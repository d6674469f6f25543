import ./samples { faulted, sketched, town }

fn tripped_in(grid: Network, fault: Str) -> Text {
  faulted(grid, fault).tripped.map(id => grid.switches[id].name).join(" ")
}

fn tripped_by(fault: Str) -> Text { tripped_in(town(), fault) }

test tripped_by {
  "n1" => "north-breaker"
  "n4" => "north-breaker"
  "e2" => "east-breaker"
}

test "a fault trips both ends of a ring, and leaves the source's other feeder alone" {
  ring = sketched("north", "f a b", "north-f:N f-a:N a-north:N north-b:N")
  expect tripped_in(ring, "f") == "north-f a-north"

  dead_ring = sketched("north", "f a b", "north/f:N f-a:N a/north:N north-b:N")
  expect tripped_in(dead_ring, "f") == ""
}
