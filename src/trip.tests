import ./samples { Wire, faulted, town }

fn tripped_by(fault: Str) -> Text {
  board = faulted(town(), fault)
  board.tripped.map(id => board.grid.switches[id].name).join(" ")
}

test tripped_by {
  "n1" => "north-breaker"
  "n4" => "north-breaker"
  "e2" => "east-breaker"
}

test "a fault trips both ends of a ring, and leaves the source's other feeder alone" {
  wires = [(0, 1), (1, 2), (2, 0), (0, 3)].map(((from, to)) => Wire { from, to, owner: 0 })
  expect faulted(samples.wired(1, wires, closed: [0, 1, 2, 3]), "n1").tripped == [0, 2]
  expect faulted(samples.wired(1, wires, closed: [1, 3]), "n1").tripped.is_empty()
}
