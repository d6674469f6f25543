import ./samples { Wire, carry_out, command, east, faulted, north, town }

fn described(board: Board) -> Text {
  plan(board).map(step => step.describe(board.grid)).join(", ")
}

fn plan_for(fault: Str) -> Text { described(faulted(town(), fault)) }

test plan_for {
  "n1" => "open n1-n2, close east-tie"
  "n2" => "open n1-n2, open n2-n3, close north-breaker, close east-tie"
  "n3" => "open n2-n3, open n3-n4, close north-breaker, close west-tie"
  "n4" => "open n3-n4, close north-breaker"
  "e1" => "open e1-e2, close east-tie"
}

fn plan_with_crews(fault: Str, crews: Str) -> Text {
  described(faulted(town(), fault, crews: crews))
}

test plan_with_crews {
  "n1", "n4"    => "open n1-n2, open n3-n4, close east-tie"
  "n4", "n1"    => "open n1-n2, open n3-n4, close east-tie"
  "n2", "n3"    => "open n1-n2, open n2-n3, open n3-n4, close north-breaker, close west-tie"
  "n1", "n4 n3" => "open n1-n2, open n2-n3, open n3-n4"
  "n1", "n1 n1" => "open n1-n2, close east-tie"
}

test "a crew's zone grows past a switch that won't open, and is still parted from the fault" {
  var board = faulted(town(), "n1", crews: "n3")
  expect board.permit(command("n2-n3", :open))
  board.record_answer(north, :closed)
  expect described(board) == "open n1-n2, open n3-n4, close west-tie"
}

test "a strict drill works around a crew's open that it has to hold back" {
  // Q also has a tie between two live sources.
  grid = samples.sketched("east west", "f=0 c=0 a=0 b=0", "c-a:Q a-b:P east/b:E east/west:Q")
  var board = faulted(grid, "f", is_strict: true, crews: "c")
  expect described(board) == "open a-b, close east/b"
  _ = apply_plan(edit board)
  expect proposals(board) == [Command { switch: 0, to: :open }]
}

test "the zone grows past a switch that won't open" {
  var board = faulted(town(), "n2")
  expect board.permit(command("n2-n3", :open))
  board.record_answer(north, :closed)
  expect described(board) == "open n1-n2, open n3-n4, close north-breaker, close west-tie"
}

test "another tie stands in for one that won't close, or whose controller has exited" {
  var board = faulted(town(), "n1")
  carry_out(edit board, "n1-n2", :open)
  if each(true, false) {
    board.record_exit(east)
  } else {
    expect board.permit(command("east-tie", :closed))
    board.record_answer(east, :open)
  }

  expect described(board) == "close west-tie"
}

test "no close is proposed while an open is awaited" {
  var board = faulted(town(), "n2")
  carry_out(edit board, "n2-n3", :open)
  expect board.permit(command("n1-n2", :open))
  expect proposals(board).is_empty()
}

test "a neighbour isolates what a silent controller can't, and keeps its own customers" {
  // n0 - n2 - n3 - n4, then a tie to n5 - n1. A second tie, of c0's, joins n3 to n5.
  wires = [(0, 2, 0), (2, 3, 0), (3, 4, 1), (4, 5, 1), (5, 1, 1), (3, 5, 0)].map(
    ((from, to, owner)) => Wire { from, to, owner }
  )
  has_second_tie = each(false, true)
  used = if has_second_tie { wires[..] } else { wires[..5] }
  var board = faulted(samples.wired(2, used, closed: [0, 1, 2, 4]), "n2")
  expect board.permit(Command { switch: 1, to: :open })
  board.record_timeout(0)

  // With that tie unknown, n5 may be joined to the fault, so nothing more is hung on it.
  expect described(board) == if has_second_tie { "open s2" } else { "open s2, close s3" }
}

test "a strict drill works around an open that it has to hold back" {
  // n0 - n3 - n4 - n5 - n6, then a tie to n7 - n1. The switch from n4 to n5 is c1's, and so is a
  // tie between the live n7 and n2.
  wires = [(0, 3, 0), (3, 4, 0), (4, 5, 1), (5, 6, 0), (6, 7, 2), (7, 1, 2), (7, 2, 1)].map(
    ((from, to, owner)) => Wire { from, to, owner }
  )
  grid = samples.wired(3, wires, closed: [0, 1, 2, 3, 5])
  expect described(faulted(grid, "n4")) == "open s1, open s2, close s0, close s4"

  var board = faulted(grid, "n4", is_strict: true)
  expect described(board) == "open s1, open s3, close s0, close s4"
  _ = apply_plan(edit board)
  expect proposals(board) == [Command { switch: 2, to: :open }]
}

test "a tie doesn't overtake a breaker whose controller is busy" {
  // A ring n0 - n2 - n3 - n4 - n0, all of it c0's, and c1's tie from n4 to n5 - n1.
  wires = [(0, 2, 0), (2, 3, 0), (3, 4, 0), (4, 0, 0), (4, 5, 1), (5, 1, 1)].map(
    ((from, to, owner)) => Wire { from, to, owner }
  )
  var board = faulted(samples.wired(2, wires, closed: [0, 1, 2, 3, 5]), "n3")
  expect described(board) == "open s1, open s2, close s0, close s3"
  for switch in [1, 2] {
    expect board.permit(Command { switch, to: :open })
    board.record_answer(0, :open)
  }

  expect board.permit(Command { switch: 0, to: :closed })
  expect proposals(board).is_empty()

  // It does stand in once the breaker is out of reach.
  board.record_answer(0, :closed)
  board.record_exit(0)
  expect proposals(board) == [Command { switch: 4, to: :closed }]
}
