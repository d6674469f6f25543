import ./samples { carry_out, command, command_in, east, faulted, north, sketched, town }

fn described(board: Board) -> Text {
  plan(board).map(step => step.describe(board.grid)).join(", ")
}

fn plan_for(fault: Str) -> Text { described(faulted(town(), fault)) }

test plan_for {
  "n1" => "open n1-n2, close east-tie"
  "n2" => "open n1-n2, open n2-n3, close north-breaker, close east-tie"
  "n3" => "open n2-n3, open n3-n4, close north-breaker, close west-tie"
  "n4" => "open n3-n4, close north-breaker"
  "e1" => "open e1-e2, close east-tie"
}

fn plan_with_crews(fault: Str, crews: Str) -> Text {
  described(faulted(town(), fault, crews: crews))
}

test plan_with_crews {
  "n1", "n4"    => "open n1-n2, open n3-n4, close east-tie"
  "n4", "n1"    => "open n1-n2, open n3-n4, close east-tie"
  "n2", "n3"    => "open n1-n2, open n2-n3, open n3-n4, close north-breaker, close west-tie"
  "n1", "n4 n3" => "open n1-n2, open n2-n3, open n3-n4"
  "n1", "n1 n1" => "open n1-n2, close east-tie"
}

test "a crew's zone grows past a switch that won't open, and is still parted from the fault" {
  var board = faulted(town(), "n1", crews: "n3")
  expect board.permit(command("n2-n3", :open))
  board.record_answer(north, :closed)
  expect described(board) == "open n1-n2, open n3-n4, close west-tie"
}

test "a strict drill works around a crew's open that it has to hold back" {
  // Q also has a tie between two live sources.
  grid = sketched("east west", "f=0 c=0 a=0 b=0", "c-a:Q a-b:P east/b:E east/west:Q")
  var board = faulted(grid, "f", is_strict: true, crews: "c")
  expect described(board) == "open a-b, close east/b"
  _ = apply_plan(edit board)
  expect proposals(board) == [command_in(grid, "c-a", :open)]
}

test "the zone grows past a switch that won't open" {
  var board = faulted(town(), "n2")
  expect board.permit(command("n2-n3", :open))
  board.record_answer(north, :closed)
  expect described(board) == "open n1-n2, open n3-n4, close north-breaker, close west-tie"
}

test "another tie stands in for one that won't close, or whose controller has exited" {
  var board = faulted(town(), "n1")
  carry_out(edit board, "n1-n2", :open)
  if each(true, false) {
    board.record_exit(east)
  } else {
    expect board.permit(command("east-tie", :closed))
    board.record_answer(east, :open)
  }

  expect described(board) == "close west-tie"
}

test "no close is proposed while an open is awaited" {
  var board = faulted(town(), "n2")
  carry_out(edit board, "n2-n3", :open)
  expect board.permit(command("n1-n2", :open))
  expect proposals(board).is_empty()
}

test "a neighbour isolates what a silent controller can't, and keeps its own customers" {
  second_tie = each("", "a/e:North")
  grid = sketched(
    "north east",
    "f a b e",
    "north-f:North f-a:North a-b:East b/e:East e-east:East {second_tie}",
  )
  var board = faulted(grid, "f")
  expect board.permit(command_in(grid, "f-a", :open))
  board.record_timeout(north)

  // With the second tie unknown, e may be joined to the fault, so nothing more is hung on it.
  expect described(board) == if second_tie.is_empty() { "open a-b, close b/e" } else { "open a-b" }
}

test "a strict drill works around an open that it has to hold back" {
  // Q also has a tie between two live feeders.
  grid =
    sketched("north east west", "a f b c e", "north-a:N a-f:N f-b:Q b-c:N c/e:E e-east:E e/west:Q")
  expect described(faulted(grid, "f")) == "open a-f, open f-b, close north-a, close c/e"

  var board = faulted(grid, "f", is_strict: true)
  expect described(board) == "open a-f, open b-c, close north-a, close c/e"
  _ = apply_plan(edit board)
  expect proposals(board) == [command_in(grid, "f-b", :open)]
}

test "a tie doesn't overtake a breaker whose controller is busy" {
  grid = sketched(
    "north east",
    "a f b e",
    "north-a:North a-f:North f-b:North b-north:North b/e:East e-east:East",
  )
  var board = faulted(grid, "f")
  expect described(board) == "open a-f, open f-b, close north-a, close b-north"
  for switch in ["a-f", "f-b"] { carry_out(edit board, switch, :open) }
  expect board.permit(command_in(grid, "north-a", :closed))
  expect proposals(board).is_empty()

  // It does stand in once the breaker is out of reach.
  board.record_answer(north, :closed)
  board.record_exit(north)
  expect proposals(board) == [command_in(grid, "b/e", :closed)]
}
