import ./samples { carry_out, command, command_in, east, faulted, north, sketched, town, west }

// The town with a fault on n2, and the switches on both sides of it open.
fn isolated_town() -> Board {
  var board = faulted(town(), "n2")
  carry_out(edit board, "n1-n2", :open)
  carry_out(edit board, "n2-n3", :open)
  board
}

test "a tie can't close until the open that isolates it is acknowledged" {
  var board = faulted(town(), "n2")
  expect not board.permit(command("east-tie", :closed))
  expect board.permit(command("n2-n3", :open))
  expect not board.permit(command("east-tie", :closed))
  board.record_answer(north, :open)
  expect not board.permit(command("north-breaker", :closed))
  expect board.permit(command("east-tie", :closed))
}

test "a switch that fails to open isolates nothing" {
  var board = faulted(town(), "n2")
  expect board.permit(command("n2-n3", :open))
  board.record_answer(north, :closed)
  expect board.stuck.keys() == [2]
  expect not board.permit(command("east-tie", :closed))
}

test "a second tie can't close unless the first is known to have failed" {
  var board = isolated_town()
  expect board.permit(command("east-tie", :closed))
  expect not board.permit(command("west-tie", :closed))
  board.record_timeout(east)
  expect not board.permit(command("west-tie", :closed))
  position = each(Position.all)
  board.record_answer(east, position)
  expect board.permit(command("west-tie", :closed)) == (position is :open)
}

test "all of a silent controller's switches are unknown until it reports again" {
  var board = isolated_town()
  expect board.permit(command("north-breaker", :closed))
  expect board.states()[..5] == [:unknown, :open, :open, :closed, :closed]
  board.record_timeout(north)
  expect board.states()[..5] == [:unknown, :unknown, :unknown, :unknown, :closed]
  expect not board.permit(command("east-tie", :closed))
  board.record_answer(north, :closed)
  expect board.states()[..5] == [:closed, :open, :open, :closed, :closed]
  expect board.permit(command("east-tie", :closed))
}

test "a controller that has exited gets no command" {
  var board = isolated_town()
  board.record_exit(east)
  expect not board.permit(command("east-tie", :closed))
  expect board.permit(command("west-tie", :closed))
  board.record_exit(west)
  expect board.states()[7..] == [:unknown, :unknown, :unknown]
}

test "a switch that carries power isn't opened" {
  var board = isolated_town()
  expect not board.permit(command("e1-e2", :open))
}

test "power isn't sent through a switch that may yet open" {
  grid = sketched("north", "a f b", "north-a:North a-f:North a-b:East")
  var board = faulted(grid, "f")
  breaker = command_in(grid, "north-a", :closed)
  expect board.permit(command_in(grid, "a-f", :open))
  expect board.permit(command_in(grid, "a-b", :open))
  board.record_answer(north, :open)
  board.record_timeout(east)
  expect not board.permit(breaker)
  board.record_answer(east, :open)
  expect board.permit(breaker)
}

test "no tie closes onto a crew, or onto what isn't known to be parted from one" {
  var board = faulted(town(), "n1", crews: "n4")
  carry_out(edit board, "n1-n2", :open)
  expect not board.permit(command("east-tie", :closed))
  expect board.permit(command("n3-n4", :open))
  expect not board.permit(command("east-tie", :closed))
  position = each(Position.all)
  board.record_answer(north, position)
  expect not board.permit(command("west-tie", :closed))
  expect board.permit(command("east-tie", :closed)) == (position is :open)
}

test "no power is drawn from a feeder that an unknown switch may join to a crew" {
  grid = sketched("east", "f=0 e=0 a=0 c=0 d=0", "east-e:E e/a:E e/c:Q f-d:Q")
  var board = faulted(grid, "f", crews: "c")
  close = command_in(grid, "e/a", :closed)
  expect board.permit(command_in(grid, "f-d", :open))
  board.record_timeout(1)
  expect not board.permit(close)
  board.record_answer(1, :open)
  expect board.permit(close)
}
