import random
import ./commands { Command }
import ./field { Conduct, run_with_fakes }
import ./planner
import ./samples { carry_out, command, faulted, loaded_town, sketched }

// The closes in the plan for a fault on the town's n2. That leaves 700 kW to pick up, and east
// feeds 500 kW and west 300 kW.
fn closes_with(capacities: Str) -> Text {
  board = faulted(loaded_town(capacities), "n2")
  closes = planner.plan(board).filter(step => step.to is :closed)
  closes.map(close => board.grid.switches[close.switch].name).join(" ")
}

test closes_with {
  `"east": 1200`                       => "north-breaker east-tie"
  `"east": 1199, "west": 1000`         => "north-breaker west-tie"
  `"east": 1199`                       => "north-breaker west-tie"
  `"north": 99`                        => "east-tie"
  `"north": 100, "east": 0, "west": 0` => "north-breaker"
}

test "the interlock refuses a close that doesn't fit" {
  var board = faulted(loaded_town(`"east": 1199`), "n2")
  carry_out(edit board, "n2-n3", :open)
  expect not board.permit(command("east-tie", :closed))
  carry_out(edit board, "n3-n4", :open)
  expect board.permit(command("east-tie", :closed))
}

test "an unanswered close takes up capacity until it's known to have failed" {
  var board = faulted(sketched("east=10", "f=0 e=1 a=5 b=5", "east-e:E e/a:A e/b:B"), "f")
  second = Command { switch: 2, to: :closed }
  expect board.permit(Command { switch: 1, to: :closed })
  expect not board.permit(second)
  board.record_timeout(1)
  expect not board.permit(second)
  board.record_answer(1, :open)
  expect board.permit(second)
}

test "a silent controller's open switch counts toward the load" {
  grid = sketched("east=10", "f=0 e=1 a=1 b=5 c=5", "east-e:E e/a:A e/b:A e/c:C")
  var board = faulted(grid, "f")
  expect board.permit(Command { switch: 1, to: :closed })
  expect board.would_permit(Command { switch: 3, to: :closed })
  board.record_timeout(1)
  expect not board.would_permit(Command { switch: 3, to: :closed })
}

test "an overloaded source doesn't even take a segment with no load" {
  grid = sketched("east={each(4, 5)}", "f=0 e=5 a=0", "east-e:E e/a:E")
  expect planner.plan(faulted(grid, "f")).is_empty() == (grid.capacities[0] == 4)
}

test "a close whose controller is busy keeps its turn for its source's capacity" {
  grid = sketched("east=5 west", "f=0 a=5 b=5 c=5", "west/a:A east/b:A east/c:C")
  var board = faulted(grid, "f")
  expect board.permit(Command { switch: 0, to: :closed })
  expect planner.proposals(board).is_empty()
  board.record_answer(0, :closed)
  expect planner.plan(board) == [Command { switch: 1, to: :closed }]
}

test "whatever goes wrong, no close is sent that could overload its source" (seed: u32) {
  var rng = random.new(seed)
  for _ in 0..5 {
    is_strict = rng.below(4) == 0
    var board = samples.random_board(edit rng, is_strict)
    grid = board.grid
    conducts = field.random_conducts(edit rng, grid, Conduct.all)
    lags = field.random_lags(edit rng)

    // The worst case, as someone who is reading the timeline would work it out.
    var may_be_closed = board.tracked.map(state => state is :closed)
    for event in run_with_fakes(edit board, conducts, lags) {
      match event {
        :sent(Command { switch, to: :closed }) => {
          may_be_closed[switch] = true
          for source in samples.sources_reaching(grid, may_be_closed, grid.switches[switch].to) {
            if grid.capacities[source] is some(limit) {
              expect samples.load_reached(grid, may_be_closed, source) <= limit
            }
          }
        }
        :done(sent) => may_be_closed[sent.switch] = sent.to is :closed
        :failed(sent) => may_be_closed[sent.switch] = sent.to is :open
        else => {}
      }
    }
  }
}
