import random
import ./board { Board }
import ./field { Conduct, run_with_fakes }
import ./outcome { supplies }
import ./planner
import ./samples { faulted, sketched }

test "only a segment that a source could reach lacks capacity" {
  // Nothing leads to the spur, and the switch to b will never close.
  grid = sketched("east=1", "f=0 a=2 b=1 c=1 spur=1", "east/a:E a/b:B a/c:E f-spur:E")
  var board = faulted(grid, "f")
  board.record_exit(1)
  _ = planner.apply_plan(edit board)
  expect supplies(board)[2..]
    == [:dark(:no_capacity), :dark(:no_safe_route), :dark(:no_capacity), :dark(:no_safe_route)]
}

test "a segment that could only be reached through a crew's doesn't lack capacity" {
  grid = sketched("east=0", "f=0 a=1 crew=1 b=1", "east/a:E a-crew:E crew-b:E")
  var board = faulted(grid, "f", crews: "crew")
  _ = planner.apply_plan(edit board)
  expect supplies(board)[2] == :dark(:no_capacity) and supplies(board)[4] == :dark(:no_safe_route)
}

test "a segment that a strict drill would have to leave dark doesn't lack capacity" {
  // Once a is live, Q can't be commanded.
  grid = sketched("east=0 west=0", "f=0 a=1 b=1", "east/a:E west/a:Q a/b:Q")
  is_strict = each(false, true)
  expect supplies(faulted(grid, "f", is_strict))[4]
    == :dark(if is_strict { :no_safe_route } else { :no_capacity })
}

test "whatever goes wrong, the closes are those that the planner would make with no capacities" (
  seed: u32,
) {
  has_crews = each(false, true)
  var rng = random.new(seed)
  for _ in 0..10 {
    is_strict = rng.below(2) == 0

    // The twin has no capacities, and is told of all that happens in the drill.
    var twin_rng = copy rng
    var board = samples.random_board(edit rng, is_strict, has_crews)
    var twin = samples.random_board(edit twin_rng, is_strict, has_capacities: false)
    twin = Board(twin.grid, twin.fault, is_strict, board.crews)

    conducts = field.random_conducts(edit rng, board.grid, Conduct.all)
    for event in run_with_fakes(edit board, conducts) {
      match event {
        :sent(sent) => expect twin.permit(sent)
        :done(sent) => twin.record_answer(twin.owner(sent.switch), sent.to)
        :failed(sent) => twin.record_answer(
          twin.owner(sent.switch),
          if sent.to is :open { :closed } else { :open },
        )
        :timed_out(controller) => twin.record_timeout(controller)
        :exited(controller) | :lost(controller) => twin.record_exit(controller)
        :reported_again(_) | :sources_in_doubt(_) | :held_back(_) => {}
      }
    }

    expect unlimited_closes(board, Snapshot(board))
      == planner.apply_plan(edit twin).map(step => step.switch)
    unlimited = supplies(twin)
    for node, supply in supplies(board) {
      if supply is :dark(cause) {
        expect (cause is :no_capacity) == (unlimited[node] is not :dark(_))
      }
    }
  }
}
