import ./planner
import ./samples { command, east, faulted, sketched, town }

test "the opening has the trip and the plan" {
  board = faulted(town(), "n1")
  expect opening(board, planner.plan(board)) == """
    Fault on n1. Protection tripped north-breaker.

    Plan
      North: open n1-n2
      East: close east-tie

    Timeline
    """
}

test "a fault on a dead segment with nothing around it needs no switching" {
  board = faulted(sketched("north", "n1", ""), "n1")
  expect opening(board, planner.plan(board))
    == "Fault on n1. It's already dead.\n\nPlan\n  nothing\n\nTimeline"
}

fn words_for(event: Event) -> Text {
  timeline_entry(town(), 2500ms, event).strip_prefix("   2.500s  ") else panic("the time is wrong")
}

test words_for {
  :sent(command("n1-n2", :open))        => "North is told to open n1-n2"
  :done(command("east-tie", :closed))   => "East acknowledges: close east-tie"
  :failed(command("west-tie", :closed)) => "West FAILED to close west-tie"
  :timed_out(east)                      => "East TIMED OUT, so its switches are unknown"
  :reported_again(east)                 => "East reports again, so its switches are known"
  :exited(east)                         => "East EXITED, so its switches stay as they are"
  :lost(east)                           => "East EXITED without answering, so its switches are unknown"
  :held_back(command("n1-n2", :open))   => "HELD BACK, since it can't be shown to be safe: open n1-n2"
  :sources_in_doubt([0, 2])             => "WARNING: unknown switches may join the sources north and west"
  :sources_in_doubt([0, 1, 2])          => "WARNING: unknown switches may join the sources north and east and west"
}

test "the closing lists every segment that isn't known to be fed" {
  var supplies = List.filled(11, Supply.fed)
  supplies[3] = :dark(:no_safe_route)
  supplies[4] = :dark(:faulted)
  supplies[5] = :dark(:not_isolated)
  supplies[6] = :dark(:no_capacity)
  supplies[7] = :dark(:crew_at_work)
  supplies[8] = :dark(:joined_to_crew)
  supplies[10] = :unconfirmed
  expect closing(town(), supplies) == """

    Left dark
      n1: no source could safely be switched to it
      n2: faulted
      n3: not known to be isolated from the fault
      n4: not enough spare capacity
      e1: crew at work
      e2: not known to be isolated from a crew

    May be dark, since their power depends on an unknown switch
      w2
    """
}

test "each segment that isn't known to be fed is named once, under its own heading" (
  supplies: [Supply; 11],
) {
  (dark, in_doubt) = closing(town(), supplies).cut_text("\nMay be dark")
  for node, name in town().nodes {
    expect dark.count("\n  {name}: ") == if supplies[node] is :dark(_) { 1 } else { 0 }
    expect (in_doubt else "").lines().count(line => line == "  {name}")
      == if supplies[node] is :unconfirmed { 1 } else { 0 }
  }
}
