// What `--strict` holds back. Its splits and its crews are tested with the others.
import server/scenarios { CommandResult, run_command }
import ../main { expect_report, story, with_drill }
import ../samples

test "a strict drill closes one switch at a time, where two timeouts could meet" with scenarios {
  with_drill(() => {
    ended = run_command("run town.json --fault n2 --strict")
    expect ended.exit_code == 0
    expect story(ended)[4..8] == [
      "North is told to close north-breaker",
      "North acknowledges: close north-breaker",
      "East is told to close east-tie",
      "East acknowledges: close east-tie",
    ]
  })
}

test "only a strict drill leaves alone a controller whose tie leads to a live feeder"
    with scenarios {
  with_drill(() => {
    expect run_command("run town.json --fault e1").exit_code == 0
    ended = run_command("run town.json --fault e1 --strict")
    expect ended.exit_code == 1
    expect story(ended) == [
      "HELD BACK, since it can't be shown to be safe: open e1-e2",
      "Left dark",
      "e1: faulted",
      "e2: not known to be isolated from the fault",
    ]
  })
}

test "a strict drill leaves an area dark if one controller owns both its ties" with scenarios {
  file = samples.town_json
    .replace(`"East", "position": "open"`, `"Ties", "position": "open"`)
    .replace(`"West", "position": "open"`, `"Ties", "position": "open"`)
  stdout = """
    Fault on n2. Protection tripped north-breaker.

    Plan
      North: open n1-n2
      North: open n2-n3
      North: close north-breaker

    Left dark
      n2: faulted
      n3: no source could safely be switched to it
      n4: no source could safely be switched to it

    """
  expect_report(file, "plan net.json --fault n2 --strict", CommandResult { exit_code: 1, stdout })
}
