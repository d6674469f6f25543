// Drills with no trouble, and the `plan` command.
import exec { Script }
import server/scenarios { CommandResult, run_command }
import ../main { expect_report, story, with_drill }
import ../samples

test "a drill restores every healthy segment" with scenarios {
  with_drill(() => {
    ended = run_command("run town.json --fault n1")
    expect ended.exit_code == 0 and ended.stderr == ""
    expect ended.stdout.starts_with("Fault on n1. Protection tripped north-breaker.\n\nPlan\n")
    expect story(ended) == [
      "North is told to open n1-n2",
      "North acknowledges: open n1-n2",
      "East is told to close east-tie",
      "East acknowledges: close east-tie",
      "Left dark",
      "n1: faulted",
    ]
  })
}

test "a plan is shown without starting a controller" with scenarios {
  with_drill(() => {
    Exec.register("/proc/self/exe", Script { runnable: false })
    stdout = """
      Fault on n2. Protection tripped north-breaker.

      Plan
        North: open n1-n2
        North: open n2-n3
        North: close north-breaker
        East: close east-tie

      Left dark
        n2: faulted

      """
    expect run_command("plan town.json --fault n2") == CommandResult { stdout }
  })
}

test "a plan is what an untroubled drill prints, without the timeline" with scenarios {
  with_drill(() => {
    arguments = "town.json --fault {each("n1", "n3", "e1", "w2")}{each("", " --strict")}"
    ran = run_command("run {arguments}")
    sections = ran.stdout.split_text("\n\n").filter(section => not section.starts_with("Timeline"))
    expect run_command("plan {arguments}")
      == CommandResult { exit_code: ran.exit_code, stdout: sections.join("\n\n") }
  })
}

test "a ring's breakers are closed before any tie, and a dead yard is picked up" with scenarios {
  file = samples.sketched_json(
    "north east",
    "r1 r2 r3 yard e1",
    """
      east-tie=e1/r3:East r1-yard=r1/yard:North east-breaker=east-e1:East breaker-1=north-r1:North
      r1-r2:North r2-r3:North breaker-2=r3-north:North
      """,
  )
  stdout = """
    Fault on r2. Protection tripped breaker-1, breaker-2.

    Plan
      North: open r1-r2
      North: open r2-r3
      North: close breaker-1
      North: close breaker-2
      North: close r1-yard

    Left dark
      r2: faulted

    """
  expect_report(file, "plan net.json --fault r2", CommandResult { stdout })
}
