// Switches that are stuck, and controllers that are late, go silent or crash.
import server/scenarios { run_command }
import ../main { story, with_drill }
import ../samples

test "a stuck switch costs one more segment" with scenarios {
  with_drill(() => {
    ended = run_command("run town.json --fault n2 --stuck n2-n3")
    expect ended.exit_code == 1
    expect story(ended).has("North FAILED to open n2-n3")
    expect story(ended).last_items(3)
      == ["Left dark", "n2: faulted", "n3: not known to be isolated from the fault"]
  })
}

test "a breaker that's stuck stays where the trip left it" with scenarios {
  with_drill(() => {
    ended = run_command("run town.json --fault n2 --stuck north-breaker")
    expect ended.exit_code == 1
    expect story(ended).has("North FAILED to close north-breaker")
    expect story(ended).last_items(3)
      == ["Left dark", "n1: no source could safely be switched to it", "n2: faulted"]
  })
}

test "a late controller holds the tie back until it reports" with scenarios {
  with_drill(() => {
    ended = run_command("run town.json --fault n1 --late n1-n2")
    expect ended.exit_code == 0
    expect story(ended)[..5] == [
      "North is told to open n1-n2",
      "North TIMED OUT, so its switches are unknown",
      "North reports again, so its switches are known",
      "North acknowledges: open n1-n2",
      "East is told to close east-tie",
    ]

    expect run_command("run town.json --fault n1 --late n1-n2 --grace 0s").exit_code == 1
  })
}

test "no second tie closes after one that's never answered" with scenarios {
  with_drill(() => {
    trouble = each("--silent", "--crash")
    ended = run_command("run town.json --fault n1 {trouble} east-tie")
    expect ended.exit_code == 1 and ended.stderr == ""
    expect not ended.stdout.contains("west-tie")
    expect story(ended).last_items(6) == [
      "May be dark, since their power depends on an unknown switch",
      "n2",
      "n3",
      "n4",
      "e1",
      "e2",
    ]
  })
}

test "a second pair of sources in doubt gets its own warning" with scenarios {
  // P and Q each open a switch next to the fault, and each has a tie between two sources.
  wiring =
    samples.sketched_json("north east south west", "f a b", "f-a:P f-b:Q north/east:P south/west:Q")
  with_drill(() => {
    scenarios.write_file("pairs.json", wiring)
    expect story(run_command("run pairs.json --fault f --silent f-a --silent f-b"))[2..6] == [
      "P TIMED OUT, so its switches are unknown",
      "WARNING: unknown switches may join the sources north and east",
      "Q TIMED OUT, so its switches are unknown",
      "WARNING: unknown switches may join the sources south and west",
    ]
  })
}

test "whichever process is killed or held up, the ties close one at a time" with scenarios {
  with_drill(() => {
    ended = simulate(() => run_command("run town.json --fault n1 --stuck east-tie"))
    expect not ended.stderr.contains("panic")
    if ended.stdout.contains("West is told") {
      lines = story(ended)
      before = lines[..lines.find("West is told to close west-tie") else panic("it was told")]
      expect before.has("North acknowledges: open n1-n2")
      expect before.has("East FAILED to close east-tie")
        or not before.has("East is told to close east-tie")
    }
  })
}
