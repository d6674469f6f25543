// The controllers' processes, and what's said to them.
import exec { Script }
import server/scenarios { CommandResult, run_command }
import ../main { refusal, story, with_drill }
import ../samples

// Runs a controller that owns one closed switch, and tells it to open the switch that's named.
fn run_one_request(trouble: Str, switch: Str = "a") -> CommandResult {
  setup =
    `{"switches":[{"name":"a","position":"closed","trouble":` + trouble + `}],"lateness":3000}`
  run_command("controller North", input: "{setup}\n\{\"switch\":\"{switch}\",\"to\":\"open\"}\n")
}

test "a controller answers with where the switch stands, unless it has trouble" with scenarios {
  with_drill(() => {
    opened = CommandResult { stdout: `{"switch":"a","position":"open"}` + "\n" }
    expect run_one_request("null") == opened
    expect run_one_request(`"stuck"`)
      == CommandResult { stdout: `{"switch":"a","position":"closed"}` + "\n" }
    expect run_one_request(`"silent"`) == CommandResult {}
    expect run_one_request(`"crash"`) == CommandResult { exit_code: 1 }

    start = Clock.monotonic()
    expect run_one_request(`"late"`) == opened
    expect Clock.monotonic() - start >= 3s
  })
}

test "a controller refuses a switch that isn't its own" with scenarios {
  with_drill(() => {
    expect run_one_request("null", "b")
      == refusal("controller North: this controller doesn't own b")
  })
}

test "no drill starts without all its controllers" with scenarios {
  with_drill(() => {
    Exec.register("/proc/self/exe", Script { runnable: false }, ["West"])
    expect run_command("run town.json --fault n1")
      == refusal("can't start the controller West: the program can't be run")
  })
}

test "no drill starts with a controller that won't take its setup" with scenarios {
  with_drill(() => {
    // The name is more than a pipe can hold.
    scenarios.write_file("long.json", samples.town_json.replace("west-tie", "w".repeat(200_000)))
    Exec.register("/proc/self/exe", Script { steps: [:sleep(1h)] }, ["West"])
    expect run_command("run long.json --fault n1")
      == refusal("can't start the controller West: it doesn't read its input")
  })
}

test "a controller that has exited is sent nothing, and another stands in" with scenarios {
  with_drill(() => {
    Exec.register("/proc/self/exe", Script { code: 1 }, ["East"])
    ended = run_command("run town.json --fault n1")
    expect ended.exit_code == 0
    expect story(ended).has("East EXITED, so its switches stay as they are")
    expect story(ended).has("West acknowledges: close west-tie")
    expect not Exec.stdin_of(1).contains(`"to"`)
  })
}

test "an exit that comes with the last answer is heard before the drill ends" with scenarios {
  with_drill(() => {
    answer = `{"switch":"east-tie","position":"closed"}`
    script = Script { steps: [:read_until(`"to"`), :stdout("{answer}\n")] }
    Exec.register("/proc/self/exe", script, ["East"])
    ended = run_command("run town.json --fault n1")
    expect ended.exit_code == 0
    expect story(ended)[3..5]
      == ["East acknowledges: close east-tie", "East EXITED, so its switches stay as they are"]
  })
}

test "an answer that fits no command counts for nothing" with scenarios {
  with_drill(() => {
    answer = each("done", `{"switch":"n2-n3","position":"open"}`)
    script = Script { steps: [:read_until(`"to"`), :stdout("{answer}\n"), :read_to_end] }
    Exec.register("/proc/self/exe", script, ["North"])
    ended = run_command("run town.json --fault n1")
    expect ended.exit_code == 1
    expect ended.stderr == "drill: stopping North, whose answer fits no command\n"
    expect story(ended)[..3] == [
      "North is told to open n1-n2",
      "North EXITED without answering, so its switches are unknown",
      "Left dark",
    ]
  })
}

test "an answer may come in pieces" with scenarios {
  with_drill(() => {
    steps: List<exec.ScriptStep> = [
      :read_until(`"to"`),
      :stdout(`{"switch":"n1-n2",`),
      :sleep(1s),
      :stdout(`"position":"open"}` + "\n"),
      :read_to_end,
    ]

    Exec.register("/proc/self/exe", Script { steps }, ["North"])
    expect run_command("run town.json --fault n1").exit_code == 0
  })
}
