// These tests run the real main on a simulated machine.
import server/scenarios { CommandResult, run_command }
import ./samples

fn with_drill(scene: fn()) {
  files: [(Str, [u8])] = [("town.json", samples.town_json), ("empty.json", `{}`)]
  scenarios.run(main, autostart: false, files: files, scene)
}

fn refusal(message: Str) -> CommandResult {
  CommandResult { exit_code: 2, stderr: "drill: {message}\n" }
}

test "a network that can't be loaded is refused" with scenarios {
  with_drill(() => {
    expect run_command("run lost.json") == refusal(`"lost.json": no such file or folder`)
    expect run_command("run empty.json") == refusal(`empty.json: "sources": is needed`)
  })
}

// Runs a controller that owns one closed switch, and tells it to open the switch that's named.
fn run_one_request(trouble: Str, switch: Str = "a") -> CommandResult {
  setup =
    `{"switches":[{"name":"a","position":"closed","trouble":` + trouble + `}],"lateness":3000}`
  run_command("controller North", input: "{setup}\n\{\"switch\":\"{switch}\",\"to\":\"open\"}\n")
}

test "a controller answers with where the switch stands, unless it has trouble" with scenarios {
  with_drill(() => {
    opened = CommandResult { stdout: `{"switch":"a","position":"open"}` + "\n" }
    expect run_one_request("null") == opened
    expect run_one_request(`"stuck"`)
      == CommandResult { stdout: `{"switch":"a","position":"closed"}` + "\n" }
    expect run_one_request(`"silent"`) == CommandResult {}
    expect run_one_request(`"crash"`) == CommandResult { exit_code: 1 }

    start = Clock.monotonic()
    expect run_one_request(`"late"`) == opened
    expect Clock.monotonic() - start >= 3s
  })
}

test "a controller refuses a switch that isn't its own" with scenarios {
  with_drill(() => {
    expect run_one_request("null", "b")
      == refusal("controller North: this controller doesn't own b")
  })
}
