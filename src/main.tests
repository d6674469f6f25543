// These tests run the real main on a simulated machine.
import server/scenarios { CommandResult, run_command }
import ./samples

fn with_drill(scene: fn()) {
  files: [(Str, [u8])] = [("town.json", samples.town_json), ("empty.json", `{}`)]
  scenarios.run(main, autostart: false, files: files, scene)
}

fn refusal(message: Str) -> CommandResult {
  CommandResult { exit_code: 2, stderr: "drill: {message}\n" }
}

test "a network that can't be loaded is refused" with scenarios {
  with_drill(() => {
    expect run_command("lost.json") == refusal(`"lost.json": no such file or folder`)
    expect run_command("empty.json") == refusal(`empty.json: "sources": is needed`)
  })
}
