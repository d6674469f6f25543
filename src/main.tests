// Helpers for the tests in end_to_end/, which run the real main on a simulated machine.
import server/scenarios { CommandResult, run_command }
import ./samples

// Plays the scene on a machine that has the drill, the town and two files that are refused.
pub fn with_drill(scene: fn()) {
  joined = samples.town_json.replace(`"open"`, `"closed"`)
  files: [(Str, [u8])] = [
    ("town.json", samples.town_json),
    ("empty.json", `{}`),
    ("joined.json", joined),
  ]
  scenarios.run(main, autostart: false, files: files, other_programs: _ => main(), scene)
}

// Runs the command with `file` saved as net.json.
pub fn expect_report(file: [u8], command: Str, expected: CommandResult) {
  with_drill(() => {
    scenarios.write_file("net.json", file)
    expect run_command(command) == expected
  })
}

pub fn refusal(message: Str) -> CommandResult {
  CommandResult { exit_code: 2, stderr: "drill: {message}\n" }
}

// The lines that come after the plan, without their times.
pub fn story(ended: CommandResult) -> List<Text> {
  lines = ended.stdout.lines()
  timeline = lines.find("Timeline") else panic("there's no timeline in {ended}")
  lines[timeline + 1..]
    .filter(line => not line.is_empty())
    .map(line => copy (line.cut_text("s  ").1 else line).trim())
}

// What's printed from the heading "Left dark" on.
pub fn ending(ended: CommandResult) -> Text {
  "Left dark{ended.stdout.cut_text("Left dark").1 else panic("there's no list in {ended}")}"
}
