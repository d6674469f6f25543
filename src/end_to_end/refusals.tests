// Files and command lines that are refused.
import server/scenarios { run_command }
import ../main { expect_report, refusal, with_drill }
import ../samples

test "a network that can't be loaded is refused" with scenarios {
  with_drill(() => {
    expect run_command("run lost.json --fault n2") == refusal(`"lost.json": no such file or folder`)
    expect run_command("run empty.json --fault n2") == refusal(`empty.json: "sources": is needed`)
    expect run_command("run joined.json --fault n2")
      == refusal("joined.json: closed switches already join the sources north and east")
  })
}

test "a closed tie between two feeders is refused, though the trip would part them" with scenarios {
  file = samples.town_json.replace(`"West", "position": "open"`, `"West", "position": "closed"`)
  expect_report(
    file,
    "plan net.json --fault n2",
    refusal("net.json: closed switches already join the sources north and west"),
  )
}

test "a wiring mistake is named" with scenarios {
  (before, after, message) = each(
    (`"n2-n3"`, `"n1-n2"`, "the name n1-n2 is used twice"),
    (`"to": "n2"`, `"to": "n9"`, "switch n1-n2 leads to n9, which isn't a source or a segment"),
    (`"to": "n2"`, `"to": "n1"`, "switch n1-n2 has the same thing at both ends"),
  )
  with_drill(() => {
    scenarios.write_file("wrong.json", samples.town_json.replace(before, after))
    expect run_command("run wrong.json --fault n2") == refusal("wrong.json: {message}")
  })
}

test "a mistake in the loads or capacities is named" with scenarios {
  (before, after, message) = each(
    (`, "w2": 150`, "", "loads leaves out the segment w2"),
    (`"w2": 150`, `"w2": 150, "w3": 1`, `loads has "w3", which isn't a segment`),
    (`"w2": 150`, `"w2": 150, "west": 1`, `loads has "west", which isn't a segment`),
    (`"w2": 150`, `"w2": 150, "n1": 100`, `"loads.n1": appears twice`),
    (`"w2": 150`, `"w2": -1`, `"loads.w2": must be 0 to 1000000000`),
    (`"w2": 150`, `"w2": 1000000001`, `"loads.w2": must be 0 to 1000000000`),
    (`"w2": 150`, `"w2": 1.5`, `"loads.w2": must be a whole number`),
    (`"w2": 150`, `"w2": "150"`, `"loads.w2": must be a whole number`),
    (`"east": 900`, `"east": 900, "e2": 500`, `capacities has "e2", which isn't a source`),
    (`"east": 900`, `"east": 900, "east": 900`, `"capacities.east": appears twice`),
    (`"east": 900`, `"east": 1000000001`, `"capacities.east": must be 0 to 1000000000`),
    (`"east": 900`, `"east": null`, `"capacities.east": is null`),
    (`{"east": 900}`, "null", `"capacities": is null`),
    (samples.town_loads, `"loads": null`, `"loads": is null`),
    (samples.town_loads + ",", "", "capacities can't be given without loads"),
  )
  with_drill(() => {
    file = samples.loaded_town_json(`"east": 900`).replace(before, after)
    scenarios.write_file("wrong.json", file)
    expect run_command("run wrong.json --fault n2") == refusal("wrong.json: {message}")
  })
}

test "a fault has to be on a segment" with scenarios {
  with_drill(() => {
    expect run_command("run town.json --fault north")
      == refusal("--fault: there's no segment named north")
  })
}

test "a second fault is refused, and not dropped" with scenarios {
  with_drill(() => {
    faults = each("--fault n1 --fault n2", "--fault=n2 --strict --fault=n1")
    expect run_command("{each("run", "plan")} town.json {faults}")
      == refusal("--fault was given twice (see --help)")
  })
}

test "an option that gives trouble can be repeated, and a duration can't" with scenarios {
  with_drill(() => {
    expect run_command("run town.json --fault n1 --grace 1s --grace 2s")
      == refusal("--grace was given twice (see --help)")
    ended = run_command("run town.json --fault n1 --stuck east-tie --stuck west-tie")
    expect ended.stdout.count("FAILED to close") == 2
  })
}

test "trouble has to name a switch, and only one kind for each" with scenarios {
  with_drill(() => {
    expect run_command("run town.json --fault n2 --late n2")
      == refusal("--late: there's no switch named n2")
    expect run_command("run town.json --fault n2 --late n1-n2 --crash n1-n2")
      == refusal("switch n1-n2 is given two kinds of trouble")
  })
}

test "a plan takes one fault, and no option but --crew and --strict" with scenarios {
  with_drill(() => {
    option = each("--fault n2", "--stuck n1-n2", "--late n1-n2", "--timeout 1s", "--grace 1s")
    ended = run_command("plan town.json --fault n1 {option}")
    expect ended.exit_code == 2 and ended.stdout == "" and ended.stderr.contains(option.cut(' ').0)
    expect run_command("plan town.json --fault north")
      == refusal("--fault: there's no segment named north")
  })
}
