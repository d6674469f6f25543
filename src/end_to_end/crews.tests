// Crews: isolating their segments, and listing those that aren't isolated.
import exec { Script }
import server/scenarios { CommandResult, run_command }
import ../main { ending, expect_report, refusal, with_drill }
import ../samples

// The town, with these switches open in its file.
fn town_with_open(switches: [Str]) -> Text {
  lines = samples.town_json.utf8_lossy().lines().map(line => {
    is_named = switches.any(name => line.contains("\"{name}\""))
    if is_named { line.replace(`"closed"`, `"open"`) } else { copy line }
  })

  lines.join("\n")
}

// Gives the switches that lead to `ends` to Yard, which a strict drill can't command, as it also
// gets a tie between two live feeders.
fn with_yard(file: [u8], ends: [Str]) -> List<u8> {
  var changed = copy file
  for end in ends {
    start = "\"to\": \"{end}\", \"controller\": "
    changed = changed.replace(start + `"North"`, start + `"Yard"`)
  }

  tie = `{"name": "e1-w1", "from": "e1", "to": "w1", "controller": "Yard", "position": "open"}`
  changed.replace(`"open"}` + "\n", `"open"}, ` + tie)
}

test "the help describes --crew" with scenarios {
  with_drill(() => {
    expect run_command("{each("run", "plan")} --help").stdout.contains("--crew SEGMENT")
  })
}

test "a crew that can't be honored is refused before any controller starts" with scenarios {
  (name, problem) = each(
    ("n9", "there's no segment named n9"),
    ("north", "there's no segment named north"),
    ("n3-n4", "there's no segment named n3-n4"),
    ("n3,n4", "there's no segment named n3,n4"),
    ("e1", "e1 still has power, and the drill never cuts anyone off"),
    ("e2", "e2 still has power, and the drill never cuts anyone off"),
  )
  with_drill(() => {
    Exec.register("/proc/self/exe", Script { runnable: false })
    crews = each("--crew {name}", "--crew n1 --crew {name} --crew n3")
    expect run_command("{each("run", "plan")} town.json --fault n2 {crews}")
      == refusal("--crew: {problem}")
  })
}

test "a crew next to the fault is isolated from it, and from what's beyond" with scenarios {
  file = samples.town_json
  stdout = """
    Fault on n2. Protection tripped north-breaker.

    Plan
      North: open n1-n2
      North: open n2-n3
      North: open n3-n4
      North: close north-breaker
      West: close west-tie

    Left dark
      n2: faulted
      n3: crew at work

    """
  expect_report(file, "plan net.json --fault n2 --crew n3", CommandResult { stdout })
}

test "a crew on another feeder's dead segment rules out its tie" with scenarios {
  file = town_with_open(["e1-e2"])
  stdout = """
    Fault on n2. Protection tripped north-breaker.

    Plan
      North: open n1-n2
      North: open n2-n3
      North: close north-breaker
      West: close west-tie

    Left dark
      n2: faulted
      e2: crew at work

    """
  expect_report(file, "plan net.json --fault n2 --crew e2", CommandResult { stdout })
}

test "a crew at the head of the feeder keeps the breaker open" with scenarios {
  file = samples.town_json
  stdout = """
    Fault on n3. Protection tripped north-breaker.

    Plan
      North: open n1-n2
      North: open n2-n3
      North: open n3-n4
      West: close west-tie

    Left dark
      n1: crew at work
      n2: no source could safely be switched to it
      n3: faulted

    """
  expect_report(file, "plan net.json --fault n3 --crew n1", CommandResult { exit_code: 1, stdout })
}

test "crews may come in any order, twice, side by side or on the fault" with scenarios {
  file = samples.town_json
  stdout = """
    Fault on n1. Protection tripped north-breaker.

    Plan
      North: open n1-n2
      North: open n2-n3
      North: open n3-n4
      West: close west-tie

    Left dark
      n1: faulted
      n2: crew at work
      n3: crew at work

    """
  expect_report(
    file,
    "plan net.json --fault n1 --crew n3 --crew n1 --crew n2 --crew n3",
    CommandResult { stdout },
  )
}

test "a crew that's isolated already needs no switching" with scenarios {
  file = town_with_open(["n3-n4", "w1-w2"])
  stdout = """
    Fault on n4. It's already dead.

    Plan
      nothing

    Timeline

    Left dark
      n4: faulted
      w2: crew at work

    """
  expect_report(file, "run net.json --fault n4 --crew w2", CommandResult { stdout })
}

test "a crew's segment takes no capacity, and counts as without power" with scenarios {
  file = samples.split_json
  stdout = """
    Fault on n2. Protection tripped north-breaker.

    Plan
      North: open n1-n2
      North: open n2-n3
      North: open n4-n5
      North: close north-breaker
      East: close east-tie

    Left dark
      n2: faulted
      n5: crew at work

    Load
      north: 100 of 1500 kW
      east: 1200 of 1200 kW
      west: 300 of 900 kW

    Without power: 400 kW

    """
  expect_report(file, "plan net.json --fault n2 --crew n5", CommandResult { stdout })
}

test "a crew may stand between an area and the source that has room for it" with scenarios {
  file = samples.split_json.replace(`"west": 900`, `"west": 350`)
  stdout = """
    Fault on n1. Protection tripped north-breaker.

    Plan
      North: open n1-n2
      North: open n2-n3
      North: open n3-n4

    Left dark
      n1: faulted
      n2: no source could safely be switched to it
      n3: crew at work
      n4: not enough spare capacity
      n5: not enough spare capacity

    Load
      north: 0 of 1500 kW
      east: 500 of 1200 kW
      west: 300 of 350 kW

    Without power: 1200 kW

    """
  expect_report(file, "plan net.json --fault n1 --crew n3", CommandResult { exit_code: 1, stdout })
}

test "a crew's open meets trouble like the fault's" with scenarios {
  heading = "\nCrews not known to be isolated\n"
  closed = "{heading}  n4: n3-n4 is closed\n"
  unknown = "{heading}  n4: n3-n4 is unknown\n"
  (trouble, exit_code, n3, section) = each(
    ("--late", 0, "", ""),
    ("--stuck", 1, "  n3: not known to be isolated from a crew\n", closed[..]),
    ("--silent", 1, "  n3: not known to be isolated from the fault\n", unknown[..]),
    ("--crash", 1, "  n3: not known to be isolated from the fault\n", unknown[..]),
  )
  with_drill(() => {
    ended = run_command("run town.json --fault n2 --crew n4 {trouble} n3-n4")
    expect ended.exit_code == exit_code
    expect ending(ended).ends_with("  n2: faulted\n{n3}  n4: crew at work\n{section}")
    expect ended.stdout.contains("told to close east-tie") == (trouble == "--late")
    expect not ended.stdout.contains("west-tie")
  })
}

test "a crew that a stuck switch joins to the fault is listed, and spoils the drill"
    with scenarios {
  with_drill(() => {
    ended = run_command("run town.json --fault n2 --crew n3 --stuck n2-n3")
    expect ended.exit_code == 1
    expect ending(ended) == """
      Left dark
        n2: faulted
        n3: crew at work

      Crews not known to be isolated
        n3: n2-n3 is closed

      """
  })
}

test "a crew's open switches are unknown until their controller reports again" with scenarios {
  with_drill(() => {
    silent = run_command("run town.json --fault n2 --crew n3 --silent north-breaker")
    expect silent.exit_code == 1
    expect ending(silent).ends_with("""
      May be dark, since their power depends on an unknown switch
        n1

      Crews not known to be isolated
        n3: n2-n3 is unknown
        n3: n3-n4 is unknown

      """)

    late = run_command("run town.json --fault n2 --crew n3 --late north-breaker")
    expect late.exit_code == 0 and ending(late) == "Left dark\n  n2: faulted\n  n3: crew at work\n"
  })
}

test "a plan says when --strict leaves out a crew's open" with scenarios {
  file = with_yard(samples.town_json, ["n3"])
  stdout = """
    Fault on n2. Protection tripped north-breaker.

    Plan
      North: open n1-n2
      North: open n3-n4
      North: close north-breaker
      West: close west-tie

    Left dark
      n2: faulted
      n3: crew at work

    Crews not known to be isolated
      n3: n2-n3 is closed

    """
  expect_report(file, "plan net.json --fault n2 --crew n3 --strict", CommandResult {
    exit_code: 1,
    stdout,
  })
}

test "a crew is listed just when a switch at its own segment is left closed" with scenarios {
  (options, exit_code, expected) = each(
    ("--crew n3", 0, "n3: crew at work\n"),
    ("--crew n4 --strict", 1, "n3: not known to be isolated from the fault\n  n4: crew at work\n"),
    (
      "--crew n2 --strict",
      1,
      "n3: not known to be isolated from the fault\n\nCrews not known to be isolated\n  n2: n2-n3 is closed\n",
    ),
  )
  with_drill(() => {
    scenarios.write_file("net.json", with_yard(samples.town_json, ["n3"]))
    ended = run_command("plan net.json --fault n2 {options}")
    expect ended.exit_code == exit_code
    expect ending(ended) == "Left dark\n  n2: faulted\n  {expected}"
  })
}

test "crews are listed once each in the file's order, and a switch between two for both"
    with scenarios {
  file = with_yard(samples.town_json, ["n3", "n4"])
  stdout = """
    Fault on n1. Protection tripped north-breaker.

    Plan
      North: open n1-n2

    Left dark
      n1: faulted
      n2: not known to be isolated from a crew
      n3: crew at work
      n4: crew at work

    Crews not known to be isolated
      n3: n2-n3 is closed
      n3: n3-n4 is closed
      n4: n3-n4 is closed

    """
  expect_report(
    file,
    "plan net.json --fault n1 --crew n4 --crew n3 --crew n4 --strict",
    CommandResult { exit_code: 1, stdout },
  )
}

test "crews that aren't isolated come before the loads" with scenarios {
  with_drill(() => {
    scenarios.write_file("net.json", with_yard(samples.split_json, ["n3"]))
    ended = run_command("plan net.json --fault n2 --crew n3 --strict")
    expect ended.exit_code == 1
    expect ending(ended) == """
      Left dark
        n2: faulted
        n3: crew at work

      Crews not known to be isolated
        n3: n2-n3 is closed

      Load
        north: 100 of 1500 kW
        east: 500 of 1200 kW
        west: 900 of 900 kW

      Without power: 500 kW

      """
  })
}
