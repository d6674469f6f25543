// Helpers for the tests in end_to_end/, which run the real main on a simulated machine.
import exec { Script }
import server/scenarios { CommandResult, run_command }
import ./samples

pub fn with_drill(scene: fn()) {
  joined = samples.town_json.replace(`"open"`, `"closed"`)
  files: [(Str, [u8])] = [
    ("town.json", samples.town_json),
    ("empty.json", `{}`),
    ("joined.json", joined),
  ]
  scenarios.run(main, autostart: false, files: files, other_programs: _ => main(), scene)
}

pub fn expect_report(file: [u8], command: Str, expected: CommandResult) {
  with_drill(() => {
    scenarios.write_file("net.json", file)
    expect run_command(command) == expected
  })
}

pub fn refusal(message: Str) -> CommandResult {
  CommandResult { exit_code: 2, stderr: "drill: {message}\n" }
}

// The lines that come after the plan, without their times.
pub fn story(ended: CommandResult) -> List<Text> {
  lines = ended.stdout.lines()
  timeline = lines.find("Timeline") else panic("there's no timeline in {ended}")
  lines[timeline + 1..]
    .filter(line => not line.is_empty())
    .map(line => copy (line.cut_text("s  ").1 else line).trim())
}

// What's printed from the heading "Left dark" on.
pub fn ending(ended: CommandResult) -> Text {
  "Left dark{ended.stdout.cut_text("Left dark").1 else panic("there's no list in {ended}")}"
}

test "a file with loads ends with each source's load, and what's without power" with scenarios {
  with_drill(() => {
    scenarios.write_file("loaded.json", samples.loaded_town_json(`"east": 1200, "west": 299`))
    ended = run_command("{each("run", "plan")} loaded.json --fault n2")
    expect ended.exit_code == 0
    expect ending(ended) == """
      Left dark
        n2: faulted

      Load
        north: 100 kW
        east: 1200 of 1200 kW
        west: 300 of 299 kW, OVERLOADED

      Without power: 200 kW

      """
  })
}

test "a segment that may be dark counts for its source, and as without power" with scenarios {
  with_drill(() => {
    scenarios.write_file("loaded.json", samples.loaded_town_json(`"east": 1200`))
    ended = run_command("run loaded.json --fault n2 {each("--silent", "--crash")} east-tie")
    expect ended.exit_code == 1
    expect ending(ended).ends_with("""
        e2

      Load
        north: 100 kW
        east: up to 1200 of 1200 kW
        west: 300 kW

      Without power: up to 1400 kW

      """)
  })
}

test "an area goes to the first source that has room for it" with scenarios {
  file = samples.loaded_town_json(`"east": 1199, "west": 1000`)
  stdout = """
    Fault on n2. Protection tripped north-breaker.

    Plan
      North: open n1-n2
      North: open n2-n3
      North: close north-breaker
      West: close west-tie

    Left dark
      n2: faulted

    Load
      north: 100 kW
      east: 500 of 1199 kW
      west: 1000 of 1000 kW

    Without power: 200 kW

    """
  expect_report(file, "plan net.json --fault n2", CommandResult { stdout })
}

test "an area that's too much for either neighbour is shared between them" with scenarios {
  file = samples.split_json
  stdout = """
    Fault on n2. Protection tripped north-breaker.

    Plan
      North: open n1-n2
      North: open n2-n3
      North: close north-breaker
      North: open n3-n4
      East: close east-tie
      West: close west-tie

    Left dark
      n2: faulted

    Load
      north: 100 of 1500 kW
      east: 800 of 1200 kW
      west: 900 of 900 kW

    Without power: 200 kW

    """
  expect_report(file, "plan net.json --fault n2", CommandResult { stdout })
}

test "a source takes the part that it has room for" with scenarios {
  file = samples.sketched_json(
    "north=1200 east=1000",
    "n1=50 n2=100 big=500 mid=200 small=150 tiny=40 spur=10 e1=600",
    """
      north-breaker=north-n1:North n1-n2:North n1-spur:North n2-small:North n2-mid:North
      n2-big:North mid-tiny:North east-breaker=east-e1:East east-tie=e1/n2:East
      """,
  )
  stdout = """
    Fault on n1. Protection tripped north-breaker.

    Plan
      North: open n1-n2
      North: open n1-spur
      North: open n2-small
      North: open n2-big
      East: close east-tie

    Left dark
      n1: faulted
      big: not enough spare capacity
      small: not enough spare capacity
      spur: no source could safely be switched to it

    Load
      north: 0 of 1200 kW
      east: 940 of 1000 kW

    Without power: 710 kW

    """
  expect_report(file, "plan net.json --fault n1", CommandResult { exit_code: 1, stdout })
}

test "a source that's full or overloaded takes no more" with scenarios {
  file = samples.sketched_json(
    "north=800 east=700 west=650",
    "n1=100 a=200 b=250 c=0 e1=300 w1=700",
    """
      north-breaker=north-n1:North n1-a:North n1-b:North n1-c:North west-breaker=west-w1:West
      c-tie=w1/c:West east-breaker=east-e1:East a-tie=e1/a:East b-tie=e1/b:East
      """,
  )
  stdout = """
    Fault on n1. Protection tripped north-breaker.

    Plan
      North: open n1-a
      North: open n1-b
      North: open n1-c
      East: close a-tie

    Left dark
      n1: faulted
      b: not enough spare capacity
      c: not enough spare capacity

    Load
      north: 0 of 800 kW
      east: 500 of 700 kW
      west: 700 of 650 kW, OVERLOADED

    Without power: 350 kW

    """
  expect_report(file, "plan net.json --fault n1", CommandResult { exit_code: 1, stdout })
}

test "a drill with nothing to switch still reports the loads" with scenarios {
  file = samples.sketched_json(
    "north east=80",
    "n1=120 e1=80",
    "north-breaker=north-n1:North east-breaker=east-e1:East",
  )
  stdout = """
    Fault on n1. Protection tripped north-breaker.

    Plan
      nothing

    Timeline

    Left dark
      n1: faulted

    Load
      north: 0 kW
      east: 80 of 80 kW

    Without power: 120 kW

    """
  expect_report(file, "run net.json --fault n1", CommandResult { stdout })
}

// How the example that needs a split ends, when the switch for that split has trouble.
test "the split meets trouble like any other open" with scenarios {
  (trouble, exit_code, lines) = each(
    ("--late", 0, "n2: faulted\n\nLoad"),
    ("--stuck", 1, "n2: faulted\n  n5: not enough spare capacity\n\nLoad"),
    ("--silent", 1, "n2: faulted\n  n3: not known to be isolated from the fault\n"),
    ("--crash", 1, "n2: faulted\n  n3: not known to be isolated from the fault\n"),
  )
  with_drill(() => {
    scenarios.write_file("split.json", samples.split_json)
    ended = run_command("run split.json --fault n2 {trouble} n3-n4")
    expect ended.exit_code == exit_code and ending(ended).contains(lines)
    expect not ended.stdout.contains("HELD BACK")
  })
}

// The town, with these switches open in its file.
fn town_with_open(switches: [Str]) -> Text {
  lines = samples.town_json.utf8_lossy().lines().map(line => {
    is_named = switches.any(name => line.contains("\"{name}\""))
    if is_named { line.replace(`"closed"`, `"open"`) } else { copy line }
  })

  lines.join("\n")
}

test "a crew next to the fault is isolated from it, and from what's beyond" with scenarios {
  file = samples.town_json
  stdout = """
    Fault on n2. Protection tripped north-breaker.

    Plan
      North: open n1-n2
      North: open n2-n3
      North: open n3-n4
      North: close north-breaker
      West: close west-tie

    Left dark
      n2: faulted
      n3: crew at work

    """
  expect_report(file, "plan net.json --fault n2 --crew n3", CommandResult { stdout })
}

test "a crew on another feeder's dead segment rules out its tie" with scenarios {
  file = town_with_open(["e1-e2"])
  stdout = """
    Fault on n2. Protection tripped north-breaker.

    Plan
      North: open n1-n2
      North: open n2-n3
      North: close north-breaker
      West: close west-tie

    Left dark
      n2: faulted
      e2: crew at work

    """
  expect_report(file, "plan net.json --fault n2 --crew e2", CommandResult { stdout })
}

test "a crew at the head of the feeder keeps the breaker open" with scenarios {
  file = samples.town_json
  stdout = """
    Fault on n3. Protection tripped north-breaker.

    Plan
      North: open n1-n2
      North: open n2-n3
      North: open n3-n4
      West: close west-tie

    Left dark
      n1: crew at work
      n2: no source could safely be switched to it
      n3: faulted

    """
  expect_report(file, "plan net.json --fault n3 --crew n1", CommandResult { exit_code: 1, stdout })
}

test "crews may come in any order, twice, side by side or on the fault" with scenarios {
  file = samples.town_json
  stdout = """
    Fault on n1. Protection tripped north-breaker.

    Plan
      North: open n1-n2
      North: open n2-n3
      North: open n3-n4
      West: close west-tie

    Left dark
      n1: faulted
      n2: crew at work
      n3: crew at work

    """
  expect_report(
    file,
    "plan net.json --fault n1 --crew n3 --crew n1 --crew n2 --crew n3",
    CommandResult { stdout },
  )
}

test "a crew's segment takes no capacity, and counts as without power" with scenarios {
  file = samples.split_json
  stdout = """
    Fault on n2. Protection tripped north-breaker.

    Plan
      North: open n1-n2
      North: open n2-n3
      North: open n4-n5
      North: close north-breaker
      East: close east-tie

    Left dark
      n2: faulted
      n5: crew at work

    Load
      north: 100 of 1500 kW
      east: 1200 of 1200 kW
      west: 300 of 900 kW

    Without power: 400 kW

    """
  expect_report(file, "plan net.json --fault n2 --crew n5", CommandResult { stdout })
}

test "a crew may stand between an area and the source that has room for it" with scenarios {
  file = samples.split_json.replace(`"west": 900`, `"west": 350`)
  stdout = """
    Fault on n1. Protection tripped north-breaker.

    Plan
      North: open n1-n2
      North: open n2-n3
      North: open n3-n4

    Left dark
      n1: faulted
      n2: no source could safely be switched to it
      n3: crew at work
      n4: not enough spare capacity
      n5: not enough spare capacity

    Load
      north: 0 of 1500 kW
      east: 500 of 1200 kW
      west: 300 of 350 kW

    Without power: 1200 kW

    """
  expect_report(file, "plan net.json --fault n1 --crew n3", CommandResult { exit_code: 1, stdout })
}

test "a crew that's isolated already needs no switching" with scenarios {
  file = town_with_open(["n3-n4", "w1-w2"])
  stdout = """
    Fault on n4. It's already dead.

    Plan
      nothing

    Timeline

    Left dark
      n4: faulted
      w2: crew at work

    """
  expect_report(file, "run net.json --fault n4 --crew w2", CommandResult { stdout })
}

test "a crew that can't be honored is refused before any controller starts" with scenarios {
  (name, problem) = each(
    ("n9", "there's no segment named n9"),
    ("north", "there's no segment named north"),
    ("n3-n4", "there's no segment named n3-n4"),
    ("n3,n4", "there's no segment named n3,n4"),
    ("e1", "e1 still has power, and the drill never cuts anyone off"),
    ("e2", "e2 still has power, and the drill never cuts anyone off"),
  )
  with_drill(() => {
    Exec.register("/proc/self/exe", Script { runnable: false })
    crews = each("--crew {name}", "--crew n1 --crew {name} --crew n3")
    expect run_command("{each("run", "plan")} town.json --fault n2 {crews}")
      == refusal("--crew: {problem}")
  })
}

test "a crew's open meets trouble like the fault's" with scenarios {
  heading = "\nCrews not known to be isolated\n"
  closed = "{heading}  n4: n3-n4 is closed\n"
  unknown = "{heading}  n4: n3-n4 is unknown\n"
  (trouble, exit_code, n3, section) = each(
    ("--late", 0, "", ""),
    ("--stuck", 1, "  n3: not known to be isolated from a crew\n", closed[..]),
    ("--silent", 1, "  n3: not known to be isolated from the fault\n", unknown[..]),
    ("--crash", 1, "  n3: not known to be isolated from the fault\n", unknown[..]),
  )
  with_drill(() => {
    ended = run_command("run town.json --fault n2 --crew n4 {trouble} n3-n4")
    expect ended.exit_code == exit_code
    expect ending(ended).ends_with("  n2: faulted\n{n3}  n4: crew at work\n{section}")
    expect ended.stdout.contains("told to close east-tie") == (trouble == "--late")
    expect not ended.stdout.contains("west-tie")
  })
}

test "a crew that a stuck switch joins to the fault is listed, and spoils the drill"
    with scenarios {
  with_drill(() => {
    ended = run_command("run town.json --fault n2 --crew n3 --stuck n2-n3")
    expect ended.exit_code == 1
    expect ending(ended) == """
      Left dark
        n2: faulted
        n3: crew at work

      Crews not known to be isolated
        n3: n2-n3 is closed

      """
  })
}

test "a crew's open switches are unknown until their controller reports again" with scenarios {
  with_drill(() => {
    silent = run_command("run town.json --fault n2 --crew n3 --silent north-breaker")
    expect silent.exit_code == 1
    expect ending(silent).ends_with("""
      May be dark, since their power depends on an unknown switch
        n1

      Crews not known to be isolated
        n3: n2-n3 is unknown
        n3: n3-n4 is unknown

      """)

    late = run_command("run town.json --fault n2 --crew n3 --late north-breaker")
    expect late.exit_code == 0 and ending(late) == "Left dark\n  n2: faulted\n  n3: crew at work\n"
  })
}

// Gives the switches that lead to `ends` to Yard, which a strict drill can't command, as it also
// gets a tie between two live feeders.
fn with_yard(file: [u8], ends: [Str]) -> List<u8> {
  var changed = copy file
  for end in ends {
    start = "\"to\": \"{end}\", \"controller\": "
    changed = changed.replace(start + `"North"`, start + `"Yard"`)
  }

  tie = `{"name": "e1-w1", "from": "e1", "to": "w1", "controller": "Yard", "position": "open"}`
  changed.replace(`"open"}` + "\n", `"open"}, ` + tie)
}

test "a plan says when --strict leaves out a crew's open" with scenarios {
  file = with_yard(samples.town_json, ["n3"])
  stdout = """
    Fault on n2. Protection tripped north-breaker.

    Plan
      North: open n1-n2
      North: open n3-n4
      North: close north-breaker
      West: close west-tie

    Left dark
      n2: faulted
      n3: crew at work

    Crews not known to be isolated
      n3: n2-n3 is closed

    """
  expect_report(file, "plan net.json --fault n2 --crew n3 --strict", CommandResult {
    exit_code: 1,
    stdout,
  })
}

test "a crew is listed just when a switch at its own segment is left closed" with scenarios {
  (options, exit_code, expected) = each(
    ("--crew n3", 0, "n3: crew at work\n"),
    ("--crew n4 --strict", 1, "n3: not known to be isolated from the fault\n  n4: crew at work\n"),
    (
      "--crew n2 --strict",
      1,
      "n3: not known to be isolated from the fault\n\nCrews not known to be isolated\n  n2: n2-n3 is closed\n",
    ),
  )
  with_drill(() => {
    scenarios.write_file("net.json", with_yard(samples.town_json, ["n3"]))
    ended = run_command("plan net.json --fault n2 {options}")
    expect ended.exit_code == exit_code
    expect ending(ended) == "Left dark\n  n2: faulted\n  {expected}"
  })
}

test "crews are listed once each in the file's order, and a switch between two for both"
    with scenarios {
  file = with_yard(samples.town_json, ["n3", "n4"])
  stdout = """
    Fault on n1. Protection tripped north-breaker.

    Plan
      North: open n1-n2

    Left dark
      n1: faulted
      n2: not known to be isolated from a crew
      n3: crew at work
      n4: crew at work

    Crews not known to be isolated
      n3: n2-n3 is closed
      n3: n3-n4 is closed
      n4: n3-n4 is closed

    """
  expect_report(
    file,
    "plan net.json --fault n1 --crew n4 --crew n3 --crew n4 --strict",
    CommandResult { exit_code: 1, stdout },
  )
}

test "crews that aren't isolated come before the loads" with scenarios {
  with_drill(() => {
    scenarios.write_file("net.json", with_yard(samples.split_json, ["n3"]))
    ended = run_command("plan net.json --fault n2 --crew n3 --strict")
    expect ended.exit_code == 1
    expect ending(ended) == """
      Left dark
        n2: faulted
        n3: crew at work

      Crews not known to be isolated
        n3: n2-n3 is closed

      Load
        north: 100 of 1500 kW
        east: 500 of 1200 kW
        west: 900 of 900 kW

      Without power: 500 kW

      """
  })
}

test "the help describes --crew" with scenarios {
  with_drill(() => {
    expect run_command("{each("run", "plan")} --help").stdout.contains("--crew SEGMENT")
  })
}

test "a split may open switches that it closes again" with scenarios {
  // A line from s0 to s10, with a spur from each of s1 to s9.
  links =
    List.filled_by(19, at => "s{if at < 10 { at } else { at - 9 }}-s{at + 1}:c{(at + 1) / 10}")
  file = samples.sketched_json(
    "north east=10 west=8",
    List.filled_by(20, at => "s{at}=1").join(" "),
    "north-s0:North {links.join(" ")} east-s1=east/s1:East west-s5=west/s5:West",
  )
  stdout = """
    Fault on s0. Protection tripped north-s0.

    Plan
      c0: open s0-s1
      c1: open s1-s11
      c1: open s2-s12
      c1: open s3-s13
      c1: open s4-s14
      c1: open s5-s15
      c1: open s6-s16
      c1: open s7-s17
      c0: open s4-s5
      East: close east-s1
      West: close west-s5
      c1: close s1-s11
      c1: close s2-s12
      c1: close s3-s13
      c1: close s4-s14

    Left dark
      s0: faulted
      s15: not enough spare capacity
      s16: not enough spare capacity
      s17: not enough spare capacity

    Load
      north: 0 kW
      east: 8 of 10 kW
      west: 8 of 8 kW

    Without power: 4 kW

    """
  expect_report(file, "plan net.json --fault s0", CommandResult { exit_code: 1, stdout })
}

test "a small load that's first in the file keeps out a far larger one" with scenarios {
  file = samples.sketched_json(
    "north east=1000",
    "f=0 a=1 b=1000",
    "north-f:North f-a:North f-b:North east-a=east/a:East east-b=east/b:East",
  )
  stdout = """
    Fault on f. Protection tripped north-f.

    Plan
      North: open f-a
      North: open f-b
      East: close east-a

    Left dark
      f: faulted
      b: not enough spare capacity

    Load
      north: 0 kW
      east: 1 of 1000 kW

    Without power: 1000 kW

    """
  expect_report(file, "plan net.json --fault f", CommandResult { exit_code: 1, stdout })
}

test "a split cuts a loop in two places" with scenarios {
  file = samples.sketched_json(
    "north east=200",
    "f=50 a=100 b=100 c=100",
    "north-breaker=north-f:North f-a:North a-b:North b-c:North c-a:North east-tie=east/a:East",
  )
  stdout = """
    Fault on f. Protection tripped north-breaker.

    Plan
      North: open f-a
      North: open b-c
      North: open c-a
      East: close east-tie

    Left dark
      f: faulted
      c: not enough spare capacity

    Load
      north: 0 kW
      east: 200 of 200 kW

    Without power: 150 kW

    """
  expect_report(file, "plan net.json --fault f", CommandResult { exit_code: 1, stdout })
}

test "a strict drill splits short of a switch that it can't open" with scenarios {
  // Yard has a tie between two live sources. So has North once a is live, as it owns the breaker.
  (owner, cause) = each(
    ("Line", "not enough spare capacity"),
    ("North", "no source could safely be switched to it"),
  )
  file = samples.sketched_json(
    "north east=300 west",
    "f=50 a=100 b=100 c=100 d=100",
    """
      north-breaker=north-f:North f-a:North a-b:{owner} b-c:{owner} c-d:Yard east-tie=east/a:East
      east-west=east/west:Yard
      """,
  )
  stdout = """
    Fault on f. Protection tripped north-breaker.

    Plan
      North: open f-a
      {owner}: open b-c
      East: close east-tie

    Left dark
      f: faulted
      c: {cause}
      d: {cause}

    Load
      north: 0 kW
      east: 200 of 300 kW
      west: 0 kW

    Without power: 250 kW

    """
  expect_report(file, "plan net.json --fault f --strict", CommandResult { exit_code: 1, stdout })
}
