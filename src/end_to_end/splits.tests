// Splitting a dead area that's too much for any one source.
import server/scenarios { CommandResult, run_command }
import ../main { ending, expect_report, with_drill }
import ../samples

test "an area that's too much for either neighbour is shared between them" with scenarios {
  file = samples.split_json
  stdout = """
    Fault on n2. Protection tripped north-breaker.

    Plan
      North: open n1-n2
      North: open n2-n3
      North: close north-breaker
      North: open n3-n4
      East: close east-tie
      West: close west-tie

    Left dark
      n2: faulted

    Load
      north: 100 of 1500 kW
      east: 800 of 1200 kW
      west: 900 of 900 kW

    Without power: 200 kW

    """
  expect_report(file, "plan net.json --fault n2", CommandResult { stdout })
}

test "a source takes the part that it has room for" with scenarios {
  file = samples.sketched_json(
    "north=1200 east=1000",
    "n1=50 n2=100 big=500 mid=200 small=150 tiny=40 spur=10 e1=600",
    """
      north-breaker=north-n1:North n1-n2:North n1-spur:North n2-small:North n2-mid:North
      n2-big:North mid-tiny:North east-breaker=east-e1:East east-tie=e1/n2:East
      """,
  )
  stdout = """
    Fault on n1. Protection tripped north-breaker.

    Plan
      North: open n1-n2
      North: open n1-spur
      North: open n2-small
      North: open n2-big
      East: close east-tie

    Left dark
      n1: faulted
      big: not enough spare capacity
      small: not enough spare capacity
      spur: no source could safely be switched to it

    Load
      north: 0 of 1200 kW
      east: 940 of 1000 kW

    Without power: 710 kW

    """
  expect_report(file, "plan net.json --fault n1", CommandResult { exit_code: 1, stdout })
}

test "a split cuts a loop in two places" with scenarios {
  file = samples.sketched_json(
    "north east=200",
    "f=50 a=100 b=100 c=100",
    "north-breaker=north-f:North f-a:North a-b:North b-c:North c-a:North east-tie=east/a:East",
  )
  stdout = """
    Fault on f. Protection tripped north-breaker.

    Plan
      North: open f-a
      North: open b-c
      North: open c-a
      East: close east-tie

    Left dark
      f: faulted
      c: not enough spare capacity

    Load
      north: 0 kW
      east: 200 of 200 kW

    Without power: 150 kW

    """
  expect_report(file, "plan net.json --fault f", CommandResult { exit_code: 1, stdout })
}

test "a split may open switches that it closes again" with scenarios {
  // A line from s0 to s10, with a spur from each of s1 to s9.
  links =
    List.filled_by(19, at => "s{if at < 10 { at } else { at - 9 }}-s{at + 1}:c{(at + 1) / 10}")
  file = samples.sketched_json(
    "north east=10 west=8",
    List.filled_by(20, at => "s{at}=1").join(" "),
    "north-s0:North {links.join(" ")} east-s1=east/s1:East west-s5=west/s5:West",
  )
  stdout = """
    Fault on s0. Protection tripped north-s0.

    Plan
      c0: open s0-s1
      c1: open s1-s11
      c1: open s2-s12
      c1: open s3-s13
      c1: open s4-s14
      c1: open s5-s15
      c1: open s6-s16
      c1: open s7-s17
      c0: open s4-s5
      East: close east-s1
      West: close west-s5
      c1: close s1-s11
      c1: close s2-s12
      c1: close s3-s13
      c1: close s4-s14

    Left dark
      s0: faulted
      s15: not enough spare capacity
      s16: not enough spare capacity
      s17: not enough spare capacity

    Load
      north: 0 kW
      east: 8 of 10 kW
      west: 8 of 8 kW

    Without power: 4 kW

    """
  expect_report(file, "plan net.json --fault s0", CommandResult { exit_code: 1, stdout })
}

// How the example that needs a split ends, when the switch for that split has trouble.
test "the split meets trouble like any other open" with scenarios {
  (trouble, exit_code, lines) = each(
    ("--late", 0, "n2: faulted\n\nLoad"),
    ("--stuck", 1, "n2: faulted\n  n5: not enough spare capacity\n\nLoad"),
    ("--silent", 1, "n2: faulted\n  n3: not known to be isolated from the fault\n"),
    ("--crash", 1, "n2: faulted\n  n3: not known to be isolated from the fault\n"),
  )
  with_drill(() => {
    scenarios.write_file("split.json", samples.split_json)
    ended = run_command("run split.json --fault n2 {trouble} n3-n4")
    expect ended.exit_code == exit_code and ending(ended).contains(lines)
    expect not ended.stdout.contains("HELD BACK")
  })
}

test "a strict drill splits short of a switch that it can't open" with scenarios {
  // Yard has a tie between two live sources. So has North once a is live, as it owns the breaker.
  (owner, cause) = each(
    ("Line", "not enough spare capacity"),
    ("North", "no source could safely be switched to it"),
  )
  file = samples.sketched_json(
    "north east=300 west",
    "f=50 a=100 b=100 c=100 d=100",
    """
      north-breaker=north-f:North f-a:North a-b:{owner} b-c:{owner} c-d:Yard east-tie=east/a:East
      east-west=east/west:Yard
      """,
  )
  stdout = """
    Fault on f. Protection tripped north-breaker.

    Plan
      North: open f-a
      {owner}: open b-c
      East: close east-tie

    Left dark
      f: faulted
      c: {cause}
      d: {cause}

    Load
      north: 0 kW
      east: 200 of 300 kW
      west: 0 kW

    Without power: 250 kW

    """
  expect_report(file, "plan net.json --fault f --strict", CommandResult { exit_code: 1, stdout })
}
