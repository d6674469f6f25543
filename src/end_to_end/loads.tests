// Loads and capacities, where no dead area has to be split.
import server/scenarios { CommandResult, run_command }
import ../main { ending, expect_report, with_drill }
import ../samples

test "a file with loads ends with each source's load, and what's without power" with scenarios {
  with_drill(() => {
    scenarios.write_file("loaded.json", samples.loaded_town_json(`"east": 1200, "west": 299`))
    ended = run_command("{each("run", "plan")} loaded.json --fault n2")
    expect ended.exit_code == 0
    expect ending(ended) == """
      Left dark
        n2: faulted

      Load
        north: 100 kW
        east: 1200 of 1200 kW
        west: 300 of 299 kW, OVERLOADED

      Without power: 200 kW

      """
  })
}

test "a segment that may be dark counts for its source, and as without power" with scenarios {
  with_drill(() => {
    scenarios.write_file("loaded.json", samples.loaded_town_json(`"east": 1200`))
    ended = run_command("run loaded.json --fault n2 {each("--silent", "--crash")} east-tie")
    expect ended.exit_code == 1
    expect ending(ended).ends_with("""
        e2

      Load
        north: 100 kW
        east: up to 1200 of 1200 kW
        west: 300 kW

      Without power: up to 1400 kW

      """)
  })
}

test "a drill with nothing to switch still reports the loads" with scenarios {
  file = samples.sketched_json(
    "north east=80",
    "n1=120 e1=80",
    "north-breaker=north-n1:North east-breaker=east-e1:East",
  )
  stdout = """
    Fault on n1. Protection tripped north-breaker.

    Plan
      nothing

    Timeline

    Left dark
      n1: faulted

    Load
      north: 0 kW
      east: 80 of 80 kW

    Without power: 120 kW

    """
  expect_report(file, "run net.json --fault n1", CommandResult { stdout })
}

test "an area goes to the first source that has room for it" with scenarios {
  file = samples.loaded_town_json(`"east": 1199, "west": 1000`)
  stdout = """
    Fault on n2. Protection tripped north-breaker.

    Plan
      North: open n1-n2
      North: open n2-n3
      North: close north-breaker
      West: close west-tie

    Left dark
      n2: faulted

    Load
      north: 100 kW
      east: 500 of 1199 kW
      west: 1000 of 1000 kW

    Without power: 200 kW

    """
  expect_report(file, "plan net.json --fault n2", CommandResult { stdout })
}

test "a source that's full or overloaded takes no more" with scenarios {
  file = samples.sketched_json(
    "north=800 east=700 west=650",
    "n1=100 a=200 b=250 c=0 e1=300 w1=700",
    """
      north-breaker=north-n1:North n1-a:North n1-b:North n1-c:North west-breaker=west-w1:West
      c-tie=w1/c:West east-breaker=east-e1:East a-tie=e1/a:East b-tie=e1/b:East
      """,
  )
  stdout = """
    Fault on n1. Protection tripped north-breaker.

    Plan
      North: open n1-a
      North: open n1-b
      North: open n1-c
      East: close a-tie

    Left dark
      n1: faulted
      b: not enough spare capacity
      c: not enough spare capacity

    Load
      north: 0 of 800 kW
      east: 500 of 700 kW
      west: 700 of 650 kW, OVERLOADED

    Without power: 350 kW

    """
  expect_report(file, "plan net.json --fault n1", CommandResult { exit_code: 1, stdout })
}

test "a small load that's first in the file keeps out a far larger one" with scenarios {
  file = samples.sketched_json(
    "north east=1000",
    "f=0 a=1 b=1000",
    "north-f:North f-a:North f-b:North east-a=east/a:East east-b=east/b:East",
  )
  stdout = """
    Fault on f. Protection tripped north-f.

    Plan
      North: open f-a
      North: open f-b
      East: close east-a

    Left dark
      f: faulted
      b: not enough spare capacity

    Load
      north: 0 kW
      east: 1 of 1000 kW

    Without power: 1000 kW

    """
  expect_report(file, "plan net.json --fault f", CommandResult { exit_code: 1, stdout })
}
