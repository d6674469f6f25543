#!/usr/bin/env python3
"""Stops reading a drill's output at each line in turn, as `less` might. No controller is to blame for that."""
import fcntl
import os
import subprocess
import time
from concurrent.futures import ThreadPoolExecutor

from networks import save, switch

TIMEOUT, PAUSE = 3, 6  # In seconds.
PIPE_SIZE = os.sysconf("SC_PAGESIZE")

EXPECTED = """\
Fault on a1. Protection tripped a-breaker.

Plan
  A: open to-a2
  B: close tie

Timeline
   0.000s  A is told to open to-a2
   0.000s  A acknowledges: open to-a2
   0.000s  B is told to close tie
   0.000s  B acknowledges: close tie

Left dark
  a1: faulted
"""


def write_network(length):
    """Two feeders of that many segments, with a tie between their ends."""
    segments, switches = [], [switch(f"b{length}", f"a{length}", "B", "open", name="tie")]
    for source in "ab":
        line = [f"{source}{at + 1}" for at in range(length)]
        segments += line
        switches.append(switch(source, line[0], source.upper(), name=f"{source}-breaker"))
        switches += [switch(start, end, source.upper(), name=f"to-{end}") for start, end in zip(line, line[1:])]

    save(f"{length}.json", {"sources": ["a", "b"], "segments": segments, "switches": switches})


def without_times(output):
    return [line.split("s  ")[-1] for line in output.splitlines()]


def check(length, room):
    """Runs a drill whose output sticks after `room` bytes."""
    reader, writer = os.pipe()
    fcntl.fcntl(writer, fcntl.F_SETPIPE_SZ, PIPE_SIZE)
    os.write(writer, b"#" * (PIPE_SIZE - room))
    options = ["--fault", "a1", "--timeout", f"{TIMEOUT}s", "--grace", "0s"]
    drill = subprocess.Popen([os.environ["PROGRAM"], "run", f"{length}.json", *options], stdout=writer)
    os.close(writer)

    time.sleep(PAUSE)
    with open(reader) as pipe:
        output = pipe.read().lstrip("#")

    assert (drill.wait(), without_times(output)) == (0, without_times(EXPECTED)), (length, room, output[:500])


# On the longer feeders, a controller's list of switches is far more than a pipe can hold.
lengths = [2, 10_000]
for length in lengths:
    write_network(length)

line_ends = [at for at, char in enumerate(EXPECTED) if char == "\n"]
cases = [(length, room) for length in lengths for room in line_ends]
with ThreadPoolExecutor(len(cases)) as pool:
    list(pool.map(lambda case: check(*case), cases))
