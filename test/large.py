#!/usr/bin/env python3
"""Runs a drill on a city: 200 feeders of 100 segments each, with a controller for each feeder."""
import os
import subprocess

from networks import save, switch

FEEDERS, LENGTH = 200, 100

sources = [f"source{feeder}" for feeder in range(FEEDERS)]
segments, switches = [], []
for feeder, source in enumerate(sources):
    line = [f"f{feeder}.{at}" for at in range(LENGTH)]
    segments += line
    controller = f"c{feeder}"

    # Every breaker starts open, so that all the controllers have work to do at once.
    switches.append(switch(source, line[0], controller, "open", name=f"breaker{feeder}"))
    switches += [switch(start, end, controller, name=f"to-{end}") for start, end in zip(line, line[1:])]
    neighbour = f"f{(feeder + 1) % FEEDERS}.{LENGTH - 1}"
    switches.append(switch(line[-1], neighbour, controller, "open", name=f"tie{feeder}"))

save("city.json", {"sources": sources, "segments": segments, "switches": switches})

command = [os.environ["PROGRAM"], "run", "city.json", "--fault", "f0.50", "--timeout", "60s"]
output = subprocess.run(command, check=True, capture_output=True, text=True).stdout
assert output.endswith("\nLeft dark\n  f0.50: faulted\n"), output[-500:]

# Two opens, every breaker, and one tie.
assert output.count(" acknowledges: ") == 2 + FEEDERS + 1, output
