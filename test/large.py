#!/usr/bin/env python3
"""Runs a drill on a city: 200 feeders of 100 segments each, with a controller for each feeder."""
import json
import os
import subprocess

FEEDERS, LENGTH = 200, 100


def switch(name, start, end, feeder, position):
    return {"name": name, "from": start, "to": end, "controller": f"c{feeder}", "position": position}


sources = [f"source{feeder}" for feeder in range(FEEDERS)]
segments, switches = [], []
for feeder, source in enumerate(sources):
    line = [f"f{feeder}.{at}" for at in range(LENGTH)]
    segments += line

    # Every breaker starts open, so that all the controllers have work to do at once.
    switches.append(switch(f"breaker{feeder}", source, line[0], feeder, "open"))
    switches += [switch(f"to-{end}", start, end, feeder, "closed") for start, end in zip(line, line[1:])]
    neighbour = f"f{(feeder + 1) % FEEDERS}.{LENGTH - 1}"
    switches.append(switch(f"tie{feeder}", line[-1], neighbour, feeder, "open"))

with open("city.json", "w") as file:
    json.dump({"sources": sources, "segments": segments, "switches": switches}, file)

command = [os.environ["PROGRAM"], "run", "city.json", "--fault", "f0.50", "--timeout", "60s"]
output = subprocess.run(command, check=True, capture_output=True, text=True).stdout
assert output.endswith("\nLeft dark\n  f0.50: faulted\n"), output[-500:]

# Two opens, every breaker, and one tie.
assert output.count(" acknowledges: ") == 2 + FEEDERS + 1, output
