#!/usr/bin/env python3
"""Plans and runs one fault on a line of 20,000 segments, which 199 crews cut into 200 pieces."""
import json
import os
import subprocess

SIZE, PIECE = 20_000, 100


def switch(start, end, controller, position="closed"):
    return {"name": f"{start}-{end}", "from": start, "to": end, "controller": controller, "position": position}


segments = [f"s{at}" for at in range(SIZE)]
switches = [switch("north", "s0", "North")]
switches += [switch(segments[at - 1], segments[at], f"c{at // PIECE}") for at in range(1, SIZE)]

# Each piece has a neighbour of its own, with just enough room for it.
capacities = {f"neighbour{at}": PIECE - 1 for at in range(1, SIZE, PIECE)}
switches += [switch(f"neighbour{at}", segments[at], f"t{at}", "open") for at in range(1, SIZE, PIECE)]
loads = dict.fromkeys(segments, 1)
with open("line.json", "w") as file:
    json.dump({"sources": ["north", *capacities], "segments": segments, "switches": switches, "loads": loads, "capacities": capacities}, file)

crews = segments[PIECE::PIECE]
options = ["line.json", "--fault", "s0", *(f"--crew={crew}" for crew in crews)]
dark = "".join(f"  {crew}: crew at work\n" for crew in crews)
for mode in [["plan"], ["plan", "--strict"], ["run", "--timeout", "60s"]]:
    output = subprocess.run([os.environ["PROGRAM"], *mode, *options], check=True, capture_output=True, text=True).stdout
    assert f"\nLeft dark\n  s0: faulted\n{dark}\nLoad\n" in output, output[-500:]
    assert output.endswith(f"\nWithout power: {1 + len(crews)} kW\n"), output[-500:]
