#!/usr/bin/env python3
"""Plans and runs one fault on a line of 20,000 segments, which 199 crews cut into 200 pieces."""
import os
import subprocess

from networks import feeder, line, save

SIZE, PIECE = 20_000, 100

# Each piece has a controller and a neighbour of its own, with just enough room for it.
ties = [(at, PIECE - 1) for at in range(1, SIZE, PIECE)]
save("line.json", feeder(line, [1] * SIZE, ties, owner=lambda at: at // PIECE))

crews = [f"s{at}" for at in range(PIECE, SIZE, PIECE)]
options = ["line.json", "--fault", "s0", *(f"--crew={crew}" for crew in crews)]
dark = "".join(f"  {crew}: crew at work\n" for crew in crews)
for mode in [["plan"], ["plan", "--strict"], ["run", "--timeout", "60s"]]:
    output = subprocess.run([os.environ["PROGRAM"], *mode, *options], check=True, capture_output=True, text=True).stdout
    assert f"\nLeft dark\n  s0: faulted\n{dark}\nLoad\n" in output, output[-500:]
    assert output.endswith(f"\nWithout power: {1 + len(crews)} kW\n"), output[-500:]
