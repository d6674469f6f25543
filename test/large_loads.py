#!/usr/bin/env python3
"""Plans and runs one fault on 20,000 live segments with loads, in shapes that are slow to split."""
import os
import random
import subprocess
import time

from networks import feeder, line, line_with_spurs, save

SIZE = 20_000


def check(name, parent_of, ties, without_power):
    save("large.json", feeder(parent_of, [1] * SIZE, ties))
    for mode in [["plan"], ["plan", "--strict"], ["run", "--timeout", "60s"]]:
        start = time.monotonic()
        ended = subprocess.run([os.environ["PROGRAM"], *mode, "large.json", "--fault", "s0"], capture_output=True, text=True)
        seconds = time.monotonic() - start
        print(f"{name}, {' '.join(mode)}: {seconds:.1f} s")
        assert ended.returncode == (0 if without_power == 1 else 1), ended.stderr
        assert ended.stdout.endswith(f"\nWithout power: {without_power} kW\n"), ended.stdout[-500:]

        # A strict drill couldn't go on to command a controller that has come to stand between two sources.
        assert "--strict" in mode or ended.stdout.count(": not enough spare capacity\n") == without_power - 1

        # That leaves room for a machine that's ten times slower.
        assert seconds < 60


half = SIZE // 2
rng = random.Random(1)
check("a line that two share", line, [(1, half - 1), (SIZE - 1, half)], 1)
check("a line with 200 ties", line, [(at, 50) for at in range(1, SIZE, 100)], half)
check("a tree", lambda at: rng.randrange(1, at) if at > 1 else 0, [(1, half)], half)
check("a line with 10,000 spurs", line_with_spurs(half), [(1, half)], half)
