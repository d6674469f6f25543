#!/usr/bin/env python3
"""Plans and runs one fault on 20,000 live segments with loads, in shapes that are slow to split."""
import json
import os
import random
import subprocess
import time

SIZE = 20_000


def switch(start, end, controller, position="closed"):
    return {"name": f"{start}-{end}", "from": start, "to": end, "controller": controller, "position": position}


def feeder(parent_of, ties):
    """North feeds s0, and each later segment hangs from its parent. A tie is (segment, capacity)."""
    segments = [f"s{at}" for at in range(SIZE)]
    switches = [switch("north", "s0", "North")]
    switches += [switch(f"s{parent_of(at)}", f"s{at}", f"c{at // 100}") for at in range(1, SIZE)]
    capacities = {f"neighbour{number}": capacity for number, (_, capacity) in enumerate(ties)}
    switches += [switch(source, f"s{at}", source, "open") for source, (at, _) in zip(capacities, ties)]
    loads = dict.fromkeys(segments, 1)
    return {"sources": ["north", *capacities], "segments": segments, "switches": switches, "loads": loads, "capacities": capacities}


def check(name, network, without_power):
    with open("large.json", "w") as file:
        json.dump(network, file)

    for mode in [["plan"], ["plan", "--strict"], ["run", "--timeout", "60s"]]:
        start = time.monotonic()
        ended = subprocess.run([os.environ["PROGRAM"], *mode, "large.json", "--fault", "s0"], capture_output=True, text=True)
        seconds = time.monotonic() - start
        print(f"{name}, {' '.join(mode)}: {seconds:.1f} s")
        assert ended.returncode == (0 if without_power == 1 else 1), ended.stderr
        assert ended.stdout.endswith(f"\nWithout power: {without_power} kW\n"), ended.stdout[-500:]

        # A strict drill couldn't go on to command a controller that has come to stand between two sources.
        assert "--strict" in mode or ended.stdout.count(": not enough spare capacity\n") == without_power - 1

        # That leaves room for a machine that's ten times slower.
        assert seconds < 60


half = SIZE // 2
rng = random.Random(1)
check("a line that two share", feeder(lambda at: at - 1, [(1, half - 1), (SIZE - 1, half)]), 1)
check("a line with 200 ties", feeder(lambda at: at - 1, [(at, 50) for at in range(1, SIZE, 100)]), half)
check("a tree", feeder(lambda at: rng.randrange(1, at) if at > 1 else 0, [(1, half)]), half)
check("a line with 10,000 spurs", feeder(lambda at: at - 1 if at <= half else at - half, [(1, half)]), half)
