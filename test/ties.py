#!/usr/bin/env python3
"""Checks that with a handful of ties, each command takes about as long as it does with one."""
import os
import random
import re
import subprocess

from networks import feeder, line_with_spurs, save

# How many times as long it may take. Part of that is room for a busy machine.
MARGIN = 2.5


def measure(mode, network):
    """Returns the processor time for each command in the plan, and those commands."""
    save("ties.json", network)
    before = os.times()
    ended = subprocess.run([os.environ["PROGRAM"], *mode.split(), "ties.json", "--fault", "s0"], capture_output=True, text=True)
    seconds = os.times().children_user - before.children_user
    assert ended.returncode in [0, 1] and ended.stderr == "", ended.stderr
    plan = re.findall(r"^  \w+: ((?:open|close) .*)", ended.stdout, re.MULTILINE)
    return seconds / len(plan), plan


def check(name, mode, length, loads, ties, owner=lambda at: at // 100):
    """Compares the ties with just the first of them, and returns their plan."""
    # The machine's load can change between two measurements, so a bad pair is taken again.
    for _ in range(3):
        with_one, _ = measure(mode, feeder(line_with_spurs(length), loads, ties[:1], owner))
        with_all, plan = measure(mode, feeder(line_with_spurs(length), loads, ties, owner))
        print(f"{name}, {mode}: {len(plan)} commands, which take {with_all / with_one:.1f} times as long", flush=True)
        if with_all < MARGIN * with_one:
            return plan

    raise AssertionError(f"{name} is slow with {len(ties)} ties")


# The first tie would take the whole line. Once that's shared, it takes back the spurs of its half.
expected = ["open s0-s1", *(f"open s{at}-s{at + 10_000}" for at in range(1, 9_001)), "open s4999-s5000"]
expected += ["close neighbour0-s1", "close neighbour1-s5000", *(f"close s{at}-s{at + 10_000}" for at in range(1, 5_000))]
for mode in ["plan", "run --timeout 60s"]:
    assert check("20,000 segments", mode, 10_000, [1] * 20_000, [(1, 10_000), (5_000, 6_000)]) == expected

# The same happens on any such feeder, if the other ties have little to spare beyond the rest of the line.
# A spur with a heavy segment in it needs a split of its own before it's taken back.
rng = random.Random(1)
for number in range(9):
    length, mode = 2_500, ["plan", "plan --strict", "run --timeout 60s"][number % 3]
    loads = [rng.randint(1, 9) for _ in range(2 * length + 1)]
    loads += [rng.choice([1, 100_000]) if at % length < length // 2 else 0 for at in range(number // 3 * length)]
    places = rng.sample(range(length // 3, 2 * length // 3), rng.randint(1, 5))
    ties = [(1, sum(loads[1 : length + 1]))]
    ties += [(at, sum(loads[at : length + 1]) + rng.randint(100, 1_000)) for at in places]
    plan = check(f"feeder {number}", mode, length, loads, ties)
    assert sum(command.startswith("close") for command in plan) > length // 5

# The controller that parts the line then stands between two sources, so a strict drill can't have it
# take back its spurs. With five controllers in all, that's hundreds of closes.
plan = check("five controllers", "plan --strict", 5_000, [1] * 10_000, [(1, 5_000), (2_500, 3_000)], lambda at: at % 5)
assert sum(command.startswith("close") for command in plan) > 1_000
