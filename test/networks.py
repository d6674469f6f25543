"""Builds networks for the scripts in this folder. It has no #! line, so it isn't run as one."""
import json


def switch(start, end, controller, position="closed", name=None):
    return {"name": name or f"{start}-{end}", "from": start, "to": end, "controller": controller, "position": position}


def save(path, network):
    with open(path, "w") as file:
        json.dump(network, file)


def line(at):
    """A shape for `feeder`, in which each segment hangs from the one before it."""
    return at - 1


def line_with_spurs(length):
    """A shape in which the line ends at that segment, and each later one hangs from the one `length` before it."""
    return lambda at: at - 1 if at <= length else at - length


def feeder(parent_of, loads, ties, owner=lambda at: at // 100):
    """North feeds s0, and each later segment hangs from its parent, by a switch of its owner's.

    There's a segment for each load. A tie is (segment, capacity), and leads to a neighbour with a
    controller of its own.
    """
    segments = [f"s{at}" for at in range(len(loads))]
    capacities = {f"neighbour{number}": capacity for number, (_, capacity) in enumerate(ties)}
    switches = [switch("north", "s0", "North")]
    switches += [switch(segments[parent_of(at)], segments[at], f"c{owner(at)}") for at in range(1, len(segments))]
    switches += [switch(source, segments[at], source, "open") for source, (at, _) in zip(capacities, ties)]
    return {
        "sources": ["north", *capacities],
        "segments": segments,
        "switches": switches,
        "loads": dict(zip(segments, loads)),
        "capacities": capacities,
    }
