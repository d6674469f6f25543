#!/usr/bin/env python3
"""Pauses a drill, or its output, past the timeout, while 200 controllers answer or are killed."""
import fcntl
import os
import signal
import subprocess
import time
from concurrent.futures import ThreadPoolExecutor
from pathlib import Path

from networks import save, switch

COUNT = 200
TIMEOUT = 8  # In seconds. That's ample for sending every close.
PIPE_SIZE = os.sysconf("SC_PAGESIZE")

# Each spur off the fault has a tie, with a controller of its own.
spurs = [f"s{at}" for at in range(COUNT)]
switches = [switch("north", "f", "North")] + [switch("f", spur, "North") for spur in spurs]
switches += [switch("east", spur, f"tie-{spur}", "open") for spur in spurs]
save("spurs.json", {"sources": ["north", "east"], "segments": ["f", *spurs], "switches": switches})


def tie_controllers(drill):
    """Waits until they have all started, and returns their process ids."""
    while drill.poll() is None:
        found = []
        for process in Path("/proc").glob("[0-9]*"):
            try:
                if f"\nPPid:\t{drill.pid}\n" in (process / "status").read_text() and b"\0tie-" in (process / "cmdline").read_bytes():
                    found.append(int(process.name))
            except OSError:
                pass  # It's some other process, which has just ended.

        if len(found) == COUNT:
            return found

        time.sleep(0.2)


def check(paused, killed_count, is_late=False):
    # The output starts full, so that the controllers can be stopped before they get a command.
    reader, writer = os.pipe()
    fcntl.fcntl(writer, fcntl.F_SETPIPE_SZ, PIPE_SIZE)
    os.write(writer, b"\n" * PIPE_SIZE)
    options = ["--fault", "f", "--timeout", f"{TIMEOUT}s", "--grace", "0s"]
    options += [f"--late=east-{spur}" for spur in spurs if is_late]
    drill = subprocess.Popen([os.environ["PROGRAM"], "run", "spurs.json", *options], stdout=writer)
    controllers = tie_controllers(drill)
    for controller in controllers:
        os.kill(controller, signal.SIGSTOP)

    with open(reader) as pipe:
        for _ in spurs:
            while "is told to close" not in pipe.readline():
                pass

        if paused == "drill":
            drill.send_signal(signal.SIGSTOP)
        else:
            os.write(writer, b"\n" * PIPE_SIZE)

        os.close(writer)
        for at, controller in enumerate(controllers):
            os.kill(controller, signal.SIGKILL if at < killed_count else signal.SIGCONT)
            if at == 0:
                time.sleep(0.5)  # If the output is full, the drill sticks as it prints this one's news.

        time.sleep(1.5 * TIMEOUT + 3)
        drill.send_signal(signal.SIGCONT)
        output = pipe.read()

    counts = [output.count(words) for words in ["TIMED OUT", "EXITED without answering", "acknowledges: close"]]
    assert counts == [0, killed_count, COUNT - killed_count], (paused, killed_count, counts)
    assert drill.wait() == (1 if killed_count else 0)
    assert killed_count or output.endswith("\nLeft dark\n  f: faulted\n"), output[-500:]


cases = [(paused, killed_count) for paused in ["drill", "output"] for killed_count in [0, COUNT // 2, COUNT]]
cases.append(("drill", 0, True))
with ThreadPoolExecutor(len(cases)) as pool:
    list(pool.map(lambda case: check(*case), cases))
