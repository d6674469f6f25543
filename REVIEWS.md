# Reviews

## 2027-01-07, at 817af76

I found one bug, which is about speed, and no unsafe command or wrong answer.

### Bug: a dead area with just two ties takes a minute

**Input.** This is "a line with 10,000 spurs" from test/large_loads.py, with a second tie halfway along.
Save what it prints as two.json.

```python
import json
def sw(a, b, c, p="closed"): return {"name": f"{a}-{b}", "from": a, "to": b, "controller": c, "position": p}
segments = [f"s{i}" for i in range(20000)]
switches = [sw("north", "s0", "North")]
switches += [sw(f"s{i - 1 if i <= 10000 else i - 10000}", f"s{i}", f"c{i // 100}") for i in range(1, 20000)]
switches += [sw("east", "s1", "East", "open"), sw("west", "s5000", "West", "open")]
print(json.dumps({"sources": ["north", "east", "west"], "segments": segments, "switches": switches,
                  "loads": dict.fromkeys(segments, 1), "capacities": {"east": 10000, "west": 6000}}))
```

**The right answer** comes in seconds. NOTES.md says "One fault on 20,000 live segments takes seconds at
most, unless a dead area has thousands of ties", and README.md adds "even if a split needs 10,000 opens".
This has one fault, two ties, no crews, no trouble and no `--strict`.

**What it did.** On an idle machine, `plan two.json --fault s0` took 25 s, and `run two.json --fault s0`
took 59 s. Without the west tie, they take 4 s and 14 s. The plan has 9,002 opens and 5,001 closes,
of which 4,999 close a switch that it has just opened. It isn't only this shape: of 160 random feeders of
that size, with 2 to 10 ties, 12 took over 10 s to plan (four at a time), and the slowest, with three
ties, took 60 s to run.

### Known gaps, for the owner to decide

1. **A crew whose segment isn't isolated looks just like one whose segment is.**
   `run examples/town.json --fault n2 --crew n3 --stuck n2-n3` leaves the crew joined to the fault. It lists
   `n3: crew at work` and exits with 0, and only the timeline shows the failure. Under `plan --strict`
   nothing shows it: give n2-n3 to a controller that also owns an open tie from e1 to w1, and
   `plan --fault n2 --crew n3 --strict` leaves that open out without a word, and exits with 0. The segment
   does stay dead. Should the list or the exit code say that it isn't isolated?
2. **Nothing warns when only unknown switches stand between a crew and a source, even with `--strict`.**
   Try `run examples/town.json --fault n2 --crew n3 --silent north-breaker --strict`. The segment is really
   dead, as only a command moves a switch. But the same doubt about two sources gets a warning, and
   `--strict` avoids it. Should a crew get the same?
3. **`--strict` is slow while it holds back crews' opens,** which is the open question in NOTES.md. On a
   line of 20,000 segments with 100 controllers that it can't command, `plan` took 39 s with 200
   crews, and a second with none.
4. **The three steps for splitting can open thousands of switches and then close them again,** as in the
   bug above. That's as README.md gives them, but each is a wasted operation.

Without `--strict`, a timeout can still leave two sources possibly joined, with a warning, as in
`run examples/town.json --fault n2 --silent north-breaker`. The owner has already settled that.

### What I tried

- 30,000 random networks of up to 12 segments, through `plan` and `run`, with loops, loads, crews, `--strict`
  and all four kinds of trouble. A separate model replayed each plan or timeline. It checked two sources,
  crews, capacity, cut-offs, the lists and the exit code. Without `--strict`, and if every controller
  answered, it also checked the isolating opens and that no more could be restored.
- `--crew` on a source, a switch, a live segment, the fault, an empty name and the same name twice. Names
  with dashes, commas, quotes and other scripts. Timeouts from 500 microseconds to thousands of years.
- Files that are cut short, doubled or piped in, or have a byte order mark or a repeated or misspelled key.
- Killing and stopping a controller in mid-drill, pausing and killing the drill, and deleting the program
  while it runs. No controller was left behind. 600 controllers run, or are refused if files run out.
- On 20,000 segments: stuck ties, and a silent or crashed controller that owns half of the feeder.

## 2027-01-07, second review, at 0038d22

I found one more bug, and no unsafe command. The code hasn't changed, so the bug above still stands.

### Bug: after a pause, controllers that have answered are said to have timed out

It takes more than 64 answers waiting at once.

**Input.** 100 spurs, each with a tie that has its own controller. The drill is paused while they answer.

```python
import json, signal, subprocess, time
def sw(a, b, c, p="closed"): return {"name": f"{a}-{b}", "from": a, "to": b, "controller": c, "position": p}
spurs = [f"s{i}" for i in range(100)]
switches = [sw("north", "f", "North")] + [sw("f", s, "North") for s in spurs]
switches += [sw("east", s, f"c-{s}", "open") for s in spurs]
with open("spurs.json", "w") as file:
    json.dump({"sources": ["north", "east"], "segments": ["f"] + spurs, "switches": switches}, file)
late = [f"--late=east-{s}" for s in spurs]
drill = subprocess.Popen(["tmp/main", "run", "spurs.json", "--fault", "f", "--grace", "0s", *late])
time.sleep(1); drill.send_signal(signal.SIGSTOP)  # All 100 closes have been sent.
time.sleep(4); drill.send_signal(signal.SIGCONT)  # All 100 answers are waiting.
print(drill.wait())
```

**The right answer** is 100 closes acknowledged, no timeout, only `f` dark, and exit code 0. NOTES.md says "An
answer that's waiting when the drill next listens is taken, and is only late if its timeout has already been
recorded". With 64 spurs, that's what happens.

**What it did.** It took 64 answers, and printed `TIMED OUT` for the other 36 controllers. It listed their 36
segments under "May be dark", and exited with 1. That was so on every try, and with 65 spurs one times out.
With the default grace the lists come out right, but the timeline still has the 36 timeouts.

It also happens to controllers that answer in time, when it's the output that's paused. NOTES.md says that
this "counts against no controller". I ran the same file without `--late`, and stopped the ties' controllers
until all 100 closes were sent. Then I filled the output pipe and let them go on, well within the 2 s timeout,
and read the pipe 3 s later. 35 were said to have timed out.

Exits are missed in the same way. I killed 70 controllers that each had a command, while a drill with
`--grace 0s` was paused. 50 were reported as `TIMED OUT`, and never as `EXITED`.

### More known gaps, for the owner to decide

5. **The file's order can leave nearly all the load dark.** README.md says that another split may restore more,
   and there's no limit to how much more. Give east a capacity of 1,000 kW and ties to two dead segments, of
   1 kW and 1,000 kW. If the small one's tie is first in the file, the plan restores 1 kW and leaves 1,000 dark.
   The other way round, it restores 1,000. Should the larger load go first?
6. **One missed answer can set off thousands of opens that restore nothing.** Take the line with 10,000 spurs,
   with no loads, one controller for the whole line, and a tie at its far end. `--fault s0 --crash s0-s1` opens
   all 10,000 spurs, though no source can reach any of them. With `--late s0-s1`, it opened 1,242 in the second
   before the answer came, and then closed them all again. With no trouble it takes one open and one close.
   Should the drill open a switch only if a close could follow, or a crew needs it?

### What I tried

- 24,000 random networks of 13 to 60 segments through `plan`, with loops, loads, crews and `--strict`. Without
  `--strict`, every step matched a separate model of README.md's three steps. In all of them, I checked safety,
  the dark list and each source's load, and that swapping `from` and `to` changes nothing. Planning again from the
  end does nothing, and without capacities it restores just the segments that were said to lack capacity.
- 8,000 of those through `run`, with up to six troubles each. I replayed the timelines against the real positions.
- Up to 300 controllers answering or dying while the drill is paused, which found the bug.
- Interrupt, hangup, quit and terminate signals, an ignored SIGCHLD, closed standard streams, a full disk, and
  links to the program and the file.
- Slips on the command line, such as `--crew n3 n4`, `--crew n3,n4` and `--crew --strict`, which are all refused.
  Names with joiners, combining accents, shell characters or 200,000 letters, and the longest durations.
- On 20,000 segments: a star, a controller for each switch, controllers mixed at random with `--strict`, and 200
  stuck switches on a split's edge. None took over 15 s.
