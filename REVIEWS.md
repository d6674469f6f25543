# Reviews

## 2027-01-07, at 817af76

I found one bug, which is about speed, and no unsafe command or wrong answer.

### Bug: a dead area with just two ties takes a minute

**Input.** This is "a line with 10,000 spurs" from test/large_loads.py, with a second tie halfway along.
Save what it prints as two.json.

```python
import json
def sw(a, b, c, p="closed"): return {"name": f"{a}-{b}", "from": a, "to": b, "controller": c, "position": p}
segments = [f"s{i}" for i in range(20000)]
switches = [sw("north", "s0", "North")]
switches += [sw(f"s{i - 1 if i <= 10000 else i - 10000}", f"s{i}", f"c{i // 100}") for i in range(1, 20000)]
switches += [sw("east", "s1", "East", "open"), sw("west", "s5000", "West", "open")]
print(json.dumps({"sources": ["north", "east", "west"], "segments": segments, "switches": switches,
                  "loads": dict.fromkeys(segments, 1), "capacities": {"east": 10000, "west": 6000}}))
```

**The right answer** comes in seconds. NOTES.md says "One fault on 20,000 live segments takes seconds at
most, unless a dead area has thousands of ties", and README.md adds "even if a split needs 10,000 opens".
This has one fault, two ties, no crews, no trouble and no `--strict`.

**What it did.** On an idle machine, `plan two.json --fault s0` took 25 s, and `run two.json --fault s0`
took 59 s. Without the west tie, they take 4 s and 14 s. The plan has 9,002 opens and 5,001 closes,
of which 4,999 close a switch that it has just opened. It isn't only this shape: of 160 random feeders of
that size, with 2 to 10 ties, 12 took over 10 s to plan (four at a time), and the slowest, with three
ties, took 60 s to run.

### Known gaps, for the owner to decide

1. **A crew whose segment isn't isolated looks just like one whose segment is.**
   `run examples/town.json --fault n2 --crew n3 --stuck n2-n3` leaves the crew joined to the fault. It lists
   `n3: crew at work` and exits with 0, and only the timeline shows the failure. Under `plan --strict`
   nothing shows it: give n2-n3 to a controller that also owns an open tie from e1 to w1, and
   `plan --fault n2 --crew n3 --strict` leaves that open out without a word, and exits with 0. The segment
   does stay dead. Should the list or the exit code say that it isn't isolated?
2. **Nothing warns when only unknown switches stand between a crew and a source, even with `--strict`.**
   Try `run examples/town.json --fault n2 --crew n3 --silent north-breaker --strict`. The segment is really
   dead, as only a command moves a switch. But the same doubt about two sources gets a warning, and
   `--strict` avoids it. Should a crew get the same?
3. **`--strict` is slow while it holds back crews' opens,** which is the open question in NOTES.md. On a
   line of 20,000 segments with 100 controllers that it can't command, `plan` took 39 s with 200
   crews, and a second with none.
4. **The three steps for splitting can open thousands of switches and then close them again,** as in the
   bug above. That's as README.md gives them, but each is a wasted operation.

Without `--strict`, a timeout can still leave two sources possibly joined, with a warning, as in
`run examples/town.json --fault n2 --silent north-breaker`. The owner has already settled that.

### What I tried

- 30,000 random networks of up to 12 segments, through `plan` and `run`, with loops, loads, crews, `--strict`
  and all four kinds of trouble. A separate model replayed each plan or timeline. It checked two sources,
  crews, capacity, cut-offs, the lists and the exit code. Without `--strict`, and if every controller
  answered, it also checked the isolating opens and that no more could be restored.
- `--crew` on a source, a switch, a live segment, the fault, an empty name and the same name twice. Names
  with dashes, commas, quotes and other scripts. Timeouts from 500 microseconds to thousands of years.
- Files that are cut short, doubled or piped in, or have a byte order mark or a repeated or misspelled key.
- Killing and stopping a controller in mid-drill, pausing and killing the drill, and deleting the program
  while it runs. No controller was left behind. 600 controllers run, or are refused if files run out.
- On 20,000 segments: stuck ties, and a silent or crashed controller that owns half of the feeder.
