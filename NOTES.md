# Notes

## Open questions for the owner

**What should happen when a controller that owns an open tie times out?** The spec marks all of its
switches unknown, counts unknown as possibly closed, and allows no segment two sources under those
states. But a tie between two live feeders then counts as closed, though nobody has touched it. All
three can only hold if such a controller is never sent a command, and then a fault on its feeder
can't even be isolated.

Both answers are built, and the question is which should be the default.

- By default the drill does command it, since otherwise a fault on any feeder that owns a tie gets no
  switching at all. No close is sent that would give a segment two sources under the spec's states,
  and no segment ever really has two. But a timeout alone can leave the drill unable to rule it out.
  It then puts a warning in the timeline, and closes nothing there.
- `--strict` keeps the spec to the letter. It holds back any command whose timeout would show two
  sources, and leaves those segments dark. `--fault e1` on examples/town.json shows the difference.

**Should `--strict` look for the order that restores most?** It closes breakers first, as the default
does. But once a feeder is live again, a neighbour with a tie to it can't be commanded at all. If that
neighbour also owns the only tie to the segments beyond the fault, they stay dark with no trouble at
all, though closing both ties in place of the breaker would have restored everything. The alternative
is to search the orders, and move customers off their own feeder.

**Should the drill open a switch to get around a silent controller's tie?** A silent controller's open
tie counts as closed, so every segment behind it is left alone, and is listed as "no source could
safely be switched to it". Opening a switch between them would let another neighbour pick up the far
ones. That means more switching, and a split that stays if the controller reports again.

**Does a drill have to be quick with hundreds of feeders dead at once?** A fault on a live network of
20,000 segments takes under a second. But the drill plans afresh for each command, and `--strict` asks
again about each one that it's holding back. With every breaker open, that takes about 10 s for 200
feeders, and 40 s for 400, against 2 s without `--strict`. A cure needs a more intricate interlock.

## Rules that must always hold

1. No segment is ever fed from two sources, even when a controller times out.
2. The faulted segment is never made live again.
3. A close is sent only after the opens that isolate it have been acknowledged. An unknown switch
   counts as closed for that.
4. A controller that times out has all its switches marked unknown until it reports again.
5. No command is sent to a controller whose process has exited.
6. The drill never cuts off a segment that has power.
7. Every segment that ends without power is listed.

## Other rules

- Only a command moves a switch. So one answer from a silent controller makes all its switches known
  again, and a controller that exits with nothing to answer leaves its switches as it reported them.
- Every segment but the faulted one counts as healthy, and is picked up even if it was already dead
  in the file. Sources have no limit on their load.
- Breakers are closed before ties, and otherwise switches are tried in the file's order. A close
  whose controller is busy keeps its turn for the segments that it would feed.
- The printed plan takes one command at a time. Controllers work at once, so even with no trouble the
  drill may reach a segment by another tie.
- No close is sent while any open is awaited. Once an open has timed out, it only holds up the
  closes that depend on it, or that would send power through it.
- An open that `--strict` holds back is treated like one that's stuck: the drill opens the next
  switches out, and restores what lies beyond them.
- A controller has one command at a time, and gets no other while it's silent.
- Pausing the output pauses the drill, and counts against no controller. An answer that's waiting when
  the drill next listens is taken, and is only late if its timeout has already been recorded.
- A warning names all the sources that may be joined to one another. It's given when a timeout or an
  exit makes such a group, or adds to one.
- No drill starts if a controller takes over a minute to accept its list of switches.
- A switch that fails isn't tried again, and a controller that exits isn't restarted.
- A segment that may already be fed, through an unknown switch, is left alone. No switch is opened to
  part it from that one.
- A controller whose answer fits no command is stopped, and counts as having exited.
- Loops are allowed within one source's feeders. A file whose closed switches join two sources is
  refused.
- Sources and segments share one set of names. No name is blank or has control characters.
