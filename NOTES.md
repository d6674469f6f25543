# Notes

## Open question for the owner

**What should happen when a controller that owns an open tie times out?** The spec marks all of its
switches unknown, counts unknown as possibly closed, and allows no segment two sources under those
states. But a tie between two live feeders then counts as closed, though nobody has touched it. All
three can only hold if such a controller is never sent a command, and then a fault on its feeder
can't even be isolated.

Both answers are built, and the question is which should be the default.

- By default the drill does command it, since otherwise a fault on any feeder that owns a tie gets no
  switching at all. No close is sent that would give a segment two sources under the spec's states,
  and no segment ever really has two. But a timeout alone can leave the drill unable to rule it out.
  It then puts a warning in the timeline, and closes nothing there.
- `--strict` keeps the spec to the letter. It holds back any command whose timeout would show two
  sources, and leaves those segments dark. `--fault e1` on examples/town.json shows the difference.

## Rules that must always hold

1. No segment is ever fed from two sources, even when a controller times out.
2. The faulted segment is never made live again.
3. A close is sent only after the opens that isolate it have been acknowledged. An unknown switch
   counts as closed for that.
4. A controller that times out has all its switches marked unknown until it reports again.
5. No command is sent to a controller whose process has exited.
6. The drill never cuts off a segment that has power.
7. Every segment that ends without power is listed.

## Other rules

- Only a command moves a switch. So one answer from a silent controller makes all its switches known
  again, and a controller that exits with nothing to answer leaves its switches as it reported them.
- Every segment but the faulted one counts as healthy, and is picked up even if it was already dead
  in the file. Sources have no limit on their load.
- Breakers are closed before ties, and otherwise switches are tried in the file's order. A close
  whose controller is busy keeps its turn for the segments that it would feed.
- The printed plan takes one command at a time. Controllers work at once, so even with no trouble the
  drill may reach a segment by another tie.
- No close is sent while any open is awaited. Once an open has timed out, it only holds up the
  closes that depend on it, or that would send power through it.
- An open that `--strict` holds back is treated like one that's stuck: the drill opens the next
  switches out, and restores what lies beyond them.
- A controller has one command at a time, and gets no other while it's silent.
- A switch that fails isn't tried again, and a controller that exits isn't restarted.
- A segment that may already be fed, through an unknown switch, is left alone. No switch is opened to
  part it from that one.
- A controller whose answer fits no command is stopped, and counts as having exited.
- Loops are allowed within one source's feeders. A file whose closed switches join two sources is
  refused.
- Sources and segments share one set of names. No name is blank or has control characters.
