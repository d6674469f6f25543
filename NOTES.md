# Notes

## Open question for the owner

**What should happen when a controller that owns an open tie times out?** The spec marks all of its
switches unknown, counts unknown as possibly closed, and allows no segment two sources under those
states. But a tie between two live feeders then counts as closed, though nobody has touched it. All
three can only hold if such a controller is never sent a command, and then a fault on its feeder
can't even be isolated.

Both answers are built, and the question is which should be the default.

- By default the drill does command it, since otherwise a fault on any feeder that owns a tie gets no
  switching at all. No close is sent that would give a segment two sources under the spec's states,
  and no segment ever really has two. But a timeout alone can leave the drill unable to rule it out.
  It then puts a warning in the timeline, and closes nothing there.
- `--strict` keeps the spec to the letter. It holds back any command whose timeout would show two
  sources, and leaves those segments dark. `--fault e1` on examples/town.json shows the difference.

## Rules that must always hold

1. No segment is ever fed from two sources, even when a controller times out.
2. The faulted segment is never made live again.
3. A close is sent only after the opens that isolate it have been acknowledged. An unknown switch
   counts as closed for that.
4. A controller that times out has all its switches marked unknown until it reports again.
5. No command is sent to a controller whose process has exited.
6. The drill never cuts off a segment that has power.
7. Every segment that ends without power is listed.
