# Notes

## Open question for the owner

**What should happen when a controller that owns an open tie times out?** The spec marks all of its
switches unknown, counts unknown as possibly closed, and allows no segment two sources under those
states. But a tie between two live feeders then counts as closed, though nobody has touched it. All
three can only hold if such a controller is never sent a command, and then a fault on its feeder
can't even be isolated.

So the drill does command it. No close is sent that would give a segment two sources under the
spec's states, and no segment ever really has two, but a timeout alone can leave the drill unable to
rule it out. It then says so in the timeline, and closes nothing there.

## Rules that must always hold

1. No segment is ever fed from two sources, even when a controller times out.
2. The faulted segment is never made live again.
3. A close is sent only after the opens that isolate it have been acknowledged. An unknown switch
   counts as closed for that.
4. A controller that times out has all its switches marked unknown until it reports again.
5. No command is sent to a controller whose process has exited.
6. The drill never cuts off a segment that has power.
7. Every segment that ends without power is listed.
