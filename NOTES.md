# Notes

## Rules that must always hold

1. No segment is ever fed from two sources, even when a controller times out.
2. The faulted segment is never made live again.
3. A close is sent only after the opens that isolate it have been acknowledged. An unknown switch
   counts as closed for that.
4. A controller that times out has all its switches marked unknown until it reports again.
5. No command is sent to a controller whose process has exited.
6. The drill never cuts off a segment that has power, not even to make room.
7. Every segment that ends without power is listed.
8. No close is sent that could leave its source over capacity, however the unanswered commands turn
   out, and with several controllers working at once.
9. Without `--strict`, if every controller answers in time, the drill never ends while more switching
   of dead segments could safely restore another within capacity, apart from the crews' segments.
10. A crew's segment has no power at any point in a drill, however the unanswered commands turn out.
11. Every switch at a crew's segment that isn't known to be open at the end is listed, and the exit code
    is then never 0.
12. A controller whose answer or exit is waiting when the drill listens is never then said to have timed
    out, however many are waiting.

## Other rules

- The drill commands a controller even if it owns an open tie between two live feeders. If that one
  times out, the tie counts as closed, so the drill can't rule out two sources, though no segment
  really has two. It puts a warning in the timeline, and closes nothing there. `--strict` holds back
  any command whose timeout would show two sources, and leaves those segments dark.
- `--strict` closes in the same order as the default, and searches no other, even one that would
  restore more.
- No switch is opened to get around a silent controller's tie. The segments behind it are left alone.
- A drill with hundreds of feeders dead at once needn't be quick. One fault on 20,000 live segments
  takes seconds at most, unless a dead area has thousands of ties. With a handful of ties, each command
  takes about as long as with one.
- `--strict` needn't be quick while it holds back hundreds of opens.
- After a missed answer, the drill isolates further out, even if no close can follow.
- Only a command moves a switch. So one answer from a silent controller makes all its switches known
  again, and a controller that exits with nothing to answer leaves its switches as it reported them.
- Every segment but the faulted one counts as healthy. Unless it has a crew, it's picked up even if it
  was already dead in the file.
- Breakers are closed before ties, and otherwise switches are tried in the file's order. A close
  whose controller is busy keeps its turn for the segments that it would feed.
- The printed plan takes one command at a time. Controllers work at once, so even with no trouble the
  drill may reach a segment by another tie.
- No close is sent while any open is awaited. Once an open has timed out, it only holds up the
  closes that depend on it, or that would send power through it.
- An open that `--strict` holds back is treated like one that's stuck: the drill opens the next
  switches out, and restores what lies beyond them.
- A controller has one command at a time, and gets no other while it's silent.
- Pausing the output pauses the drill, and no pause counts against a controller, whose time starts when
  its command has left. An answer is only late if its timeout has already been recorded, and the drill
  doesn't end while an answer or an exit is waiting.
- A warning names all the sources that may be joined to one another. It's given when a timeout or an
  exit makes such a group, or adds to one.
- No drill starts if a controller takes over a minute to accept its list of switches.
- A switch that fails isn't tried again, and a controller that exits isn't restarted.
- A segment that may already be fed, through an unknown switch, is left alone. No switch is opened to
  part it from that one.
- A controller whose answer fits no command is stopped, and counts as having exited.
- Loops are allowed within one source's feeders. A file whose closed switches join two sources is
  refused.
- Sources and segments share one set of names. No name is blank or has control characters.

## Rules for crews

- A crew's segment has to be dead once protection has tripped. A `--crew` on one that still has power is
  refused, since rules 6 and 10 couldn't both hold.
- Each crew's segment is isolated as the fault is, and separately, even if no source could reach it. The
  opens for the fault and for all the crews go together, in the file's order.
- No close is sent if closed or unknown switches join either of its ends to a crew's segment.
- A crew's segment is isolated only if every switch at it is known to be open at the end. That goes for a
  crew on the faulted segment too. One that isn't isolated is still `crew at work` under "Left dark".
- Doubt beside a crew gets no warning in the timeline, and `--strict` holds nothing back for it. It's the
  same beside the fault.

## Rules for loads and capacities

- Segments fit a source if they, plus all that it may already feed, come to no more than its capacity.
  Unknown switches and unanswered closes count as closed.
- A source starts overloaded if it's over its capacity once protection has tripped. It keeps its
  segments, and takes nothing, not even a segment with no load.
- The file's order is the order of priority, even if a small load then keeps out a far larger one.
- A split may open switches that it later closes again.
- A close whose controller is busy also keeps its turn for its source's capacity.
- A dead area is only split when no answer is due, one open at a time, and only for closes that could
  be sent then. A file with no capacities is never split.
- So `--strict` doesn't split for a close that it's holding back. If one controller owns both ties to a
  dead area, that area stays dark, as it does without loads.
- Segments that can't be parted, because a switch is stuck or its controller is silent, has exited or
  is held back by `--strict`, go together or not at all. The drill splits at other switches instead.
- Segments that can't be parted from a switch that may yet open are left out of any part.
- If a split needs only an open that `--strict` holds back, the timeline ends by naming it. A close that
  doesn't fit isn't named there.
- A dark segment has `not enough spare capacity` if the drill would send it power, were it to go on from
  where it ended with no capacities, and with every further command succeeding.
- The Load figures count what the lists say. A segment that's listed as dark counts for no source. A
  figure begins `up to` even if the segment that may be dark has no load, and a source is OVERLOADED
  whenever its figure is above its capacity.
- `null` is refused for `loads` and `capacities`, and so is a number with a point or an exponent.
