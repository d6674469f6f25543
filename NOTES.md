# Notes

## Rules that must always hold

1. No segment is ever fed from two sources, even when a controller times out.
2. The faulted segment is never made live again.
3. A close is sent only after the opens that isolate it have been acknowledged. An unknown switch
   counts as closed for that.
4. A controller that times out has all its switches marked unknown until it reports again.
5. No command is sent to a controller whose process has exited.
6. The drill never cuts off a segment that has power, not even to make room.
7. Every segment that ends without power is listed.
8. No close is sent that could leave its source over capacity, however the unanswered commands turn
   out, and with several controllers working at once.
9. Without `--strict`, if every controller answers in time, the drill never ends while more switching
   of dead segments could safely restore another within capacity, apart from the crews' segments.
10. A crew's segment has no power at any point in a drill, however the unanswered commands turn out.
11. Every switch at a crew's segment that isn't known to be open at the end is listed, and the exit code
    is then never 0.
12. A controller whose answer or exit is waiting when the drill listens is never then said to have timed
    out, however many are waiting.

## Other rules

These are the ones that neither SPEC.md nor README.md gives.

### Switching

- Every segment but the faulted one counts as healthy. Unless it has a crew, it's picked up even if it
  was already dead in the file.
- The opens for the fault and for all the crews go together, in the file's order. A crew's segment is
  isolated even if no source could reach it.
- After a missed answer, the drill isolates further out, even if no close can follow.
- No close is sent while any open is awaited. Once an open has timed out, it only holds up the
  closes that depend on it, or that would send power through it.
- No close is sent if closed or unknown switches join either of its ends to a crew's segment.
- A close whose controller is busy keeps its turn, both for the segments that it would feed and for its
  source's capacity.
- Segments that may already be fed through an unknown switch, such as a silent controller's tie, are left
  alone. No switch is opened to part them from it, or to get around it.
- A warning is given when a timeout or an exit makes a group of sources that may be joined, or adds to one,
  and names them all. Doubt beside the fault or a crew gets none, and `--strict` holds nothing back for it.
- `--strict` closes in the usual order, even if another would restore more. It treats an open that it holds
  back like one that's stuck: it opens the next switches out, and restores what lies beyond them. It doesn't
  split for a close that it holds back, so a dead area stays dark if one controller owns both its ties. If a
  split needs only an open that it holds back, the timeline ends by naming that open.

### Controllers

- No drill starts if a controller takes over a minute to accept its list of switches.
- A controller has one command at a time, gets no other while it's silent, and isn't restarted if it exits.
- One answer from a silent controller makes all its switches known again. One that exits with nothing to
  answer leaves its switches as it reported them.
- Pausing the output pauses the drill, and no pause counts against a controller, whose time starts when
  its command has left. An answer is only late if its timeout has already been recorded, and the drill
  doesn't end while an answer or an exit is waiting.

### Loads and capacities

- `null` is refused for `loads` and `capacities`, and so is a number with a point or an exponent.
- A source starts overloaded if it's over its capacity once protection has tripped. It keeps its
  segments, and takes nothing, not even a segment with no load.
- The file's order is the order of priority, even if a small load then keeps out a far larger one.
- A dead area is only split when no answer is due, one open at a time, and only for closes that could
  be sent then. A split may open switches that it later closes again. A file with no capacities is never split.
- Segments that can't be parted, because a switch is stuck or its controller is silent, has exited or
  is held back by `--strict`, go together or not at all, and the drill splits at other switches instead.
  Those that can't be parted from a switch that may yet open are left out of any part.
- A close that doesn't fit is never named as held back.
- A dark segment has `not enough spare capacity` if the drill would send it power, were it to go on from
  where it ended with no capacities, and with every further command succeeding.
- The Load figures count what the lists say. A segment that's listed as dark counts for no source. A
  figure begins `up to` even if the segment that may be dark has no load, and a source is OVERLOADED
  whenever its figure is above its capacity.

### Speed

- One fault on 20,000 live segments takes seconds at most, and with a handful of ties each command takes
  about as long as with one. A drill needn't be quick if hundreds of feeders are dead at once, a dead area
  has thousands of ties, or `--strict` holds back hundreds of opens.
