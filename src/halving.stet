// Finds a switch that parts a dead area between two sources, in one walk of each area.
import ./network { Network, NodeId, SwitchId }
import ./snapshot { Snapshot }
import ./survey { Offer, Survey }

// The first switch in the file that parts a dead area in two, where each half would fit by a close
// of its own, from two different sources. `can_open` says which switches may be chosen.
pub fn first_halving(grid: Network, survey: Survey, can_open: [Bool]) -> SwitchId? {
  claim if result is some(id) { can_open.get(id) == true }

  offers = offers_worth_sharing(survey)
  if offers.is_empty() { return none }

  var takers = List.filled(grid.nodes.size, Takers {})
  for offer in offers { takers[offer.segment].add(offer) }

  var positions: List<Int?> = List.filled(grid.nodes.size, none), found = List<SwitchId>()
  for offer in offers {
    start = offer.segment
    if positions[start] is not none { continue }
    if not survey.is_settled(survey.snapshot.areas, start) { continue }
    found.extend(halvings(walk_area(grid, survey, takers, start, edit positions)))
  }

  found.filter(id => can_open[id]).min()
}

// The offers into areas that two sources have room for between them. No other area needs a walk.
fn offers_worth_sharing(survey: Survey) -> List<Offer> {
  Snapshot { areas, area_loads, .. } = survey.snapshot
  var by_area = Map<Size, Takers>()
  for offer in survey.offers {
    by_area.get_or_insert(areas.island(offer.segment), Takers {}).add(offer)
  }

  survey.offers.filter(offer => {
    area = areas.island(offer.segment)
    some(Takers { best: some(best), next: some(next) }) = by_area.get(area) else return false
    area_loads[area] - best.spare <= next.spare
  })
}

// The two sources with the most to spare, of those that have a close into some segments. If any two
// sources can share an area, two of these can.
data Takers { best: Offer? = none, next: Offer? = none }

fn Takers.add(edit self, offer: Offer?) {
  new = offer else return
  if @best?.source == new.source { return }
  if @best is some(best) and best.spare >= new.spare {
    if @next is some(next) and next.spare >= new.spare { return }
    @next = new
  } else {
    @next = replace(edit @best, new)
  }
}

fn Takers.with_those(take self, other: Takers) -> Takers {
  @add(other.best)
  @add(other.next)
  self
}

fn can_share(near: Takers, near_load: Int, far: Takers, far_load: Int) -> Bool {
  for first in [near.best, near.next] {
    for second in [far.best, far.next] {
      (some(a), some(b)) = (first, second) else continue
      if a.source != b.source and near_load <= a.spare and far_load <= b.spare { return true }
    }
  }

  false
}

// Some segments that come together in a depth-first walk.
data Branch {
  entry: (Int, SwitchId)?,  // The position that the walk came from, and the switch that it came by.
  size: Int,
  load: Int,
  takers: Takers,
  earliest: Int,  // The first position that it's joined to, by any switch but the entry.
}

// Returns a branch for each segment of the area, in depth-first order, and fills in its position.
fn walk_area(
  grid: Network,
  survey: Survey,
  takers: [Takers],
  start: NodeId,
  edit positions: [Int?],
) -> List<Branch> {
  var walk = List<Branch>(), stack: List<(NodeId, (Int, SwitchId)?)> = [(start, none)]
  while stack.pop() is some((node, entry)) {
    if positions[node] is not none { continue }
    at = walk.size
    positions[node] = at
    var earliest = at
    for id in grid.switches_at[node] {
      if survey.snapshot.states[id] is :open or entry?.1 == id { continue }
      neighbour = grid.switches[id].other_end(node)
      match positions[neighbour] {
        some(position) => earliest = min(earliest, position)
        none => stack.push((neighbour, (at, id)))
      }
    }

    walk.push(Branch { entry, size: 1, load: grid.loads[node], takers: takers[node], earliest })
  }

  walk
}

// The switches that part the area between two sources. From the end of the walk back, each branch
// grows to hold all that the walk reached by way of it, which is a run of the walk.
fn halvings(take walk: List<Branch>) -> List<SwitchId> {
  total = walk.sum(branch => branch.load)

  // The takers of all the segments before each position, and of all those from it on.
  var before = List.filled(walk.size + 1, Takers {}), after = List.filled(walk.size + 1, Takers {})
  for at, branch in walk { before[at + 1] = before[at].with_those(branch.takers) }
  for at, branch in reverse walk { after[at] = after[at + 1].with_those(branch.takers) }

  var found = List<SwitchId>()
  for at in reverse 0..walk.size {
    branch = walk[at]
    (from, switch) = branch.entry else continue
    rest = before[at].with_those(after[at + branch.size])
    is_only_way_in = branch.earliest == at
    if is_only_way_in and can_share(branch.takers, branch.load, rest, total - branch.load) {
      found.push(switch)
    }

    edit parent = walk[from]
    parent.size += branch.size
    parent.load += branch.load
    parent.takers = parent.takers.with_those(branch.takers)
    parent.earliest = min(parent.earliest, branch.earliest)
  }

  found
}
