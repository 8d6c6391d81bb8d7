// Finds a cheap track along a stroke, by Dijkstra's search. At each step either the pen goes on to
// its next sample, or the track goes on to a neighboring cell, and the two have to stay in reach.
import ./budget { Budget }
import ./following { Course, begins_at }
import ./grid { Cell, Grid, Heading }
import ./stroke { Point, center_of }
import ./track { Stop, Use }

// How far the track may be from the pen. Two diagonals that cross at the corner of a cell need just
// over √2 cells to be squared up into a bridge.
const half_cells_of_reach = 3

// Being one cell away from the aim costs 1, at each step.
const bend_cost = 0.1
const bridge_cost = 1.5
const clash_cost = 8.0

// How far back a track looks for cells that it has just been through.
const lookback = 20

// A track has to stay in reach of each sample, and is cheapest if it keeps to that sample's aim.
// `heat` counts the times that each cell has had a clash, which makes the next one there dearer.
// In the cells of `no_bridges`, even a bridge is a clash.
pub data Tracer {
  grid: Grid,
  samples: List<Point>,
  aims: List<Point>,
  no_bridges: Set<Cell> = Set(),
  heat: Map<Cell, Int> = Map(),
}

pub spec fn Tracer.course(self) -> Course { Course { grid: @grid, samples: @samples } }

// The tracks that a search has tried form a tree, in which `previous` is an index.
type Branch { stop: Stop, previous: Int? }

// A track that the search may go on with. It has ended if `is_done`.
type Lead { cost: F64, branch: Int, sample: Int, is_done: Bool = false }

type Search {
  from: Stop?,
  may_end: Bool,
  traffic: Map<Cell, List<Use>>,
  branches: List<Branch> = [],
  leads: Heap<Lead> = Heap(),
}

// The stops that a search has gone on from. A Set would do, but a scribble would wait for it.
// Each sample from `first` on has a mask of 5 by 5 cells, for each of the 5 ways to be in one.
type Seen { first: Int, masks: List<u32> }

fn Seen.new(first: Int) -> Seen { Seen { first, masks: [] } }

// Returns false if the stop was there already. `middle` is the cell that its sample is in.
fn Seen.add(edit self, stop: Stop, middle: Cell) -> Bool {
  at = 5 * (stop.sample - @first) + (stop.heading.map(heading => Int(heading)) else 4)
  bit = u32(1) << (5 * (stop.cell.row - middle.row + 2) + stop.cell.column - middle.column + 2)
  while @masks.size <= at { @masks.push(0) }
  is_new = (@masks[at] & bit) == 0
  @masks[at] |= bit
  is_new
}

// Every track that a search holds has followed the stroke so far.
spec fn Search.is_on_course(self, course: Course) -> Bool {
  every branch in @branches { @can_hold(course, branch) }
    and every lead in @leads.items() { @can_pursue(course, lead) }
}

spec fn Search.extends(self, earlier: Search) -> Bool {
  @from == earlier.from
    and @may_end == earlier.may_end
    and @branches.size >= earlier.branches.size
    and every i in 0..earlier.branches.size { @branches[i] == earlier.branches[i] }
}

spec fn Search.can_hold(self, course: Course, branch: Branch) -> Bool {
  if branch.previous is some(at) {
    0 <= at < @branches.size and course.leads_to(@branches[at].stop, branch.stop)
  } else {
    begins_at(branch.stop, @from)
  }
}

spec fn Search.can_pursue(self, course: Course, lead: Lead) -> Bool {
  0 <= lead.branch < @branches.size
    and course.can_wait(@branches[lead.branch].stop, lead.sample)
    and (not lead.is_done or (@may_end and lead.sample == course.samples.size - 1))
}

// A track between two stops that keeps clear of `traffic` if it can. It includes them both. With
// no `from` or no `to`, it's free to choose a cell at that end of the stroke.
pub fn Tracer.trace(
  self,
  from: Stop?,
  to: Stop?,
  take traffic: Map<Cell, List<Use>>,
  edit budget: Budget,
) -> List<Stop> {
  claim @course().is_stretch(result, from, to)

  var search = Search { from, may_end: to is none, traffic }, seen = Seen(from?.sample else 0)
  for stop in @first_stops(from) {
    invariant search.is_on_course(@course())
      and search.from == from
      and search.may_end == (to is none)

    search.branch(stop, none, @strain(stop.cell, stop.sample) else continue)
  }

  // A track may always clash, or turn right round, so there's no stroke that it can't follow.
  loop {
    invariant search.is_on_course(@course())
      and search.from == from
      and search.may_end == (to is none)

    lead = search.leads.pop(is_cheaper) else panic("the track lost the stroke")
    here = Stop { ..search.branches[lead.branch].stop, sample: lead.sample }
    if lead.is_done or to == here {
      budget.spend(search.branches.size)
      return @stops_to(search, lead.branch)
    }

    if not seen.add(here, @samples[here.sample].cell(@grid)) { continue }
    @extend(edit search, lead, here)
  }
}

fn Tracer.first_stops(self, from: Stop?) -> List<Stop> {
  claim every stop in result { begins_at(stop, from) }

  if from is some(stop) { return [stop] }
  middle = @samples[0].cell(@grid)
  List.filled_by(9, i => {
    cell = Cell { column: middle.column + i % 3 - 1, row: middle.row + i / 3 - 1 }
    Stop { cell, heading: none, sample: 0 }
  })
}

fn Tracer.extend(self, edit search: Search, lead: Lead, here: Stop) {
  proved require search.is_on_course(@course())
    and search.can_pursue(@course(), lead)
    and not lead.is_done
  proved require here == Stop { ..search.branches[lead.branch].stop, sample: lead.sample }
  claim search.is_on_course(@course()) and search.extends(old search)

  if @strain(here.cell, here.sample + 1) is some(strain) {
    search.add(Lead { ..lead, cost: lead.cost + strain, sample: here.sample + 1 })
  }

  others = search.other_uses(lead.branch)
  if search.may_end and here.sample == @samples.size - 1 {
    search.add(Lead { ..lead, cost: lead.cost + @toll(here.cell, :whole, others), is_done: true })
  }

  for heading in Heading.all {
    invariant search.is_on_course(@course()) and search.extends(old search)

    next = Stop { ..here, cell: here.cell.next(heading), heading }
    strain = @strain(next.cell, here.sample) else continue
    toll = @toll(here.cell, track.use_of(here.heading, heading), others)
    search.branch(next, lead.branch, lead.cost + strain + toll)
  }
}

// What it costs to be in a cell while the pen is at a sample, or none if that's out of reach.
fn Tracer.strain(self, cell: Cell, sample: Int) -> F64? {
  claim (result is not none) == (@grid.has(cell) and @course().is_in_reach(cell, sample))

  if not @grid.has(cell) { return none }
  center = center_of(cell, @grid)
  squared = center.squared_distance_to(try @samples.get(sample))
  reach = half_cells_of_reach * @grid.pitch / 2
  if squared > reach * reach { return none }
  cells_away = center.distance_to(@aims[sample]) / F64(@grid.pitch)
  cells_away * cells_away
}

// What it costs to use a cell that may have other uses. A clash is cheaper if this track goes
// straight through it, since the other can then be moved to make it a bridge.
fn Tracer.toll(self, cell: Cell, use: Use, others: [Use]) -> F64 {
  if others.is_empty() {
    return if use == :whole { bend_cost } else { 0.0 }
  }

  if others is [other] and track.make_a_bridge(use, other) and not @no_bridges.has(cell) {
    return bridge_cost
  }

  toll = clash_cost * F64(others.size + (@heat.get(cell) else 0))
  if use == :whole { 1.5 * toll } else { toll }
}

fn is_cheaper(one: Lead, other: Lead) -> Bool { one.cost < other.cost }

fn Search.add(edit self, lead: Lead) { @leads.push(lead, is_cheaper) }

fn Search.branch(edit self, stop: Stop, previous: Int?, cost: F64) {
  @add(Lead { cost, branch: @branches.size, sample: stop.sample })
  @branches.push(Branch { stop, previous })
}

// How the cell at the tip of a branch is used already, by the traffic or by the branch itself.
fn Search.other_uses(self, branch: Int) -> List<Use> {
  var later = @branches[branch]
  cell = later.stop.cell
  var uses = copy (@traffic.get(cell) else [])
  for _ in 0..lookback {
    earlier = @branches[later.previous else break]
    if earlier.stop.cell == cell {
      uses.push(track.use_of(earlier.stop.heading, later.stop.heading))
    }

    later = earlier
  }

  uses
}

fn Tracer.stops_to(self, search: Search, branch: Int) -> List<Stop> {
  proved require search.is_on_course(@course()) and 0 <= branch < search.branches.size
  claim result.last() == search.branches[branch].stop and begins_at(result[0], search.from)
  claim every i in 1..result.size { @course().leads_to(result[i - 1], result[i]) }

  var stops: List<Stop> = [search.branches[branch].stop], at = branch
  while search.branches[at].previous is some(previous) {
    invariant 0 <= at < search.branches.size and stops.last() == search.branches[at].stop
    invariant every i in 1..stops.size { @course().leads_to(stops[i], stops[i - 1]) }

    at = previous
    stops.push(search.branches[at].stop)
  }

  stops.reversed()
}
