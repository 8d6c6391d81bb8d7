// The places where the ink crosses or touches itself, which are all that a bridge may stand for.
import ./grid { Cell, Grid }
import ./stroke { Dab, Point, center_of }
import ./touches { DabIndex, touch }

// The two sides of a corner have parted once they're this far apart. On a phone, rounding to
// its pixels can take them from touching to twice that, and back.
const parted = 3 * touch

// A doubled arm takes this many dabs, out and back. Where it forks, its two strands are well apart
// after `fork_dabs` more. The sides of a corner that touch for as long can't part as quickly.
const arm_dabs = 60
const fork_dabs = 15
const well_apart = 6 * touch

// How far a bridge may be from where two strands meet. That's three cells, less a little, since
// they still touch a little way beyond that place.
pub fn bridge_reach(grid: Grid) -> Int { 3 * grid.pitch - 3 * touch }

// Whether the middle of a cell is within three cells of a meeting.
pub spec fn is_near_one(cell: Cell, dabs: [Dab], grid: Grid) -> Bool {
  any place in meetings(dabs) { place.is_within(3 * grid.pitch, center_of(cell, grid)) }
}

// The cells that are too far from any meeting to have a bridge.
pub fn cells_far_from(dabs: [Dab], grid: Grid) -> Set<Cell> {
  claim every cell: Cell {
    if grid.has(cell) { result.has(cell) or is_near_one(cell, dabs, grid) }
  }

  places = meetings(dabs)
  Set.of(grid.cells().filter(cell => {
    center = center_of(cell, grid)
    not places.any(place => place.is_within(bridge_reach(grid), center))
  }))
}

// Where the pen touches earlier ink. The two sides of a corner touch too, but that isn't a meeting.
fn meetings(dabs: [Dab]) -> List<Point> {
  var found = Set<Point>(), inked = DabIndex()

  // Where the ink that's joined to the pen begins. After a corner, this slides back along the other
  // side, until the two have parted.
  var joined = 0
  for at, dab in dabs {
    while joined > 0 and dabs[joined - 1].point.is_within(parted, dab.point) { joined -= 1 }
    while not dabs[joined].point.is_within(parted, dab.point) { joined += 1 }
    touched = inked.touching(dab.point)
    earliest = touched.min() else at
    if earliest < joined or is_fork(dabs, earliest, at) { found.add(dab.point) }

    // Only the earliest dab counts, so each point needs just its first.
    if not touched.any(it => dabs[it].point == dab.point) { inked.add(at, dab.point) }
  }

  found.keys()
}

// Whether two dabs that touch are at the foot of a doubled arm, where its strands go their own
// ways. Their ink is still joined there, as a corner's is, so nothing else would tell them apart.
fn is_fork(dabs: [Dab], earlier: Int, later: Int) -> Bool {
  before = dabs.get(earlier - fork_dabs) else return false
  after = dabs.get(later + fork_dabs) else return false
  later - earlier >= arm_dabs and not before.point.is_within(well_apart, after.point)
}
