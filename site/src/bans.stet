// The cells where a track may not have a bridge. One that it has there all the same is a braid.
import ./arms
import ./draft { Draft }
import ./grid { Cell, Grid }
import ./meetings
import ./stroke { Dab }
import ./track

// How many cells a nudge may move a bridge.
const bridge_play = 2

// The ink has two reasons to ban a bridge, and these are the cells for each.
pub type Bans { along_arms: Set<Cell>, pub readonly far_from_meetings: Set<Cell> }

pub fn Bans.new(dabs: [Dab], grid: Grid) -> Bans {
  claim every cell: Cell {
    if grid.has(cell) {
      result.far_from_meetings.has(cell) or meetings.is_near_one(cell, dabs, grid)
    }
  }

  Bans {
    along_arms: arms.cells_along(dabs, grid),
    far_from_meetings: meetings.cells_far_from(dabs, grid),
  }
}

pub fn Bans.cells(self) -> Set<Cell> { @along_arms.union(@far_from_meetings) }

pub fn Bans.braids_in(self, draft: Draft) -> List<Cell> {
  claim if draft.crowded.is_empty() and result.is_empty() {
    track.shares_none_of(draft.stops, @far_from_meetings)
  }

  claim every cell in result { track.visits(draft.stops, cell) }

  // In a crowded draft, a cell that's used twice is likelier to be a clash, except along an arm.
  track.shared_among(draft.stops, if draft.crowded.is_empty() { @cells() } else { @along_arms })
}

// The same cells, and also all that a nudge shouldn't move one of these bridges to.
pub fn Bans.pinning(self, bridges: [Cell], grid: Grid) -> Set<Cell> {
  far = grid.cells().filter(cell => bridges.all(it => {
    max((it.column - cell.column).abs(), (it.row - cell.row).abs()) > bridge_play
  }))

  Set.of(far).union(@cells())
}
