// What it means for a track or a route to follow a stroke. Nothing here runs on the page.
import ./grid { Cell, Grid, Move }
import ./routes { is_route }
import ./stroke { Point }
import ./track { Stop }

// The points that were sampled along a stroke, and the grid that it's being fitted to.
pub spec data Course { grid: Grid, samples: [Point] }

// A track follows a stroke if someone could walk it from end to end while the pen goes from the
// first sample to the last, with neither going back, and the two always in reach of each other.
pub spec fn Course.is_followed_by(self, stops: [Stop]) -> Bool { @is_stretch(stops, none, none) }

// The same for the part of a track between two stops, where none is that end of the stroke.
pub spec fn Course.is_stretch(self, stops: [Stop], from: Stop?, to: Stop?) -> Bool {
  stops.size > 0
    and begins_at(stops[0], from)
    and @ends_at(stops[stops.size - 1], to)
    and every i in 1..stops.size { @leads_to(stops[i - 1], stops[i]) }
}

pub spec fn begins_at(stop: Stop, from: Stop?) -> Bool {
  if from is some(first) { stop == first } else { stop.heading is none and stop.sample == 0 }
}

pub spec fn Course.ends_at(self, stop: Stop, to: Stop?) -> Bool {
  if to is some(last) {
    stop.cell == last.cell and stop.heading == last.heading and @can_wait(stop, last.sample)
  } else {
    @can_wait(stop, @samples.size - 1)
  }
}

pub spec fn Course.leads_to(self, stop: Stop, next: Stop) -> Bool {
  next.heading is some(heading)
    and next.cell == stop.cell.next(heading)
    and @can_wait(stop, next.sample)
}

// Whether the pen stays in reach of a stop while it goes on to a later sample.
pub spec fn Course.can_wait(self, stop: Stop, until: Int) -> Bool {
  stop.sample <= until
    and @grid.has(stop.cell)
    and every sample in stop.sample..=until { @is_in_reach(stop.cell, sample) }
}

// Whether a sample is within one and a half cells of the middle of a cell.
pub spec fn Course.is_in_reach(self, cell: Cell, sample: Int) -> Bool {
  opaque

  if not (0 <= sample < @samples.size) { return false }
  across = @samples[sample].x - (cell.column * @grid.pitch + @grid.pitch / 2)
  down = @samples[sample].y - (cell.row * @grid.pitch + @grid.pitch / 2)
  4 * (across * across + down * down) <= 9 * @grid.pitch * @grid.pitch
}

// Whether a route and a track go through the same cells in the same way.
pub spec fn is_along(stops: [Stop], start: Cell, moves: [Move]) -> Bool {
  stops.size == moves.size + 1 and stops[0].cell == start and every i in 0..moves.size {
    stops[i + 1].cell == moves[i].to and stops[i + 1].heading == moves[i].heading
  }
}

pub spec fn Course.is_followed_by_route(self, start: Cell, moves: [Move]) -> Bool {
  any stops: List<Stop> { is_along(stops, start, moves) and @is_followed_by(stops) }
}

// Whether a cell is on the grid, and in reach of some part of the stroke.
pub spec fn Course.passes(self, cell: Cell) -> Bool {
  @grid.has(cell) and any sample: Int { @is_in_reach(cell, sample) }
}

pub proof fn passes_the_cell_of_a_sample(course: Course, sample: Int) {
  require 0 <= sample < course.samples.size

  spec cell = course.samples[sample].cell(course.grid)
  claim course.passes(cell)

  spec pitch = course.grid.pitch
  spec across = course.samples[sample].x - (cell.column * pitch + pitch / 2)
  spec down = course.samples[sample].y - (cell.row * pitch + pitch / 2)
  prove -pitch <= across <= pitch and -pitch <= down <= pitch
  prove across * across <= pitch * pitch and down * down <= pitch * pitch
  prove course.is_in_reach(cell, sample)
}

pub proof fn a_track_stays_near_its_stroke(course: Course, stops: [Stop]) {
  require course.is_followed_by(stops)
  claim every i in 0..stops.size { course.passes(stops[i].cell) } by {
    prove course.is_in_reach(stops[i].cell, stops[i].sample)
  }
}

pub proof fn an_untangled_track_is_a_route(
  course: Course,
  stops: [Stop],
  start: Cell,
  moves: [Move],
) {
  require course.is_followed_by(stops) and track.is_untangled(stops)
  require is_along(stops, start, moves) and moves.size > 0
  claim is_route(course.grid, start, moves)

  a_track_stays_near_its_stroke(course, stops)
}
