// A draft of the route. A first track follows the stroke closely, and then each stretch that
// clashes is traced again while the rest holds still, until the strands have made room.
import ./budget { Budget, most_repairs_in_a_draft, samples_per_repair }
import ./following { Course }
import ./grid { Cell }
import ./tracer { Tracer }
import ./track { Stop }

// budget.stet says how a cost in repairs differs from the budget's steps.
pub data Draft { stops: List<Stop>, crowded: List<Cell>, cost_in_repairs: Int }

// How many cells on each side of a clash are traced again, in each round.
const spans = [4, 6, 3, 8, 5, 10, 4, 7, 12, 5, 9, 6]

// A knot is a stretch of `knot_stops` cells that stands for over twice its length of ink.
const knot_stops = 3
const knot_samples = 13

pub spec fn Draft.follows(self, course: Course) -> Bool {
  course.is_followed_by(@stops)
    and every cell in @crowded { course.passes(cell) }
    and (@crowded.size > 0 or track.is_untangled(@stops))
}

pub fn Draft.new(take tracer: Tracer, edit budget: Budget) -> Draft {
  spec course = old tracer.course()
  claim result.follows(course)
  claim result.crowded.size > 0 or track.shares_none_of(result.stops, old tracer.no_bridges)

  var stops = tracer.trace(none, none, Map(), edit budget)
  repairs = untangle(edit stops, edit tracer, edit budget)
  proof following.a_track_stays_near_its_stroke(course, stops)

  var crowded = snags(stops, tracer)
  for cell in knots(stops, tracer.samples.size) {
    invariant every marked in crowded { course.passes(marked) }

    crowded.add(cell)
  }

  cost_in_repairs = repairs + tracer.samples.size / samples_per_repair
  Draft { stops, crowded: crowded.keys(), cost_in_repairs }
}

// The cells where a track clashes, or has a bridge that it may not have.
fn snags(stops: [Stop], tracer: Tracer) -> Set<Cell> {
  claim if result.size == 0 {
    track.is_untangled(stops) and track.shares_none_of(stops, tracer.no_bridges)
  }

  claim every cell in result { track.visits(stops, cell) }

  var cells = track.clashes(stops)
  if not tracer.no_bridges.is_empty() { cells.extend(track.shared_among(stops, tracer.no_bridges)) }
  cells
}

// Returns how many repairs it made.
fn untangle(edit stops: List<Stop>, edit tracer: Tracer, edit budget: Budget) -> Int {
  proved require tracer.course().is_followed_by(stops)
  claim tracer.course() == old tracer.course() and tracer.course().is_followed_by(stops)
  claim identical(tracer.no_bridges, old tracer.no_bridges)

  var repairs = 0, clashes = snags(stops, tracer)
  for span in spans {
    if repairs >= most_repairs_in_a_draft { break }
    for cell in clashes { tracer.heat.get_or_insert(cell, 0) += 1 }
    var at = 0
    while at < stops.size and not budget.is_spent() {
      if clashes.has(stops[at].cell) {
        retrace(edit stops, tracer, at - span, at + span, edit budget)
        clashes = snags(stops, tracer)

        // Besides its search, a repair looks over the whole track.
        budget.spend(stops.size)
        repairs += 1
        at += span
      }

      at += 1
    }
  }

  repairs
}

// Traces the stretch between two stops again. If it runs past an end, that end may move too.
fn retrace(edit stops: List<Stop>, tracer: Tracer, first: Int, last: Int, edit budget: Budget) {
  proved require tracer.course().is_followed_by(stops) and first < stops.size and last >= 0
  claim tracer.course().is_followed_by(stops)

  stretch =
    tracer.trace(stops.get(first), stops.get(last), track.traffic(stops, first, last), edit budget)
  stops = stops[..max(first, 0)] + stretch + stops[min(last + 1, stops.size)..]
}

// The cells where the track has avoided a clash only by leaving out a curl or a scribble.
fn knots(stops: [Stop], sample_count: Int) -> List<Cell> {
  claim every cell in result { track.visits(stops, cell) }

  var cells = List<Cell>()
  for i, stop in stops {
    end = stops.get(i + knot_stops)?.sample else sample_count
    if end - stop.sample > knot_samples { cells.push((stops.get(i + 1) else stop).cell) }
  }

  cells
}
