// A track is a draft of the route, which may still run into itself.
import ./grid { Cell, Heading }

// A cell of the track. `heading` is the way it's entered, which is none for the first, and
// `sample` is how far along the stroke the pen has come by then.
pub data Stop { cell: Cell, heading: Heading?, sample: Int }

// How a track uses a cell. To bend or end in it takes the whole cell.
pub type Use = horizontal | vertical | whole

pub fn use_of(way_in: Heading?, way_out: Heading?) -> Use {
  heading = way_in else return :whole
  if way_out != heading { return :whole }
  if heading.is_horizontal() { :horizontal } else { :vertical }
}

pub fn make_a_bridge(one: Use, other: Use) -> Bool {
  one != :whole and other != :whole and one != other
}

pub spec fn use_at(stops: [Stop], i: Int) -> Use {
  use_of(stops.get(i)?.heading, stops.get(i + 1)?.heading)
}

pub spec fn visits(stops: [Stop], cell: Cell) -> Bool {
  any stop in stops { stop.cell == cell }
}

// Whether the track meets itself only at bridges.
pub spec fn is_untangled(stops: [Stop]) -> Bool {
  every later in 0..stops.size {
    every earlier in 0..later {
      if stops[earlier].cell == stops[later].cell {
        make_a_bridge(use_at(stops, earlier), use_at(stops, later))
      }
    }
  }
}

// Whether the track goes through each of `cells` once at most.
pub spec fn shares_none_of(stops: [Stop], cells: Set<Cell>) -> Bool {
  every later in 0..stops.size {
    every earlier in 0..later {
      if stops[earlier].cell == stops[later].cell { not cells.has(stops[later].cell) }
    }
  }
}

// Whether `uses` has the first `count` stops, as far as `clashes` needs to know.
spec fn has_counted(uses: Map<Cell, List<Use>>, stops: [Stop], count: Int) -> Bool {
  count <= stops.size and every later in 0..count {
    uses.get(stops[later].cell) is some(found)
      and (found.size > 1 or found == [use_at(stops, later)])
      and every earlier in 0..later {
        if stops[earlier].cell == stops[later].cell {
          found.size > 2 or found == [use_at(stops, earlier), use_at(stops, later)]
        }
      }
  }
}

// The uses of each cell, leaving out the stops in `skip_from..skip_to`.
pub fn traffic(stops: [Stop], skip_from: Int = 0, skip_to: Int = 0) -> Map<Cell, List<Use>> {
  claim if skip_from == skip_to { has_counted(result, stops, stops.size) }
  claim every cell, _ in result { visits(stops, cell) }

  var uses = Map<Cell, List<Use>>()
  for i, stop in stops {
    invariant if skip_from == skip_to { has_counted(uses, stops, i) }

    if skip_from <= i < skip_to { continue }
    uses.get_or_insert(stop.cell, []).push(use_of(stop.heading, stops.get(i + 1)?.heading))
  }

  uses
}

// The cells where the track meets itself, and a bridge won't do.
pub fn clashes(stops: [Stop]) -> Set<Cell> {
  claim if result.size == 0 { is_untangled(stops) }
  claim every cell in result { visits(stops, cell) }

  all_uses = traffic(stops)
  var cells = Set<Cell>()
  for cell, uses in all_uses {
    invariant every done, its_uses in all_uses {
      _rest.has(done) or cells.has(done) or not is_clash(its_uses)
    }

    if is_clash(uses) { cells.add(cell) }
  }

  cells
}

fn is_clash(uses: [Use]) -> Bool {
  uses.size > 2 or (uses is [one, other] and not make_a_bridge(one, other))
}

// The stops that a track is at, while the pen goes from one sample to another.
pub fn during(stops: [Stop], from: Int, to: Int) -> [Stop] {
  first = max(stops.partition_point(stop => stop.sample < from) - 1, 0)
  stops[first..stops.partition_point(stop => stop.sample <= to)]
}

// The two stops of each cell that a track goes through twice.
pub fn bridges(stops: [Stop]) -> List<(Stop, Stop)> {
  var earlier = Map<Cell, Stop>(), found = List<(Stop, Stop)>()
  for stop in stops {
    if earlier.get(stop.cell) is some(first) { found.push((first, stop)) }
    earlier[stop.cell] = stop
  }

  found
}

// Those of `cells` that a track goes through twice.
pub fn shared_among(stops: [Stop], cells: Set<Cell>) -> List<Cell> {
  claim if result.size == 0 { shares_none_of(stops, cells) }
  claim every cell in result { visits(stops, cell) }

  traffic(stops).filter((cell, uses) => uses.size > 1 and cells.has(cell)).keys()
}
