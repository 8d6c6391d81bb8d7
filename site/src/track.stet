// A track is a draft of the route, which may still run into itself.
import ./grid { Cell, Heading }

// A cell of the track. `heading` is the way it's entered, which is none for the first, and
// `sample` is how far along the stroke the pen has come by then.
pub data Stop { cell: Cell, heading: Heading?, sample: Int }

// How a track uses a cell. To bend or end in it takes the whole cell.
pub type Use = horizontal | vertical | whole

pub fn use_of(way_in: Heading?, way_out: Heading?) -> Use {
  heading = way_in else return :whole
  if way_out != heading { return :whole }
  if heading.is_horizontal() { :horizontal } else { :vertical }
}

pub fn make_a_bridge(one: Use, other: Use) -> Bool {
  one != :whole and other != :whole and one != other
}

// The uses of each cell, leaving out the stops in `skip_from..skip_to`.
pub fn traffic(stops: [Stop], skip_from: Int = 0, skip_to: Int = 0) -> Map<Cell, List<Use>> {
  var uses = Map<Cell, List<Use>>()
  for i, stop in stops {
    if skip_from <= i < skip_to { continue }
    uses.get_or_insert(stop.cell, []).push(use_of(stop.heading, stops.get(i + 1)?.heading))
  }

  uses
}

// The cells where the track meets itself, and a bridge won't do.
pub fn clashes(stops: [Stop]) -> Set<Cell> {
  var cells = Set<Cell>()
  for cell, uses in traffic(stops) {
    if uses.size > 2 or (uses is [one, other] and not make_a_bridge(one, other)) { cells.add(cell) }
  }

  cells
}
