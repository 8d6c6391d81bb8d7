// Someone's attempt at a maze. Its `trail` runs from the entrance to the pencil's tip, and going
// back along it rubs it out.
import ./grid { Cell, Heading, Move }
import ./passages { Passages }
import ./walks

pub type Pencil { pub readonly trail: List<Move> }

pub fn Pencil.new() -> Pencil { Pencil { trail: [] } }

pub fn Pencil.tip(self, passages: Passages) -> Cell { @trail.last()?.to else passages.entrance }

// Returns false, and stays put, if there's a wall or a bridge's rail in the way.
pub fn Pencil.step(edit self, passages: Passages, heading: Heading) -> Bool {
  claim if walks.is_walk(passages, old @trail) { walks.is_walk(passages, @trail) }

  move = @tip(passages).move(heading)
  if @trail.last() is some(last) {
    if heading == last.heading.opposite() {
      @trail.truncate(@trail.size - 1)
      return true
    }

    if heading != last.heading and passages.is_bridge(last.to) { return false }
  }

  if not passages.is_open(move) { return false }
  @trail.push(move)
  true
}

// Goes to a cell, if there's a way on which every step gets nearer to it. That keeps up with a
// quick drag, but doesn't find the way round a wall for anyone.
pub fn Pencil.slide_to(edit self, passages: Passages, cell: Cell) -> Bool {
  tip = @tip(passages)
  if tip == cell { return true }
  for heading in Heading.all {
    if steps_between(tip.next(heading), cell) > steps_between(tip, cell) { continue }
    var further = copy self
    if further.step(passages, heading) and further.slide_to(passages, cell) {
      self = further
      return true
    }
  }

  false
}

// Rubs out the trail back to a cell, if that's on it.
pub fn Pencil.back_to(edit self, passages: Passages, cell: Cell) {
  if cell == passages.entrance { @trail.clear() }
  if @trail.find_last_where(move => move.to == cell) is some(at) { @trail.truncate(at + 1) }
}

fn steps_between(one: Cell, other: Cell) -> Int {
  (one.column - other.column).abs() + (one.row - other.row).abs()
}
