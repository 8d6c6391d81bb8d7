// The solver's pencil. Its `trail` runs from the entrance to its tip, and going back along that
// rubs it out.
import ./grid { Cell, Heading, Move }
import ./passages { Passages }
import ./walks { is_walk }

// How many steps the pencil may slide at once, unless they're in a straight line.
const longest_winding_slide = 4

pub type Pencil { pub readonly trail: List<Move> }

pub fn Pencil.new() -> Pencil { Pencil { trail: [] } }

pub fn Pencil.tip(self, passages: Passages) -> Cell { @trail.last()?.to else passages.entrance }

spec fn end_of(passages: Passages, trail: [Move]) -> Cell {
  trail.last()?.to else passages.entrance
}

// The trail that a step would leave, if nothing were in its way.
pub spec fn stepped(passages: Passages, trail: [Move], heading: Heading) -> [Move] {
  if trail.last()?.heading == heading.opposite() {
    trail[..trail.size - 1]
  } else {
    trail + [end_of(passages, trail).move(heading)]
  }
}

// Returns false, and stays put, if there's a wall or a bridge's rail in the way.
pub fn Pencil.step(edit self, passages: Passages, heading: Heading) -> Bool {
  proved require is_walk(passages, @trail)
  claim is_walk(passages, @trail)

  spec wanted = stepped(passages, old @trail, heading)
  claim result == is_walk(passages, wanted)
  claim if result { @trail == wanted } else { @trail == old @trail }
  claim if result { @tip(passages) == (old @tip(passages)).next(heading) }

  move = @tip(passages).move(heading)
  if @trail.last() is some(last) {
    if heading == last.heading.opposite() {
      @trail.truncate(@trail.size - 1)
      return true
    }

    if heading != last.heading and passages.is_bridge(last.to) { return false }
  }

  if not passages.is_open(move) { return false }
  @trail.push(move)
  true
}

spec fn distance(one: Cell, other: Cell) -> Int {
  (one.column - other.column).abs() + (one.row - other.row).abs()
}

// Whether a cell is `steps` from a trail's end, and the pencil could get there in as few.
spec fn can_reach(passages: Passages, trail: [Move], cell: Cell, steps: Int) -> Bool {
  decreases max(steps, 0)

  if distance(end_of(passages, trail), cell) != steps { return false }
  steps == 0 or any heading: Heading {
    is_walk(passages, stepped(passages, trail, heading))
      and can_reach(passages, stepped(passages, trail, heading), cell, steps - 1)
  }
}

pub spec fn Pencil.can_slide_to(self, passages: Passages, cell: Cell) -> Bool {
  tip = @tip(passages)
  (distance(tip, cell) <= longest_winding_slide or tip.column == cell.column or tip.row == cell.row)
    and can_reach(passages, @trail, cell, distance(tip, cell))
}

// Goes to a cell that's nearby or in a straight line, if there's a way on which every step gets
// nearer to it. That keeps up with a quick drag, but doesn't find the way for anyone.
pub fn Pencil.slide_to(edit self, passages: Passages, cell: Cell) -> Bool {
  proved require is_walk(passages, @trail)
  claim is_walk(passages, @trail)
  claim result == old @can_slide_to(passages, cell)
  claim if result { @tip(passages) == cell } else { @trail == old @trail }
  claim (@trail.size - old @trail.size).abs() <= distance(old @tip(passages), cell)

  tip = @tip(passages)
  if tip == cell { return true }
  is_in_line = tip.column == cell.column or tip.row == cell.row
  if not is_in_line and tip.steps_to(cell) > longest_winding_slide { return false }
  for heading in Heading.all {
    if tip.next(heading).steps_to(cell) > tip.steps_to(cell) { continue }
    var further = copy self
    if further.step(passages, heading) and further.slide_to(passages, cell) {
      self = further
      return true
    }
  }

  false
}

pub spec fn Pencil.has_passed(self, passages: Passages, cell: Cell) -> Bool {
  cell == passages.entrance or any move in @trail { move.to == cell }
}

// Rubs out the trail back to a cell, if that's on it.
pub fn Pencil.back_to(edit self, passages: Passages, cell: Cell) {
  proved require is_walk(passages, @trail)
  claim is_walk(passages, @trail)
  claim @trail.size <= old @trail.size and @trail == (old @trail)[..@trail.size]
  claim if old @has_passed(passages, cell) { @tip(passages) == cell } else { @trail == old @trail }

  // At a bridge that it has crossed twice, it goes back only as far as the second time.
  claim every i in @trail.size..old @trail.size { (old @trail)[i].to != cell }

  proof walks.never_returns_to_the_entrance(passages, @trail)
  if cell == passages.entrance { @trail.clear() }
  if @trail.find_last_where(move => move.to == cell) is some(at) { @trail.truncate(at + 1) }
}
