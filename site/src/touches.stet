// Finds the ink that touches a point. Two files ask that, for different reasons. meetings.stet
// finds every place that a bridge may stand for. arms.stet finds the stretches where the ink goes
// on touching, and bans bridges along those, even though the ink may meet itself all the way.
import ./stroke { Point }

// Two strands touch if they're within this many of the sheet's units, which allows for rounding.
pub const touch = 3

pub fn touches(one: Point, other: Point) -> Bool { one.is_within(touch, other) }

// Some of a stroke's dabs, each with its place in the stroke, by the small square that it's in.
pub type DabIndex { squares: Map<(Int, Int), List<(Int, Point)>> }

pub fn DabIndex.new() -> DabIndex { DabIndex { squares: Map() } }

pub fn DabIndex.add(edit self, at: Int, point: Point) {
  @squares.get_or_insert((point.x / touch, point.y / touch), []).push((at, point))
}

// The places of those that touch a point, which are all in its square or the eight round that.
pub fn DabIndex.touching(self, point: Point) -> List<Int> {
  var found = List<Int>()
  for i in 0..9 {
    square = (point.x / touch + i % 3 - 1, point.y / touch + i / 3 - 1)
    for (at, other) in @squares.get(square) else continue {
      if touches(point, other) { found.push(at) }
    }
  }

  found
}
