import random
import ./fit { fit }
import ./grid { Grid }
import ./lines { Degrees, bridges, bridges_in, dense, stroke_through, turned }
import ./stroke { Point }

test "a narrow, slanting N gets no bridge" {
  letter = each(
    stroke_through([(310, 400), (630, 660), (280, 300), (660, 630)]),
    stroke_through([(710, 510), (230, 150), (710, 440), (210, 50)]),
  )
  expect fit(letter, :classic) is :crowded(_, _) or bridges(letter, :classic).is_empty()
}

type Reach = Int where 150 <= it <= 280
type Advance = Int where 8 <= it <= 45
type Count = Int where 3 <= it <= 6

// Each corner is further along than the last, so only neighboring strokes touch, at their corner.
test "a zigzag that never meets itself has no bridge, however narrow it is" (
  turns: [(Reach, Advance); 6],
  count: Count,
  degrees: Degrees,
  is_dense: Bool,
  grid: Grid,
) {
  set_time_limit(120s)
  var outline = List<(F64, F64)>(), along = -130
  for i, (reach, advance) in turns[..count] {
    along += advance
    outline.push((F64(if i % 2 == 0 { reach } else { -reach }), F64(along)))
  }

  corners = turned(outline, F64(degrees).to_radians())
  if fit(if is_dense { dense(corners) } else { corners }, grid) is :fitted(line) {
    expect bridges_in(line, grid).is_empty()
  }
}

// The ink is drawn this wide, so two strands that are this near have no paper between them.
const ink_width = 6.0

fn distance_to_side(point: Point, from: Point, to: Point) -> F64 {
  (across, down) = (F64(to.x - from.x), F64(to.y - from.y))
  (x, y) = (F64(point.x - from.x), F64(point.y - from.y))
  share = ((x * across + y * down) / max(across * across + down * down, 1.0)).clamp(0.0, 1.0)
  (x - share * across).hypot(y - share * down)
}

// Where one of a figure's straight sides is on another, unless the two share a corner.
fn contacts(corners: [Point]) -> List<Point> {
  var found = List<Point>()
  for one in 1..corners.size {
    side = stroke.between(corners[one - 1], corners[one], 1.0)
    for other in 1..corners.size {
      if (one - other).abs() < 2 { continue }
      (from, to) = (corners[other - 1], corners[other])
      found.append(side.filter(point => distance_to_side(point, from, to) <= ink_width))
    }
  }

  found
}

test "each bridge is within three cells of a place where the ink meets itself" (
  seed: u16,
  count: Count,
  degrees: Degrees,
  is_dense: Bool,
  grid: Grid,
) {
  set_time_limit(120s)

  // The corners are in a band, and the narrower that is, the more its strands crowd each other.
  var rng = random.new(seed)
  half = rng.between(30, 200)
  outline = List.filled_by(count, _ => (F64(rng.between(-290, 290)), F64(rng.between(-half, half))))
  corners = turned(outline, F64(degrees).to_radians())
  :fitted(line) = fit(if is_dense { dense(corners) } else { corners }, grid) else return
  places = contacts(corners)
  for bridge in bridges_in(line, grid) {
    expect places.any(place => place.distance_to(bridge) <= F64(3 * grid.pitch))
  }
}

fn figure(corners: [(Int, Int)], is_dense: Bool) -> List<Point> {
  points = stroke_through(corners)
  meetings(stroke.ink(if is_dense { dense(points) } else { points }, :classic).dabs)
}

test "a crossing, a touch, a closed end and a fork are meetings, and nowhere else is" {
  corners = each(
    [(100, 300), (700, 300), (700, 100), (400, 100), (400, 600)].list(),
    [(100, 300), (700, 300), (700, 100), (400, 298), (100, 100)].list(),
    [(400, 300), (700, 300), (700, 100), (400, 300)].list(),
    [(100, 100), (400, 300), (700, 100), (400, 300), (400, 600)].list(),
  )
  places = figure(corners, each(false, true))
  expect places.size > 0 and places.all(it => it.is_within(30, Point { x: 400, y: 300 }))
}

test "a corner is no meeting, however sharp it is and however it's rounded" {
  is_dense = each(false, true)
  for gap in 0..100 {
    expect figure([(100, 100), (800, 500), (200, 157 + gap), (200, 700)], is_dense)
      .all(it => gap <= 8 and it.is_within(30, Point { x: 200, y: 157 }))
  }
}

// A pixel of a phone's screen is about three of the sheet's units.
test "nor is a corner that's drawn in a phone's whole pixels" {
  for degrees in 0..360 by 7 {
    corners = turned([(-280.0, -20.0), (280.0, 0.0), (-280.0, 20.0)], F64(degrees).to_radians())
    points = dense(corners).map(it => Point { x: it.x / 3 * 3, y: it.y / 3 * 3 })
    expect meetings(stroke.ink(points, :classic).dabs).is_empty()
  }
}

test "a line that goes back to within 3 units of itself isn't braided" {
  way_back = [(784, 504), (750, 444), (712, 387), (678, 327), (644, 268), (610, 208)]
  points = stroke_through([(612, 207), (816, 565)] + way_back)
  expect fit(points, :classic) is :crowded(_, _) or bridges(points, :classic).is_empty()
}
