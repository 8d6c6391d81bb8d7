// The fingers that are on the screen, which tell a pinch from a stroke, and a palm from both.
import ./wet_stroke { tap_reach }
import ./vector { Vector }

// `travel` is the furthest that it has been from `start`, which is reset when a second comes down.
type Finger { start: Vector, place: Vector, travel: F64 = 0.0 }

// A touch lasts until every finger has lifted. It's `several` once two have been down together.
pub type Touch = single | several | pinch

// A touch that's down at any time when a stylus is becomes one of the `palms`, until it lifts.
pub type Fingers {
  down: Map<Int, Finger>,
  pub readonly touch: Touch,
  styluses: Set<Int> = Set(),
  palms: Set<Int> = Set(),
}
  claim if @has_stylus() { @down.is_empty() and @touch == :single }

pub fn Fingers.new() -> Fingers { Fingers { down: Map(), touch: :single } }

pub fn Fingers.has_stylus(self) -> Bool { not @styluses.is_empty() }

pub fn Fingers.has_palm(self) -> Bool { not @palms.is_empty() }

pub fn Fingers.is_palm(self, id: Int) -> Bool { @palms.has(id) }

pub fn Fingers.press_stylus(edit self, id: Int) {
  @styluses.add(id)
  @palms.extend(@down.keys())
  @down.clear()
  @touch = :single
}

pub fn Fingers.press(edit self, id: Int, place: Vector) {
  if @has_stylus() {
    @palms.add(id)
    return
  }

  if @down.size == 1 {
    for _, edit finger in @down { finger = Finger { start: finger.place, place: finger.place } }
    if @touch == :single { @touch = :several }
  }

  @down[id] = Finger { start: place, place }
}

pub fn Fingers.move(edit self, id: Int, place: Vector) {
  edit finger = @down.get(id) else return
  finger.place = place
  finger.travel = max(finger.travel, (place.x - finger.start.x).hypot(place.y - finger.start.y))
  if @down.count((_, it) => it.travel >= tap_reach) >= 2 { @touch = :pinch }
}

pub fn Fingers.lift(edit self, id: Int) {
  _ = @down.swap_remove(id)
  _ = @styluses.swap_remove(id)
  _ = @palms.swap_remove(id)
  if @down.is_empty() { @touch = :single }
}

// Whether there's one finger, and it has done more than tap.
pub fn Fingers.is_stroke(self) -> Bool {
  @touch == :single and @down.any((_, finger) => finger.travel >= tap_reach)
}
