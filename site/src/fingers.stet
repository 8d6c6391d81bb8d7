// The fingers that are on the screen, which tell a pinch from a stroke.
import ./pen { tap_reach }
import ./vector { Vector }

// `travel` is the furthest that it has been from `start`, which is reset when a second comes down.
type Finger { start: Vector, place: Vector, travel: F64 = 0.0 }

// A touch lasts until every finger has lifted. It's `several` once two have been down together.
pub type Touch = single | several | pinch

pub type Fingers { down: Map<Int, Finger>, pub readonly touch: Touch }

pub fn Fingers.new() -> Fingers { Fingers { down: Map(), touch: :single } }

pub fn Fingers.press(edit self, id: Int, place: Vector) {
  if @down.size == 1 {
    for _, edit finger in @down { finger = Finger { start: finger.place, place: finger.place } }
    if @touch == :single { @touch = :several }
  }

  @down[id] = Finger { start: place, place }
}

pub fn Fingers.move(edit self, id: Int, place: Vector) {
  edit finger = @down.get(id) else return
  finger.place = place
  finger.travel = max(finger.travel, (place.x - finger.start.x).hypot(place.y - finger.start.y))
  if @down.count((_, it) => it.travel >= tap_reach) >= 2 { @touch = :pinch }
}

pub fn Fingers.lift(edit self, id: Int) {
  _ = @down.swap_remove(id)
  if @down.is_empty() { @touch = :single }
}

// Whether there's one finger, and it has done more than tap.
pub fn Fingers.is_stroke(self) -> Bool {
  @touch == :single and @down.any((_, finger) => finger.travel >= tap_reach)
}
