type Event = (Phase, Pointer)

fn at(x: Int) -> Point { Point { x, y: 0 } }

fn finger(id: Int, x: Int, is_on_sheet: Bool = true) -> Pointer {
  tool = Tool.finger(Vector { x: F64(x), y: 0.0 })
  Pointer { id, tool, point: if is_on_sheet { at(x) } else { none } }
}

fn stylus(point: Point?) -> Pointer { Pointer { id: 9, tool: :stylus, point } }

// What comes of some events, once the first finger has dragged from 100 to 200.
fn after_a_drag(events: [Event]) -> List<Gesture> {
  var gestures = Gestures(), found = List<Gesture>()
  expect gestures.hear(:down, finger(1, 100)) == [:begin(at(100))]
  expect gestures.hear(:move, finger(1, 200)) == [:drag(at(200))]
  for (phase, pointer) in events { found.append(gestures.hear(phase, pointer)) }

  found
}

test "a second finger joins a drag, and neither takes it over nor ends it" {
  events: List<Event> = [
    (:down, finger(2, 500)),
    (:move, finger(2, 600)),
    (:up, finger(2, 600)),
    (:move, finger(1, 300)),
    (:up, finger(1, 300)),
  ]
  expect after_a_drag(events) == [:joined, :drag(at(300)), :lift]
}

test "a pinch may have a finger off the sheet, and is told before the drag's lift" {
  events: List<Event> = [
    (:down, finger(2, 500, is_on_sheet: false)),
    (:move, finger(1, 160)),
    (:move, finger(2, 540, is_on_sheet: false)),
    (:up, finger(2, 540, is_on_sheet: false)),
    (:up, finger(1, 160)),
  ]
  expect after_a_drag(events) == [:drag(at(160)), :pinch, :lift]
}

test "the browser taking one of two fingers is told apart from it taking the only one" {
  expect after_a_drag([(:cancel, finger(1, 200))]) == [:cancel]
  events: List<Event> = [
    (:down, finger(2, 500)), (:cancel, finger(2, 500)), (:cancel, finger(1, 200)),
  ]
  expect after_a_drag(events) == [:joined, :finger_taken, :finger_taken, :cancel]
}

test "a stylus ends a finger's drag before it begins its own, and wins from off the sheet too" {
  palms: List<Event> = [(:down, finger(2, 500)), (:move, finger(1, 300)), (:up, finger(1, 300))]
  expect after_a_drag([(Phase.down, stylus(at(50)))] + palms) == [:palm, :begin(at(50))]
  expect after_a_drag([(Phase.down, stylus(none))] + palms) == [:palm]
}
