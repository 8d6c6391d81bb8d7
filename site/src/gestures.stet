// Turns what all the page's pointers do into one drag at a time across the sheet.
import ./fingers { Fingers }
import ./stroke { Point }
import ./vector { Vector }

// A finger's `place` is where it is on the page, in the sheet's units.
pub type Tool = mouse | stylus | finger(place: Vector)

// `point` is none unless the event is the sheet's. A pinch or a palm may be anywhere on the page.
pub data Pointer { id: Int, tool: Tool, point: Point?, is_main_button: Bool = true }

pub type Phase = down | move | up | cancel

// What becomes of a drag. It runs from `begin` to a `lift`, a `cancel` or a `palm`.
pub type Gesture =
  | begin(Point)
  | drag(Point)
  // Another pointer has come down, so far into one finger's drag that this part was no pinch.
  | joined
  // Two fingers are pinching, so their moves weren't meant as a drag.
  | pinch
  // The browser has taken away one of several fingers, as it does when it begins to zoom.
  | finger_taken
  | lift
  // The browser has taken away the pointer that was dragging.
  | cancel
  // A stylus has come down, so the touch that was dragging was a palm all along.
  | palm

// `dragger` is the pointer whose drag is under way.
pub type Gestures { fingers: Fingers, dragger: Int? }

pub fn Gestures.new() -> Gestures { Gestures { fingers: Fingers(), dragger: none } }

pub fn Gestures.is_pinching(self) -> Bool { @fingers.touch == :pinch }

pub fn Gestures.has_palm(self) -> Bool { @fingers.has_palm() }

// An event is judged by the fingers as they were before it, and only then added to them.
pub fn Gestures.hear(edit self, phase: Phase, pointer: Pointer) -> List<Gesture> {
  found = match phase {
    :down => @let_stylus_win(pointer) + @press(pointer)
    :move => @move(pointer)
    :up => @lift(pointer)
    :cancel => @cancel(pointer)
  }

  match (phase, pointer.tool) {
    (:down, :finger(place)) => @fingers.press(pointer.id, place)
    (:move, :finger(place)) => @fingers.move(pointer.id, place)
    (:up, _) | (:cancel, _) => @fingers.lift(pointer.id)
    else => {}
  }

  found
}

// This comes before the stylus's own press, so that it can take the drag over.
fn Gestures.let_stylus_win(edit self, pointer: Pointer) -> List<Gesture> {
  if pointer.tool is not :stylus { return [] }
  @fingers.press_stylus(pointer.id)
  if not @fingers.is_palm(@dragger else return []) { return [] }
  @dragger = none
  [:palm]
}

fn Gestures.press(edit self, pointer: Pointer) -> List<Gesture> {
  point = pointer.point else return []
  if @dragger is not none {
    return if @fingers.is_stroke() { [:joined] } else { [] }
  }

  is_palm = pointer.tool is :finger(_) and @fingers.has_stylus()
  if is_palm or not pointer.is_main_button { return [] }
  @dragger = pointer.id
  [:begin(point)]
}

fn Gestures.move(self, pointer: Pointer) -> List<Gesture> {
  point = pointer.point else return []
  if @dragger is not none and @is_pinching() { return [:pinch] }
  if @dragger == pointer.id { [:drag(point)] } else { [] }
}

fn Gestures.lift(edit self, pointer: Pointer) -> List<Gesture> {
  if @dragger != pointer.id { return [] }
  @dragger = none
  if @is_pinching() { [:pinch, :lift] } else { [:lift] }
}

fn Gestures.cancel(edit self, pointer: Pointer) -> List<Gesture> {
  var found = List<Gesture>()
  if @dragger is none or pointer.point is none { return found }
  if @fingers.touch != :single { found.push(:finger_taken) }
  if @dragger == pointer.id {
    @dragger = none
    found.push(:cancel)
  }

  found
}
