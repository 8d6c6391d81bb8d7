// The sheet of paper that each step of the page works on.
import browser
import ./gestures { Gesture, Gestures, Phase, Pointer, Tool }
import ./grid { sheet_height, sheet_width }
import ./stroke { Point }
import ./vector { Vector }

// There's one Board at a time, and each starts this afresh.
var pointers = Gestures()

// A Board to draw or solve on. It leaves a pinch to the browser, and takes any other drag.
pub view DragBoard(children: view(), on.gesture: Gesture, ...Board) {
  // A browser would zoom as soon as either of two fingers moved, so it's held back until both have.
  // That lets one finger draw while another rests. One finger's moves are held back too, since once
  // a browser has been allowed one, it asks about no more, and they may turn out to be a palm's.
  <Board
    on.gesture={on.gesture(value)}
    on.touchmove={if not @pointers.is_pinching() { event.prevent_default() }}
    ...
  >
    children()
  </Board>
}

// Each pointer event is heard just once: by the sheet if it's the sheet's, or else by the document.
pub view Board(children: view(), on.gesture: Gesture, ...svg) {
  var frame: HTMLElement? = none

  fn hear(phase: Phase, event: PointerEvent, point: Point?) {
    tool = tool_of(event, @frame else return)
    pointer = Pointer { id: event.id, tool, point, is_main_button: event.button == 0 }
    for gesture in @pointers.hear(phase, pointer) { on.gesture(gesture) }
  }

  fn hear_elsewhere(phase: Phase, event: browser.PointerEvent) {
    if @frame?.first_element_child?.contains(event.target?.as<Node>()) == true { return }
    hear(phase, as_in_a_handler(event), none)
  }

  fn listen(mounted: HTMLElement) {
    (@frame, @pointers) = (mounted, Gestures())
    document.on_pointerdown(it => hear_elsewhere(:down, it), capture: true)
    document.on_pointermove(it => hear_elsewhere(:move, it), capture: true)
    document.on_pointerup(it => hear_elsewhere(:up, it), capture: true)
    document.on_pointercancel(it => hear_elsewhere(:cancel, it), capture: true)
    document.on_touchstart(it => hold_back_palm(it), passive: false)
    document.on_touchmove(it => hold_back_palm(it), passive: false)
  }

  <div class="board" on.mount={listen(element)}>
    <svg
      viewBox="0 0 {sheet_width} {sheet_height}"
      on.pointerdown={hear(:down, event, point_of(event))}
      on.pointermove={hear(:move, event, point_of(event))}
      on.pointerup={hear(:up, event, point_of(event))}
      on.pointercancel={hear(:cancel, event, point_of(event))}
      ...
    >
      children()
    </svg>
  </div>
}

// A palm mustn't zoom or scroll the page as it lands or slides, even if it's off the sheet.
fn hold_back_palm(event: TouchEvent) {
  if @pointers.has_palm() and not @pointers.is_pinching() { event.prevent_default() }
}

fn as_in_a_handler(event: browser.PointerEvent) -> PointerEvent {
  PointerEvent {
    id: event.pointer_id,
    touch: event.pointer_type == "touch",
    pen: event.pointer_type == "pen",
    button: event.button,
    client_x: event.client_x,
    client_y: event.client_y,
  }
}

fn tool_of(event: PointerEvent, frame: HTMLElement) -> Tool {
  if event.pen { return :stylus }
  if not event.touch { return :mouse }
  scale = F64(sheet_width) / frame.get_bounding_client_rect().width
  :finger(Vector { x: event.client_x * scale, y: event.client_y * scale })
}

// Where on the sheet one of a Board's events happened.
pub fn point_of(event: PointerEvent) -> Point {
  Point.near(event.x * F64(sheet_width) / event.width, event.y * F64(sheet_height) / event.height)
}
