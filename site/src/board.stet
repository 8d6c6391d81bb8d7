// The sheet of paper that each step of the page works on.
import browser
import ./fingers { Fingers }
import ./grid { sheet_height, sheet_width }
import ./stroke { Point }
import ./vector { Vector }

// A pinch may have just one finger on the sheet, so these are all the page's. They hear of an event
// after the Board's own handlers have, unless it's a stylus coming down.
pub var fingers = Fingers()

pub live is_pinching = @fingers.touch == :pinch

fn follow_fingers(board: HTMLElement) {
  @fingers = Fingers()
  document.on_pointerdown(it => if it.pointer_type == "touch" {
    @fingers.press(it.pointer_id, position(it, board))
  })

  document.on_pointermove(it => if it.pointer_type == "touch" {
    @fingers.move(it.pointer_id, position(it, board))
  })

  document.on_pointerup(it => @fingers.lift(it.pointer_id))
  document.on_pointercancel(it => @fingers.lift(it.pointer_id))
  document.on_touchstart(it => hold_back_palm(it), passive: false)
  document.on_touchmove(it => hold_back_palm(it), passive: false)
}

// A palm mustn't zoom or scroll the page as it lands or slides, even if it's off the sheet.
fn hold_back_palm(event: TouchEvent) {
  if @fingers.has_palm() and not @is_pinching { event.prevent_default() }
}

// Whether a press may begin to draw or solve.
pub fn is_meant(press: PointerEvent) -> Bool {
  press.button == 0 and not (press.touch and @fingers.has_stylus())
}

// Where a finger is on the page, in the sheet's units.
fn position(event: MouseEvent, board: HTMLElement) -> Vector {
  scale = F64(sheet_width) / board.get_bounding_client_rect().width
  Vector { x: event.client_x * scale, y: event.client_y * scale }
}

// A browser would zoom as soon as either of two fingers moved, so it's held back until both have.
// That lets one finger draw while another rests. One finger's moves are held back too, since once a
// browser has been allowed one, it asks about no more, and they may turn out to be a palm's.
pub fn hold_back_zoom(event: BasicEvent) {
  if not @is_pinching { event.prevent_default() }
}

// `on.stylus` hears that one has come down anywhere on the page, and so made palms of the fingers.
pub view Board(children: view(), on.stylus, ...svg) {
  fn follow_pointers(board: HTMLElement) {
    follow_fingers(board)
    document.on_pointerdown(
      it => if it.pointer_type == "pen" {
        @fingers.press_stylus(it.pointer_id)
        on.stylus()
      },
      capture: true,
    )
  }

  <div class="board" on.mount={follow_pointers(element)}>
    <svg viewBox="0 0 {sheet_width} {sheet_height}" ...>children()</svg>
  </div>
}

// Where on the sheet one of a Board's events happened.
pub fn point_of(event: PointerEvent) -> Point {
  Point.near(event.x * F64(sheet_width) / event.width, event.y * F64(sheet_height) / event.height)
}
