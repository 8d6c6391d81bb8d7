// The sheet of paper that each step of the page works on.
import ./grid { sheet_height, sheet_width }
import ./stroke { Point }

pub view Board(children: view(), ...svg) {
  <div class="board">
    <svg viewBox="0 0 {sheet_width} {sheet_height}" ...>children()</svg>
  </div>
}

// Where on the sheet one of a Board's events happened.
pub fn point_of(event: PointerEvent) -> Point {
  Point.near(event.x * F64(sheet_width) / event.width, event.y * F64(sheet_height) / event.height)
}
