// Calls `show` on each frame with a number that rises from 0 to `last`. For someone who has asked
// for less motion, it goes straight to `last`.
pub fn count_up(last: Int, per_second: F64, show: fn(Int)) {
  if not Window.matches_media("(prefers-reduced-motion: reduce)") {
    show(0)
    start = await Window.next_frame()
    loop {
      count = ((await Window.next_frame() - start) / 1000.0 * per_second).floor().to_int_clamped()
      if count >= last { break }
      show(count)
    }
  }

  show(last)
}
