import test_tabs { BrowserTab, css }
import ./reading { Place, board, drag_through, loop_corners, open_still, pinch }

with test_tabs

// What a gesture could change: the maze, the trail, and what Undo would do.
fn work(tab: BrowserTab) -> List<Text?> {
  paths = [".board .floor", ".board .thread.low"].map(it => tab.attribute(css(it), "d"))
  paths + [tab.stored(:local, "design")]
}

type Side = Int where 0 <= it < 4
type Along = Int where 0 <= it <= 10

// A place on the loop's first ten steps, and another that's 60 units from it.
fn swipe(along: Along, side: Side) -> (Place, Place) {
  (across, down) = [(60, 0), (0, 60), (-60, 0), (0, -60)][side]
  ((100 + 40 * along, 380), (100 + 40 * along + across, 380 + down))
}

test "two fingers that both move change nothing, at any step and whichever way they go" (
  one: (Along, Side),
  other: (Along, Side),
  is_solving: Bool,
  is_first_up_first: Bool,
) {
  set_time_limit(120s)
  tab = open_still("/")
  drag_through(tab, loop_corners())
  if is_solving {
    tab.click("Solve")
    drag_through(tab, [(100, 380), (300, 380)])
  }

  before = work(tab)
  (first, second) = (swipe(one.0, one.1), swipe(other.0, other.1))
  pinch(
    tab,
    (first.0, second.0),
    (first.1, second.1),
    first_up: if is_first_up_first { 1 } else { 2 },
  )
  expect work(tab) == before
}
