import test_tabs { BrowserTab, css }
import ./reading { board, drag_through, loop_corners, open_still, pinch }

with test_tabs

// What a gesture could change: the maze, the trail, and what Undo would do.
fn work(tab: BrowserTab) -> List<Text?> {
  paths = [".board .floor", ".board .thread.low"].map(it => tab.attribute(css(it), "d"))
  paths + [tab.stored(:local, "design")]
}

test "two fingers that both move change nothing, whichever way they go" {
  set_time_limit(120s)
  tab = open_still("/")
  drag_through(tab, loop_corners())
  if each(false, true) {
    tab.click("Solve")
    drag_through(tab, [(100, 380), (300, 380)])
  }

  // They go apart, together and round each other, on the trail and ahead of it.
  before = work(tab)
  (from, to) = each(
    (((300, 380), (420, 380)), ((180, 380), (500, 380))),
    (((140, 380), (500, 380)), ((220, 380), (420, 380))),
    (((460, 380), (220, 380)), ((460, 320), (220, 440))),
  )
  pinch(tab, from, to, first_up: each(1, 2))
  expect work(tab) == before
}

test "one finger draws or solves while another rests on the sheet" {
  tab = open_still("/")
  drag_through(tab, loop_corners())
  (step, outcome) = each(("Draw", "It takes 10 steps"), ("Solve", "10 steps from the dot."))
  tab.click(step)
  tab.finger_down(board(), 100.0, 380.0)
  tab.finger_down(board(), 800.0, 600.0, finger: 2)
  for i in 1..=10 {
    tab.finger_move(board(), 100.0 + 40.0 * F64(i), 380.0)
    tab.finger_move(board(), 800.0 + F64(i % 2 * 5), 600.0, finger: 2)
  }

  tab.finger_up()
  tab.finger_up(finger: 2)
  expect tab.has_text(css(".panel .note"), outcome)
}

// Once a stroke has begun, the browser leaves the fingers to the page.
test "a pinch that begins during a stroke drops a line, but keeps the steps taken before it" {
  tab = open_still("/")
  drag_through(tab, loop_corners())
  (step, outcome) = each(("Draw", "It takes 40 steps"), ("Solve", "5 steps from the dot."))
  tab.click(step)
  tab.finger_down(board(), 100.0, 380.0)
  tab.finger_move(board(), 300.0, 380.0)
  tab.finger_down(board(), 940.0, 380.0, finger: 2)
  tab.finger_move(board(), 180.0, 380.0)
  tab.finger_move(board(), 1000.0, 380.0, finger: 2)
  tab.finger_up(finger: 2)
  tab.finger_move(board(), 460.0, 380.0)
  tab.finger_up()
  expect tab.has_text(css(".panel .note"), outcome)

  drag_through(tab, [(300, 380), (500, 380)])
  expect not tab.has_text(css(".panel .note"), outcome)
}
