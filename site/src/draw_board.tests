import test_tabs { css, open_tab, wait }
import ./reading {
  board, drag_through, floor, loop_cells, loop_corners, open_still, pieces, pinch, points_of, solve,
  thread, ways_from,
}

with test_tabs

test "the maze that's drawn reaches every cell, and its one route is the stroke" {
  tab = open_still("/")
  drag_through(tab, loop_corners())
  expect solve(tab, ".board", 24 * 18) == loop_cells()
  expect ways_from(thread(tab, ".board .route"), (100, 380)) == [loop_cells()]

  // Where it crosses itself, it goes once over the bridge and once under.
  deck = pieces(tab, ".board .deck").filter(piece => piece.cell == (300, 380))
  expect deck.size == 1
  expect pieces(tab, ".board .route.high").filter(piece => piece.cell == (300, 380)) == deck
}

test "the maze grows out from the line" {
  tab = open_tab("/")
  tab.set_frame_rate(4)
  drag_through(tab, loop_corners())
  expect Set.of(floor(tab).map(piece => piece.cell)) == Set.of(loop_cells())
  wait(1s)
  expect 40 < Set.of(floor(tab).map(piece => piece.cell)).size < 24 * 18
  wait(2s)
  expect solve(tab, ".board", 24 * 18) == loop_cells()
}

test "a tap keeps the maze, and says how to draw" {
  tab = open_still("/")
  drag_through(tab, loop_corners())
  drag_through(tab, [(50, 50), (55, 58)])
  expect tab.is_visible("Hold down and drag to draw a line.")
  expect solve(tab, ".board", 24 * 18) == loop_cells()
}

// Two pixels of a phone's screen are six of the sheet's units.
test "a finger that rests on the sheet and trembles keeps the maze" {
  tab = open_still("/")
  drag_through(tab, loop_corners())
  drag_through(tab, List.filled_by(10, i => (480 + i % 2 * 6, 360)))
  expect tab.is_visible("Hold down and drag to draw a line.")
  expect solve(tab, ".board", 24 * 18) == loop_cells()
}

test "a stroke that strays off the sheet runs along its edge" {
  tab = open_still("/")
  drag_through(tab, [(860, 100), (990, 100), (990, 220)])
  expect solve(tab, ".board", 24 * 18)
    == [(860, 100), (900, 100), (940, 100), (940, 140), (940, 180), (940, 220)]
}

const dry_notice = "The pen ran out of ink, so the end of your line is missing."

test "a line from edge to edge along every row of the finest grid isn't cut short in silence" {
  set_time_limit(120s)
  tab = open_still("/")
  tab.click("Clear")
  tab.click("Fiendish")
  rows = List.filled_by(59, i => ([4, 956, 956, 4][i % 4], 12 + i / 2 * 24))
  drag_through(tab, rows + [(400, 708), (4, 708)])
  expect points_of(tab, ".sketch").last() == (400, 708)
  expect tab.is_visible(dry_notice)
}

test "however long a line is, the page keeps all of it or else says that it hasn't" {
  set_time_limit(120s)
  tab = open_still("/")
  tab.click("Gentle")
  line = List.filled_by(each(2, 32, 33, 40), i => (i % 2 * 950 + 5, 10 + 18 * i))
  drag_through(tab, line)
  is_whole = points_of(tab, ".board polyline").size == line.size
  expect tab.is_visible(dry_notice) != is_whole
}

test "a touch that's interrupted keeps the maze" {
  tab = open_still("/")
  drag_through(tab, loop_corners())
  tab.finger_down(board(), 100.0, 100.0)
  tab.finger_move(board(), 600.0, 100.0)
  expect tab.count(css(".wet")) == 1
  tab.cancel_touch()
  expect tab.count(css(".wet")) == 0
  expect solve(tab, ".board", 24 * 18) == loop_cells()
}

test "a second finger doesn't take the pen" {
  tab = open_still("/")
  tab.finger_down(board(), 100.0, 100.0)
  tab.finger_down(board(), 500.0, 500.0, finger: 2)
  tab.finger_move(board(), 700.0, 500.0, finger: 2)
  tab.finger_up(finger: 2)
  tab.finger_move(board(), 220.0, 100.0)
  tab.finger_up()
  expect solve(tab, ".board", 24 * 18) == [(100, 100), (140, 100), (180, 100), (220, 100)]
}

test "a pinch keeps the maze, and adds nothing to Undo" {
  tab = open_still("/")
  drag_through(tab, loop_corners())
  pinch(tab, ((400, 340), (560, 380)), ((200, 260), (760, 460)), first_up: each(1, 2))
  expect solve(tab, ".board", 24 * 18) == loop_cells() and tab.count(css(".wet")) == 0
  tab.click("Undo")
  expect tab.is_disabled("Undo")
}

test "a right click draws nothing, and Ctrl+Z undoes only on Draw" {
  tab = open_still("/")
  drag_through(tab, loop_corners())
  tab.right_click(board())
  expect tab.has_text(css(".verdict"), "It takes 40 steps")
  expect not tab.is_visible("Hold down and drag to draw a line.")
  for step in ["Solve", "Echo", "Print"] {
    tab.click(step)
    tab.press("ctrl+z")
  }

  tab.click("Draw")
  expect tab.has_text(css(".verdict"), "It takes 40 steps")
  tab.press("ctrl+z")
  expect tab.has_text(css(".verdict"), "It takes 81 steps")
}
