import test_tabs { BrowserTab, css }
import ./reading {
  board, drag_through, floor, loop_cells, loop_corners, open_still, pinch, place_of, progress,
  thread, ways_from,
}

with test_tabs

fn solving() -> BrowserTab {
  tab = open_still("/")
  drag_through(tab, loop_corners())
  tab.click("Solve")
  tab
}

fn press_times(tab: BrowserTab, key: Str, count: Int) {
  for _ in 0..count { tab.press_in(board(), key) }
}

test "dragging along the route reveals the picture, which then stays put" {
  tab = solving()
  expect tab.count(css(".board .route")) == 0
  drag_through(tab, loop_corners())
  expect progress(tab) == "You found it!"
  drag_through(tab, [(500, 380)])
  expect ways_from(thread(tab, ".board .route"), (100, 380)) == [loop_cells()]
  tab.click("Start again")
  tab.press("right")
  expect progress(tab) == "1 step from the dot."
}

test "the arrow keys can't turn on a bridge, and going back rubs out the trail" {
  tab = solving()
  press_times(tab, "right", 5)
  for key in ["up", "down"] {
    tab.press(key)
    expect place_of(tab, ".tip") == (300, 380)
  }

  press_times(tab, "left", 2)
  expect progress(tab) == "3 steps from the dot."
  expect ways_from(thread(tab, ".board .pencil"), (100, 380)) == [loop_cells()[..4].list()]
}

test "a dead end stops the pencil, and a press on the trail backs out of it" {
  tab = solving()
  ways = ways_from(floor(tab), (100, 380))
  wrong = ways.filter(way => way.size > 12).min_by(way => way.size) else panic("no dead ends")
  drag_through(tab, wrong)
  (last, before) = (wrong[wrong.size - 1], wrong[wrong.size - 2])
  drag_through(tab, [last, (2 * last.0 - before.0, 2 * last.1 - before.1)])
  expect place_of(tab, ".tip") == last and progress(tab) == "{wrong.size - 1} steps from the dot."
  drag_through(tab, [wrong[0]])
  expect progress(tab) == "0 steps from the dot."
}

test "a press far back on the trail goes there, but a drag doesn't jump to it" {
  tab = solving()
  drag_through(tab, loop_corners()[..5] + [(420, 380)])
  expect progress(tab) == "30 steps from the dot."
  drag_through(tab, [(420, 380)])
  expect ways_from(thread(tab, ".board .pencil"), (100, 380)) == [loop_cells()[..9].list()]
}

test "the arrow keys alone can solve it" {
  tab = solving()
  for (key, count) in [("right", 10), ("up", 5), ("left", 5), ("down", 10), ("right", 9)] {
    press_times(tab, key, count)
  }

  expect progress(tab) == "39 steps from the dot."
  tab.press("right")
  expect progress(tab) == "You found it!"
}

test "neither hovering nor pressing the star moves the pencil" {
  tab = solving()
  drag_through(tab, [(700, 580)])
  tab.point_at(board(), 180.0, 380.0)
  expect progress(tab) == "0 steps from the dot."
}

test "pressing the star doesn't give away an L, though every step of it leads nearer the star" {
  tab = open_still("/")
  tab.type("An initial", "L")
  tab.click("Solve")
  (x, y) = place_of(tab, ".board .exit")
  drag_through(tab, [(x, y), (x + each(0, 5), y)])
  expect progress(tab) == "0 steps from the dot."
}

test "a quick drag can skip four steps round a corner, but not five" {
  tab = solving()
  drag_through(tab, [(420, 380), (500, 260)])
  expect progress(tab) == "8 steps from the dot."
  drag_through(tab, [(420, 380), (500, 300)])
  expect progress(tab) == "12 steps from the dot."
}

test "an attempt is dropped if another tab changes the maze" {
  tab = solving()
  drag_through(tab, loop_corners()[..5])
  expect progress(tab) == "30 steps from the dot."
  open_still("/").click("Gentle")
  expect progress(tab) == "0 steps from the dot."
}

test "a pinch that begins on the trail doesn't rub it out" {
  tab = solving()
  drag_through(tab, loop_corners()[..2])
  pinch(tab, ((260, 380), (560, 380)), ((100, 380), (760, 460)), first_up: each(1, 2))
  expect progress(tab) == "10 steps from the dot."
}
